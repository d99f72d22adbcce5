// The limit on a search's work: how much it's given, and what each thing that it does is charged.
//
// Work is counted and not timed, so that the same order always gets the same answer. So a change to
// any number here can change which recipe is offered. test/closest.py measures the effect.

// Each part of the search has its own allowance, and starts nothing new once that's 0 or less.
// - Branching counts the `pivots` of the simplex method.
// - The lattice counts `lattice_pivots`. Shortening a vector or testing a point counts as one too.
// - Nudging counts the `moves` that it compares.
// - Selecting solves problems of many widths, so it counts `cells`, which are pivots times width.
pub data Budget { pivots: Int, lattice_pivots: Int = 0, moves: Int = 0, cells: Int = 0 }

pub const for_a_recipe = Budget {
  pivots: 50_000,
  lattice_pivots: 40_000,
  moves: 3_000_000,
  cells: 20_000_000,
}

// A probe only asks whether a target has any recipe. There are many, so each gets less work.
pub const for_a_probe = Budget {
  pivots: 4_000,
  lattice_pivots: 8_000,
  moves: 300_000,
  cells: 1_000_000,
}

// ## The lattice

// The lattice tries one limit on the cost after another. Each try may use half of what's left, so
// that a hard one leaves some for the next.
pub fn Budget.pivots_for_a_try(self) -> Int { @lattice_pivots.ceil_div(2) }

// ## Nudging

const moves_to_set_up_a_nudge = 100

pub fn Budget.charge_for_a_nudge(edit self, moves_compared: Int) {
  @moves -= moves_to_set_up_a_nudge + moves_compared
}

// ## Selecting

const cells_to_set_up_a_pivot = 30
const pivots_to_set_up_a_set = 10
const sets_that_share = 8  // A set of sources gets a share of an eighth of the cells that are left.
const cells_per_move = 8   // Its nudging gets a move for every eight cells of that share.

fn cells_per_pivot(sources: Size) -> Int { sources + cells_to_set_up_a_pivot }

pub fn Budget.charge_in_cells(edit self, pivots: Int, sources: Size) {
  @cells -= pivots * cells_per_pivot(sources)
}

// The budget for finding the amounts of one set of this many sources. Branching and the lattice
// each get the whole share, since the lattice only runs if branching can't finish, usually because
// it has spent its own. So a hard set can be charged about two shares.
pub fn Budget.share_for_a_set(self, sources: Size) -> Budget {
  width = cells_per_pivot(sources)
  pivots = max(@cells / sets_that_share / width, 1)
  Budget { pivots, lattice_pivots: pivots, moves: pivots * width / cells_per_move }
}

// A set is charged for both kinds of pivots that it used of its share. Its moves aren't charged.
pub fn Budget.charge_for_a_set(edit self, sources: Size, share: Budget, left: Budget) {
  used = (share.pivots - left.pivots) + (share.lattice_pivots - left.lattice_pivots)
  @charge_in_cells(pivots_to_set_up_a_set + used, sources)
}

// ## Probing for a smaller volume

// Any number of volumes may have to be probed, so those probes also have a limit between them.
pub const pivots_for_all_volumes = 100_000

const pivots_to_set_up_a_probe = 10

// What a probe among this many sources counts toward that limit, given the budget that it has left.
// That's its branching and its selecting, but not its lattice or its nudging.
pub fn pivots_in_a_probe(left: Budget, sources: Size) -> Int {
  branching = for_a_probe.pivots - left.pivots
  selecting = (for_a_probe.cells - left.cells) / cells_per_pivot(sources)
  pivots_to_set_up_a_probe + branching + selecting
}
