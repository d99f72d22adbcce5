// Chooses which sources to use, when only a few may be used or each has to give a least amount.
//
// This tree only decides whether each source is used. Once that's settled, what's left is a plain
// problem over those few sources, and the search finds their amounts.
import ./search { are_in_stock, Budget, dot, Goal, interval, Limit, Outcome, Problem }
import ./simplex { Basis, Interval, Program, Vertex }

const nearly_nothing = 1e-6  // A smaller amount may be a zero with a rounding error.
const cells_to_set_up = 30   // the work in a pivot, besides a cell for each source
const pivots_to_set_up = 10  // the work in trying a set of sources, besides its pivots
const shares = 8             // One set of sources gets this fraction of the work that's left.

// A source gives nothing, or at least its least, and no more than `most_used` give anything.
// One whose least is 0 is exempt, and isn't counted.
pub data Selection { problem: Problem, leasts: List<Int>, most_used: Int }
  where leasts.size == problem.stocks.size

// If the budget runs out, this returns the cheapest answer so far.
pub fn Selection.solve(self, goal: Goal, edit budget: Budget) -> Outcome<List<Int>> {
  claim if result is :found(amounts) { are_in_stock(amounts, @problem.stocks) }

  if not @is_restrictive() { return @problem.solve(goal, edit budget) }

  // The plain search is better at whole amounts among many sources, and its answer may do.
  match @problem.solve(goal, edit budget) {
    :found(amounts) => if @allows(amounts) { return :found(amounts) }
    :impossible => return :impossible
    :gave_up => {}
  }

  problem = @problem.reduced() else return :impossible
  var tree = Tree { selection: Selection { ..self, problem }, goal, cells: budget.cells }
  tree.grow()
  budget.cells = tree.cells
  amounts = tree.best?.amounts else return if tree.is_complete { :impossible } else { :gave_up }
  if not @allows(amounts) { panic("the tree tests its answers") }
  :found(amounts)
}

pub fn cells_per_pivot(sources: Size) -> Int { sources + cells_to_set_up }

// Whether this could rule out any of the plain problem's answers.
fn Selection.is_restrictive(self) -> Bool {
  @leasts.any(least => least > 1) or @leasts.count(least => least > 0) > @most_used
}

fn Selection.allows(self, amounts: [Int]) -> Bool {
  claim if result { are_in_stock(amounts, @problem.stocks) }

  if not @problem.allows(amounts) { return false }
  used = @problem.sources().filter(source => amounts[source] > 0 and @leasts[source] > 0)
  used.size <= @most_used and used.all(source => amounts[source] >= @leasts[source])
}

// Fills the total from the largest sources. With equal leasts and no limits, that works if
// anything does, so such a selection never depends on the budget.
fn Selection.largest_first(self) -> List<Int> {
  var amounts = List.filled(@leasts.size, 0), left = @problem.total
  largest = @problem.sources().sorted_by(source => -@problem.stocks[source])
  used = largest.first_items(max(@most_used, 0))
  for source in used {
    if @leasts[source] > min(left, @problem.stocks[source]) { break }
    amounts[source] = @leasts[source]
    left -= @leasts[source]
  }

  for source in used.filter(source => amounts[source] >= @leasts[source]) {
    more = min(left, @problem.stocks[source] - amounts[source])
    amounts[source] += more
    left -= more
  }

  amounts
}

// Whether an answer that uses `other` and not `source` would be as good the other way around.
// The problem has been reduced, so a limit's end only matters if it's inside 0 to its reach.
fn Selection.can_replace(self, source: Size, other: Size, reaches: [Int]) -> Bool {
  @problem.costs[source] <= @problem.costs[other]
    and @problem.stocks[source] >= @problem.stocks[other]
    and @leasts[source] <= @leasts[other]
    and every i, limit in @problem.limits {
      (limit.low <= 0 or limit.weights[source] >= limit.weights[other])
        and (limit.high >= reaches[i] or limit.weights[source] <= limit.weights[other])
    }
}

// ## The tree

type Status = undecided | chosen | excluded

// `room` is how many more sources may be chosen, and `spare` is the total less their leasts.
data Node {
  least_cost: Int = 0,
  depth: Int = 0,
  statuses: List<Status>,
  room: Int,
  spare: Int,
  basis: Basis,
}

fn goes_before(a: Node, b: Node) -> Bool { (a.least_cost, -a.depth) < (b.least_cost, -b.depth) }

type Tree {
  selection: Selection,
  goal: Goal,
  cells: Int,
  best: search.Answer? = none,
  is_complete: Bool = true,
  tried: Set<List<Size>> = Set(),
}

// From each node, it goes on choosing sources until that leads nowhere, so that answers come early.
// Then it takes up the cheapest node that's open.
fn Tree.grow(edit self) {
  selection = @selection
  problem = selection.problem
  @consider(selection.largest_first())

  reaches = problem.limits.map(limit => (limit.weights.max() else 0) * problem.total)
  smallest_least = selection.leasts.filter(least => least > 0).min() else 1
  var program = problem.without_rounding(), open = Heap<Node>()
  program.rows.push(simplex.Row { weights: [], allowed: interval(0, 0) })
  var next: Node? = Node {
    statuses: selection.leasts.map(least => if least == 0 { Status.chosen } else { :undecided }),
    room: min(selection.most_used, problem.total / smallest_least),
    spare: problem.total,
    basis: program.first_basis(),
  }

  while (next.take() else open.pop(goes_before)) is some(node) {
    if @is_beaten(node.least_cost) { continue }
    if @cells <= 0 {
      @is_complete = false
      return
    }

    bounds = selection.bounds_at(node)
    program.rows[program.rows.size - 1] = room_row(node, bounds)
    var pivots = 0
    outcome = program.solve(bounds, node.basis, edit pivots)
    @cells -= pivots * cells_per_pivot(bounds.size)
    if outcome is :stalled { @is_complete = false }
    :optimal(vertex) = outcome else continue

    least_cost = max(node.least_cost, search.least_cost_at(vertex))
    if @is_beaten(least_cost) { continue }
    wanted = problem.sources().filter(source => {
      node.statuses[source] is :undecided and vertex.values[source] > nearly_nothing
    })

    if wanted.size <= node.room {
      @try_sources(problem.sources()
        .filter(source => { node.statuses[source] is :chosen or wanted.has(source) }))
    }

    source = selection.source_to_decide(node, wanted, bounds, vertex) else continue
    var with_it = Node { ..node, least_cost, depth: node.depth + 1, basis: vertex.basis }
    var without_it = copy with_it
    with_it.statuses[source] = :chosen
    with_it.room -= 1
    with_it.spare -= selection.leasts[source]
    for other, status in node.statuses {
      if status is :undecided and selection.can_replace(source, other, reaches) {
        without_it.statuses[other] = :excluded
      }
    }

    next = with_it
    open.push(without_it, goes_before)
  }
}

fn Tree.is_beaten(self, least_cost: Int) -> Bool {
  @best is some(answer) and (@goal is :any_answer or answer.cost <= least_cost)
}

fn Tree.consider(edit self, amounts: [Int]) {
  if not @selection.allows(amounts) { return }
  cost = dot(@selection.problem.costs, amounts)
  if not @is_beaten(cost) { @best = search.Answer { amounts, cost } }
}

// Looks for the answer that uses all of these sources and no others.
fn Tree.try_sources(edit self, used: [Size]) {
  if not @tried.add(copy used) { return }
  var amounts = List.filled(@selection.leasts.size, 0)
  for source in used { amounts[source] = @selection.leasts[source] }
  problem = @selection.problem.beyond(amounts, used)
  if problem.total < 0 { return }

  cells = cells_per_pivot(used.size)
  share = max(@cells / shares / cells, 1)
  var budget = Budget { pivots: share, steps: share, moves: share * cells / shares }
  outcome = problem.solve(@goal, edit budget)
  @cells -= (pivots_to_set_up + 2 * share - budget.pivots - budget.steps) * cells
  if outcome is :gave_up { @is_complete = false }
  :found(extras) = outcome else return

  for i, source in used { amounts[source] += extras[i] }
  @consider(amounts)
}

fn Selection.bounds_at(self, node: Node) -> List<Interval> {
  List.filled_by(@leasts.size, source => {
    (least, stock) = (@leasts[source], @problem.stocks[source])
    most = min(stock, node.spare)
    match node.statuses[source] {
      :chosen => interval(least, stock)
      :undecided if node.room > 0 and least <= most => interval(0, most)
      :undecided | :excluded => interval(0, 0)
    }
  })
}

// An undecided source that gives a part of its most takes up at least that part of a place.
fn room_row(node: Node, bounds: [Interval]) -> simplex.Row {
  parts = List.filled_by(bounds.size, source => {
    most = bounds[source].high
    if node.statuses[source] is :undecided and most > 0.0 { 1.0 / most } else { 0.0 }
  })

  scale = parts.max() else 0.0
  if scale == 0.0 {
    return simplex.Row { weights: parts, allowed: interval(0, 0) }
  }

  simplex.Row {
    weights: parts.map(part => part / scale),
    allowed: Interval { low: 0.0, high: F64(node.room) / scale },
  }
}

// `wanted` are the undecided sources that the vertex uses. Even if it breaks no rule, or there are
// none, whole amounts may need another source, so this is only none once all are decided.
fn Selection.source_to_decide(
  self,
  node: Node,
  wanted: [Size],
  bounds: [Interval],
  vertex: Vertex,
) -> Size? {
  short = wanted.filter(source => vertex.values[source] < F64(@leasts[source]) - nearly_nothing)
  candidates = if wanted.size <= node.room and not short.is_empty() { short } else { copy wanted }
  candidates.max_by(source => vertex.values[source]) else @problem.sources()
    .first_where(source => node.statuses[source] is :undecided and bounds[source].high > 0.0)
}
