// The saved data, and the rules that every change to it has to follow. A change edits a draft,
// which is discarded if it fails, so a method doesn't have to undo its earlier edits.
part validity

import error
import server/rules
import server/saved_state
import server/store
import ./blending { Stock }
import ./offer { Accepted, Offer }
import ./oil { Level, Liters, Name, Oil }
import ./poured { Poured }
import ./recipe { Draw, liters_from, Recipe }
import ./refusal { Refusal }
import ./tank { Tank }
import ./target { Target, Volume }

const max_reservations = 10_000

// `wanted` is the order as it was sent, and the recipe's target is what the caller agreed to.
pub data Reservation { wanted: Target, recipe: Recipe }

pub type Tanks = store.Table<Name, Tank>

pub type State {
  pub readonly tanks: Tanks = store.Table(max_rows: oil.max_tanks),
  pub readonly reservations: store.Table<Name, Reservation> =
    store.Table(max_rows: max_reservations),
  pub readonly poured: Poured = Poured(),
  pub readonly revision: Int = 0,  // Connections watch this count of changes.
}

pub State is store.Tables

pub const database = saved_state.Database<State>.new()

// Returns once all of the edits are on disk. If they're refused, none are saved.
pub fn change<T: Copy + Owned>(apply: pure fn(edit State) -> T fails Refusal uses nothing) -> T
    fails Refusal {
  database.change(rules.no_caller(), (state, _) => apply(edit state)) catch error.Error(failure) {
    Log.line("can't save a change: {failure}")
    fail Refusal.storage_failed
  }
}

pub State is saved_state.Stored {
  fn add_to_change(before: State, edit after: State, edit _tx: saved_state.Tx) {
    after.revision = before.revision + 1
  }

  // This runs after every change, and nothing is saved if a rule is broken.
  fn rules(before: State, after: State, edit tx: saved_state.Tx) {
    tx.guard_rule("a tank's reserved liters are what its orders take", totals_match(before, after))
    kept_oil = tx.keeps_rule("reserved oil stays the same oil", keeps_reserved_oil(before, after))
    proved require kept_oil
    kept_reservations =
      tx.keeps_rule("a reservation is never replaced", keeps_reservations(before, after))
    proved require kept_reservations

    // **Every change** keeps the state valid, including any that's added later.
    if not tx.skips_proof {
      proved require if before.is_valid() { after.is_valid() }
      proved require remembers_pours(before, after)
    }
  }
}

fn totals_match(before: State, after: State) -> Bool {
  var unexplained = Map<Name, Int>()
  _ = after.tanks.all_changes(before.tanks, (name, old_tank, new_tank) => {
    unexplained[name] = (new_tank?.reserved else 0) - (old_tank?.reserved else 0)
    true
  })

  _ = after.reservations.all_changes(before.reservations, (_, removed, added) => {
    for draw in removed?.recipe.draws else [] {
      unexplained.get_or_insert(draw.tank, 0) += draw.liters
    }

    for draw in added?.recipe.draws else [] {
      unexplained.get_or_insert(draw.tank, 0) -= draw.liters
    }

    true
  })

  unexplained.all((_, liters) => liters == 0)
}

fn keeps_reserved_oil(before: State, after: State) -> Bool {
  after.tanks.all_changes(before.tanks, (_, old_tank, new_tank) => {
    if old_tank is not some(was) or was.reserved == 0 { return true }
    new_tank is some(now) and now.oil.is_same_but_for_cost(was.oil)
  })
}

fn keeps_reservations(before: State, after: State) -> Bool {
  after.reservations.all_changes(before.reservations, (_, was, now) => was is none or now is none)
}

// ## Tanks

// Adds a tank, or says what one now holds.
pub fn State.set_tank(edit self, name: Name, liters: Liters, contents: Oil) {
  claim succeeds
    == if (old @tanks).row(name) is some(was) {
      was.reserved == 0 or (liters >= was.reserved and contents.is_same_but_for_cost(was.oil))
    } else {
      (old @tanks).size() < oil.max_tanks
    }

  claim if succeeds {
    @tanks.row(name) is some(now)
      and now.liters == liters
      and now.oil == contents
      and now.reserved == ((old @tanks).row(name)?.reserved else 0)
      and @tanks.differs_only_at(old @tanks, name)
  }

  claim identical(@reservations, old @reservations)
  claim if succeeds and (old self).is_valid() { @is_valid() }

  proof draws_are_reserved(self)
  if @tanks.update(name, existing => existing.set(liters, contents)) { return }
  if @tanks.size() >= oil.max_tanks { fail Refusal.too_many_tanks }
  @tanks.insert(name, Tank(liters, contents))
}

pub fn State.set_price(edit self, name: Name, cost: Level) {
  // **A price change** sets that tank's cost, and nothing else.
  claim if (old @tanks).row(name) is some(was) {
    succeeds
      and @tanks.row(name) is some(now)
      and now.oil.cost == cost
      and now.oil.is_same_but_for_cost(was.oil)
      and now.liters == was.liters
      and now.reserved == was.reserved
  } else {
    fails :no_such_tank
  }

  claim @tanks.differs_only_at(old @tanks, name)
  claim identical(self, State { ..old self, tanks: @tanks })
  claim if succeeds and (old self).is_valid() { @is_valid() }

  if not @tanks.update(name, existing => existing.set_price(cost)) { fail Refusal.no_such_tank }
}

pub fn State.draw_off(edit self, name: Name, liters: Volume) {
  // **Drawing off** takes just those liters out of that tank, whenever it has that many free.
  claim match (old @tanks).row(name) {
    none => fails :no_such_tank
    some(was) if liters > was.liters => fails :not_enough_oil
    some(was) if liters > was.liters - was.reserved => fails :oil_reserved
    some(was) => succeeds
      and @tanks.row(name) is some(now)
      and now.liters == was.liters - liters
      and now.reserved == was.reserved
      and now.oil == was.oil
  }

  claim @tanks.differs_only_at(old @tanks, name)
  claim if fails { @tanks.row(name) == (old @tanks).row(name) }
  claim identical(self, State { ..old self, tanks: @tanks })

  // It never leaves an accepted recipe short of its oil.
  claim if (old self).is_valid() {
    @is_valid() and @drawn_from(name) <= (@tanks.row(name)?.liters else 0)
  }

  if not @tanks.update(name, existing => existing.draw_off(liters)) { fail Refusal.no_such_tank }
}

pub fn State.remove_tank(edit self, name: Name) {
  claim succeeds == ((old @tanks).row(name)?.reserved == 0)
  claim if succeeds {
    @tanks.row(name) is none and @tanks.differs_only_at(old @tanks, name)
  }

  claim identical(@reservations, old @reservations)
  claim if succeeds and (old self).is_valid() { @is_valid() }

  proof draws_are_reserved(self)
  existing = @tanks.get(name) else fail Refusal.no_such_tank
  if existing.reserved > 0 { fail Refusal.oil_reserved }
  @tanks.remove(name)
}

pub fn State.stock(self) -> Stock {
  // **The stock** is the free oil, and all of it, or an order could be relaxed for nothing.
  claim every free in result { has_free(@tanks, free) }
  claim every (name, source) in @tanks.entries() {
    source.reserved == source.liters or any free in result {
      free.tank == name and free.liters == source.liters - source.reserved
    }
  }

  @tanks.all().to_list().filter_map(((name, each)) => {
    Draw { tank: name, liters: try Volume.of(each.free()), oil: each.oil }
  })
}

pub fn State.can_supply(self, planned: Recipe) -> Bool {
  claim result == every draw in planned.draws { has_free(@tanks, draw) }

  planned.draws.all(draw => @tanks.get(draw.tank)?.can_supply(draw) else false)
}

// **A new offer** can be supplied, unless the tanks have changed. If it couldn't, its call would
// be planned again and again.
pub proof fn new_offer_can_be_supplied(state: State, wanted: Target) {
  claim if Offer.plan(state.stock(), wanted) returns some(planned) {
    every each in planned.recipes() { state.can_supply(each) }
  }
}

// ## Reservations

// Whether an order may be reserved under this name.
pub fn State.is_name_free(self, order: Name) -> Bool {
  not @reservations.has(order) and not @poured.has(order)
}

pub fn State.reservation(self, order: Name) -> Reservation {
  if @poured.has(order) { fail Refusal.already_poured }
  @reservations.get(order) else fail Refusal.no_such_order
}

// Returns an order's reservation, so that a caller who missed the response can repeat the order.
pub fn State.earlier_reservation(self, order: Name, wanted: Target) -> Reservation? {
  if @poured.has(order) { fail Refusal.already_poured }
  earlier = try @reservations.get(order)
  if earlier.wanted != wanted { fail Refusal.order_exists }
  earlier
}

// Returns none, and changes nothing, if the offer is out of date.
pub fn State.reserve(edit self, order: Name, accepted: Accepted) -> Reservation? {
  // **Reserving** works whenever the order isn't reserved or poured, its oil is free and there's
  // room.
  claim if (old @reservations).has(order)
      or (old @poured).has(order)
      or not (old self).can_supply(accepted.recipe) {
    succeeds and result is none and identical(self, old self)
  } else if (old @reservations).size() >= max_reservations {
    fails :too_many_reservations
  } else {
    succeeds and result is not none
  }

  // It saves and returns the accepted recipe, reserves just its liters, and leaves other orders.
  claim if succeeds and result is some(saved) {
    saved.wanted == accepted.wanted
      and saved.recipe == accepted.recipe
      and @reservations.row(order) == saved
      and @reservations.differs_only_at(old @reservations, order)
      and tanks_moved(old @tanks, @tanks, saved.recipe.draws, :reserved)
  }

  if not @is_name_free(order) or not @can_supply(accepted.recipe) { return none }
  if @reservations.size() >= max_reservations { fail Refusal.too_many_reservations }
  reserve_draws(edit @tanks, accepted.recipe.draws)
  reservation = Reservation { wanted: accepted.wanted, recipe: accepted.recipe }
  @reservations.insert(order, reservation)
  reservation
}

fn reserve_draws(edit tanks: Tanks, draws: [Draw]) {
  claim if succeeds { tanks_moved(old tanks, tanks, draws, :reserved) }
  claim if recipe.names_no_tank_twice(draws) and every draw in draws { has_free(old tanks, draw) } {
    succeeds
  }

  for draw in draws {
    var source = source_of(tanks, draw)
    source.reserve(draw)
    tanks.put(draw.tank, source)
  }
}

// Ends a reservation, and frees its oil for other orders.
pub fn State.release(edit self, order: Name) {
  claim if (old @poured).has(order) {
    fails :already_poured
  } else if (old @reservations).row(order) is some(ended) {
    succeeds
      and @reservations.row(order) is none
      and @reservations.differs_only_at(old @reservations, order)
      and tanks_moved(old @tanks, @tanks, ended.recipe.draws, :released)
  } else {
    fails :no_such_order
  }

  draws = @end_reservation(order).draws
  for done, draw in draws {
    invariant tanks_moved(old @tanks, @tanks, draws[..done], :released)

    var source = source_of(@tanks, draw)
    source.release(draw.liters)
    @tanks.put(draw.tank, source)
  }
}

// Ends a reservation, takes its oil out of the tanks, and remembers the order's name.
pub fn State.pour(edit self, order: Name) {
  claim if (old @poured).has(order) {
    fails :already_poured
  } else if (old @reservations).row(order) is some(ended) {
    succeeds
      and @reservations.row(order) is none
      and @reservations.differs_only_at(old @reservations, order)
      and tanks_moved(old @tanks, @tanks, ended.recipe.draws, :poured)
      and @poured.follows(old @poured, order)
  } else {
    fails :no_such_order
  }

  draws = @end_reservation(order).draws
  for done, draw in draws {
    invariant tanks_moved(old @tanks, @tanks, draws[..done], :poured)

    var source = source_of(@tanks, draw)
    source.pour(draw.liters)
    @tanks.put(draw.tank, source)
  }

  @poured.add(order)
}

fn State.end_reservation(edit self, order: Name) -> Recipe {
  reservation = @reservation(order)
  @reservations.remove(order)
  reservation.recipe
}

fn source_of(tanks: Tanks, draw: Draw) -> Tank {
  tanks.get(draw.tank) else panic("a tank with reserved oil isn't removed")
}

// ## What the claims above mean

spec fn has_free(tanks: Tanks, draw: Draw) -> Bool {
  tanks.row(draw.tank) is some(source)
    and source.oil == draw.oil
    and source.reserved + draw.liters <= source.liters
}

spec type Move = reserved | released | poured

// Whether these draws were reserved, released or poured, and nothing else happened to any tank.
spec fn tanks_moved(before: Tanks, after: Tanks, draws: [Draw], move: Move) -> Bool {
  every name: Name {
    tank_moved(before.row(name), after.row(name), liters_from(draws, name), move)
  }
}

spec fn tank_moved(before: Tank?, after: Tank?, liters: Int, move: Move) -> Bool {
  was = before else return after is none and liters == 0
  after is some(now) and now.oil == was.oil and match move {
    :reserved => now.reserved == was.reserved + liters and now.liters == was.liters
    :released => now.reserved == was.reserved - liters and now.liters == was.liters
    :poured => now.reserved == was.reserved - liters and now.liters == was.liters - liters
  }
}
