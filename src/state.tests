import ./samples { mild, sharp }
import ./target { Range, Volume }

fn cellar() -> State {
  var state = State {}
  state.set_tank("mild", 100, mild)
  state.set_tank("sharp", 100, sharp)
  state
}

// Half of it is mild, and half is sharp.
fn even_mix(liters: Volume) -> Target { Target { liters, acidity: Range { min: 0.50, max: 0.50 } } }

fn accepted_from(state: State, wanted: Target) -> Accepted? {
  Offer.plan(state.stock(), wanted)?.accepted_by(:accept)
}

fn accepted(liters: Volume) -> Accepted {
  accepted_from(cellar(), even_mix(liters)) else panic("there's no recipe")
}

fn with_order() -> State {
  var state = cellar()
  _ = state.reserve("a", accepted(120))
  state
}

fn levels(state: State) -> List<(Int, Int)> {
  state.tanks.all().values().map(each => (each.liters, each.reserved))
}

test "two recipes can't reserve the same oil, and one order can't reserve twice" {
  var state = with_order()
  expect state.reserve("b", accepted(82)) is none
  expect state.reserve("a", accepted(2)) is none
  expect levels(state) == [(100, 60), (100, 60)]
  expect state.reserve("b", accepted(80)) is not none
  expect state.stock() == []
}

test "a recipe is out of date once a tank's oil or price changes, or it's removed" {
  var state = cellar()
  match each(0..3) {
    0 => state.set_tank("sharp", 100, Oil { ..sharp, acidity: 0.81 })
    1 => state.set_tank("sharp", 100, Oil { ..sharp, cost: 5.01 })
    else => state.remove_tank("sharp")
  }

  expect state.reserve("a", accepted(2)) is none
}

test "reserved oil can't be changed or taken away, but can be topped up and repriced" {
  var state = with_order()
  expect state.set_tank("mild", 59, mild) fails :oil_reserved
  expect state.set_tank("mild", 100, Oil { ..mild, harvest: 2027 }) fails :oil_reserved
  expect state.remove_tank("mild") fails :oil_reserved
  state.set_tank("mild", 60, Oil { ..mild, cost: 9 })
  state.set_tank("sharp", 500, sharp)
  expect levels(state) == [(60, 60), (500, 60)]
}

test "releasing frees the oil, pouring removes it, and neither works twice" {
  var released = with_order(), poured = with_order()
  released.release("a")
  poured.pour("a")
  expect levels(released) == [(100, 0), (100, 0)]
  expect levels(poured) == [(40, 0), (40, 0)]
  expect released.pour("a") fails :no_such_order
  expect poured.release("a") fails :already_poured
  expect poured.reserve("a", accepted(2)) is none
}

test "a full cellar takes no new tank, but its own can still change" {
  var state = State {}
  for i in 0..oil.max_tanks { state.set_tank("t{i}", 1, mild) }
  expect state.set_tank("more", 1, mild) fails :too_many_tanks
  state.set_tank("t0", 2, sharp)
}

test "there's a limit on reservations, and ending one makes room" {
  var state = State {}
  state.set_tank("mild", oil.max_liters, mild)
  liter = accepted_from(state, Target { liters: 1 }) else panic("there's no recipe")
  for i in 0..max_reservations { expect state.reserve("order{i}", liter) is not none }
  expect state.reserve("more", liter) fails :too_many_reservations
  state.pour("order0")
  expect state.reserve("more", liter) is not none
}

test "the 10,000 latest pours are remembered, and a name that's poured again starts afresh" {
  var state = State {}
  state.set_tank("mild", 20_000, mild)
  liter = accepted_from(state, Target { liters: 1 }) else panic("there's no recipe")
  for i in reverse 1..=10_001 {
    expect state.reserve("P{i}", liter) is not none
    state.pour("P{i}")
  }

  for i in 1..=10_000 { expect state.reserve("P{i}", liter) is none }
  expect state.reserve("P10001", liter) is not none
  state.pour("P10001")
  expect state.poured.has("P10001") and state.poured.has("P9999") and state.is_name_free("P10000")
}

test "the rules refuse changes that skip the methods" {
  before = with_order()
  var forgotten = with_order(), swapped = with_order()
  forgotten.reservations.remove("a")
  expect not totals_match(before, forgotten)

  var other_oil = Tank(100, sharp)
  other_oil.reserve(Draw { tank: "mild", liters: 60, oil: sharp })
  swapped.tanks.put("mild", other_oil)
  expect totals_match(before, swapped) and not keeps_reserved_oil(before, swapped)

  // These are the same liters, so only the last rule can tell.
  var replaced = with_order()
  replaced.reservations.put("a", Reservation {
    wanted: even_mix(500),
    recipe: accepted(120).recipe,
  })

  expect totals_match(before, replaced) and not keeps_reservations(before, replaced)
}

type Few = Int where 0 <= it <= 2
type Small = Int where 1 <= it <= 120

type Step =
  | plan(Small)
  | reserve(Few)
  | release(Few)
  | pour(Few)
  | set(Few, Small, Bool)
  | draw_off(Few, Small)
  | remove(Few)

test "whatever happens, every reservation could be poured" (steps: List<Step>) {
  var state = cellar(), planned = accepted(100)
  names: List<Name> = ["mild", "sharp", "spare"]
  for step in steps {
    before = copy state
    {
      match step {
        :plan(liters) => planned = accepted_from(state, Target { liters }) else planned
        :reserve(i) => _ = state.reserve("order{i}", planned)
        :release(i) => state.release("order{i}")
        :pour(i) => state.pour("order{i}")
        :set(i, liters, is_mild) =>
          state.set_tank(names[i], liters, if is_mild { mild } else { sharp })
        :draw_off(i, liters) => state.draw_off(names[i], liters)
        :remove(i) => state.remove_tank(names[i])
      }
    } catch _ {
      state = copy before
    }

    expect totals_match(before, state) and keeps_reserved_oil(before, state)
    expect keeps_reservations(before, state)
    draws = state.reservations.all().values().flat_map(reservation => reservation.recipe.draws)
    for draw in draws {
      source = state.tanks.get(draw.tank) else panic("the tank is gone")
      expect source.oil == draw.oil
      expect draws.filter(other => other.tank == draw.tank).sum(other => other.liters)
        <= source.liters
    }
  }
}
