// What's true of the saved data as a whole. A new state is valid, and `State.rules` proves that
// every change keeps it so. None of this runs.
part of state

spec fn State.is_valid(self) -> Bool {
  @totals_are_right() and @holds_reserved_oil() and @reserves_no_poured_order()
}

// The liters that all of the saved recipes draw from a tank.
spec fn State.drawn_from(self, name: Name) -> Int {
  @reservations.sum(saved => liters_from(saved.recipe.draws, name))
}

spec fn State.totals_are_right(self) -> Bool {
  every name: Name { (@tanks.row(name)?.reserved else 0) == @drawn_from(name) }
}

// Whether each saved recipe's tanks are there, and hold the oil that it was planned with.
spec fn State.holds_reserved_oil(self) -> Bool {
  every order: Name {
    if @reservations.row(order) is some(saved) {
      every draw in saved.recipe.draws {
        @tanks.row(draw.tank) is some(source) and source.oil.is_same_but_for_cost(draw.oil)
      }
    }
  }
}

// **A poured order** has no reservation, and so no oil to pour, for as long as it's remembered.
spec fn State.reserves_no_poured_order(self) -> Bool {
  every order: Name {
    @poured.pours_since(order) is none or @reservations.row(order) is none
  }
}

// **Only a pour** adds a name, or brings one closer to being forgotten.
spec fn remembers_pours(before: State, after: State) -> Bool {
  identical(after.poured, before.poured) or any order: Name {
    before.reservations.row(order) is some(ended)
      and tanks_moved(before.tanks, after.tanks, ended.recipe.draws, :poured)
      and after.poured.follows(before.poured, order)
  }
}

pub proof fn new_state_is_valid() { claim State {}.is_valid() }

// **Accepted recipes**, all together, never take more than a tank holds.
pub proof fn no_tank_is_overdrawn(state: State, name: Name) {
  require state.is_valid()
  claim state.drawn_from(name) <= (state.tanks.row(name)?.liters else 0)
}

// **Each draw** of a saved recipe is reserved in its tank, which therefore can't lose that oil.
pub proof fn draws_are_reserved(state: State) {
  claim if state.is_valid() {
    every order: Name {
      if state.reservations.row(order) is some(saved) {
        every draw in saved.recipe.draws {
          draw.liters <= (state.tanks.row(draw.tank)?.reserved else 0)
        }
      }
    }
  }

  prove every order: Name {
    if state.reservations.row(order) is some(saved) {
      every draw in saved.recipe.draws { draw.liters <= state.drawn_from(draw.tank) }
    }
  } by {
    draws_are_counted(state, order)
  }
}

proof fn draws_are_counted(state: State, order: Name) {
  claim if state.reservations.row(order) is some(saved) {
    every draw in saved.recipe.draws { draw.liters <= state.drawn_from(draw.tank) }
  }

  if state.reservations.row(order) is some(saved) {
    prove every draw in saved.recipe.draws { draw.liters <= state.drawn_from(draw.tank) } by {
      prove draw.liters <= liters_from(saved.recipe.draws, draw.tank)
      recipe_is_counted(state, order, draw.tank)
    }
  }
}

proof fn recipe_is_counted(state: State, order: Name, name: Name) {
  claim if state.reservations.row(order) is some(saved) {
    liters_from(saved.recipe.draws, name) <= state.drawn_from(name)
  }
}
