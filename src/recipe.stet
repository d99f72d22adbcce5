// A recipe, and the exact check that every one has to pass. The search for recipes uses floats and
// isn't trusted, since this is the only module that can make a Recipe.
must not panic

import server/store
import ./oil { Hundredths, Name, Oil, Property }
import ./target { Range, Target, Volume }

// Whole liters from one tank, and the oil that it held when the recipe was planned.
pub data Draw { tank: Name, liters: Volume, oil: Oil }
pub type Draws = List<Draw> where it.size <= oil.max_tanks

pub type Recipe { pub readonly target: Target, pub readonly draws: Draws }
  // **Recipes** add up to their target's volume, and are inside all of its ranges.
  claim meets(@draws, @target)
  // **Draws** are inside the target's `min_draw`, `max_tanks` and `each_tank`.
  claim keeps_limits(@draws, @target)
  // Each draw is from a different tank, so they can be checked against the tanks one at a time.
  claim names_no_tank_twice(@draws)

pub Recipe is Equal
pub Recipe is store.Row

spec fn meets(draws: [Draw], target: Target) -> Bool {
  draws.sum(draw => draw.liters) == target.liters
    and averages_within(
      draws.sum(draw => draw.liters * draw.oil.acidity.units),
      target.liters,
      target.acidity,
    )
    and averages_within(
      draws.sum(draw => draw.liters * draw.oil.fruitiness.units),
      target.liters,
      target.fruitiness,
    )
    and averages_within(
      draws.sum(draw => draw.liters * draw.oil.harvest.units),
      target.liters,
      target.harvest,
    )
    and averages_within(
      draws.sum(draw => draw.liters * draw.oil.cost.units),
      target.liters,
      target.cost,
    )
}

// Whether a target allows this draw. For all of a tank's free oil, it's whether the tank qualifies.
pub spec fn is_allowed(draw: Draw, target: Target) -> Bool {
  (if target.min_draw is some(least) { draw.liters >= least } else { true })
    and if target.each_tank is some(ranges) {
      averages_within(draw.oil.acidity.units, 1, ranges.acidity)
        and averages_within(draw.oil.fruitiness.units, 1, ranges.fruitiness)
        and averages_within(draw.oil.harvest.units, 1, ranges.harvest)
    }
}

spec fn keeps_limits(draws: [Draw], target: Target) -> Bool {
  (if target.max_tanks is some(most) { draws.size <= most } else { true })
    and every draw in draws { is_allowed(draw, target) }
}

pub fn Draw.suits(self, target: Target) -> Bool {
  claim result == is_allowed(self, target)

  @liters >= target.least_draw() and target.admits(@oil)
}

pub spec fn names_no_tank_twice(draws: [Draw]) -> Bool {
  every j in 0..draws.size {
    every i in 0..j { draws[i].tank != draws[j].tank }
  }
}

pub spec fn liters_from(draws: [Draw], tank: Name) -> Int {
  claim result >= 0

  draws.sum(draw => if draw.tank == tank { draw.liters } else { 0 })
}

// Whether total / liters is in the range, with no division that could round.
spec fn averages_within(total: Int, liters: Int, range: Range) -> Bool {
  (if range.min is some(least) { total >= least.units * liters } else { true })
    and (if range.max is some(most) { total <= most.units * liters } else { true })
}

pub fn Recipe.of(target: Target, draws: Draws) -> Recipe? {
  claim (result is not none)
    == (meets(draws, target) and keeps_limits(draws, target) and names_no_tank_twice(draws))
  claim if result is some(recipe) { recipe.target == target and recipe.draws == draws }

  if repeats_a_tank(draws) or draws.sum(draw => draw.liters) != target.liters { return none }
  if draws.size > target.most_tanks() or not draws.all(draw => draw.suits(target)) { return none }
  for property in Property.all {
    range = target.range(property)
    total = weighted_total(draws, property)
    if total < range.low().units * target.liters { return none }
    if total > range.high().units * target.liters { return none }
  }

  Recipe { target, draws }
}

fn repeats_a_tank(draws: Draws) -> Bool {
  claim result == not names_no_tank_twice(draws)

  var seen = Set<Name>()
  for done, draw in draws {
    invariant every name: Name {
      seen.has(name) == any i in 0..done { draws[i].tank == name }
    }

    if not seen.add(draw.tank) { return true }
  }

  false
}

// The sum of a property over every liter, in hundredths.
fn weighted_total(draws: Draws, property: Property) -> Int {
  draws.sum(draw => draw.liters * draw.oil.level(property).units)
}

pub fn Recipe.total(self, property: Property) -> Int {
  claim averages_within(result, @target.liters, @target.range(property)) by { cases property }

  weighted_total(@draws, property)
}

pub fn Recipe.total_cost(self) -> Hundredths { Hundredths.units(@total(:cost)) }
