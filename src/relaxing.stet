// Finds the nearest targets that can be met, for an order that can't.
import ./blending { fits, Stock }
import ./oil { Hundredths, Level, Property }
import ./problem { Outcome }
import ./recipe { Recipe }
import ./target { Range, TankCount, Target, Volume }
import ./work

// ## A smaller volume

// Returns a cheap recipe for the largest smaller volume that was found to meet the same ranges.
pub fn smaller_volume(stock: Stock, wanted: Target) -> Recipe? {
  claim if result is some(recipe) { fits(recipe, stock) and recipe.target.relaxes(wanted) }

  // No volume above `possible` has a recipe.
  var possible = min(largest_fractional_volume(stock, wanted), blending.most_liters(stock, wanted))
  var liters = possible, stride = 1, pivots = 0, best: Recipe? = none

  // Whole liters may need a certain multiple, as 1 part in 3 does, so this can't bisect.
  while best is none and liters >= wanted.least_draw() and pivots < work.pivots_for_all_volumes {
    invariant liters <= possible < wanted.liters and stride >= 1
    invariant if best is some(recipe) { fits(recipe, stock) and recipe.target.relaxes(wanted) }

    var budget = work.for_a_probe
    smaller = Target { ..wanted, liters: Volume(liters) }
    match blending.find(stock, smaller, :any_answer, edit budget) {
      :found(recipe) => best = recipe
      :impossible => if liters == possible { possible -= 1 }
      :gave_up => stride *= 2  // Its neighbors are likely to be as hard.
    }

    liters -= stride
    pivots += work.pivots_in_a_probe(budget, stock.size)
  }

  // If that skipped a volume or stopped short, all that are left are searched at once.
  reached = best?.target.liters else (wanted.least_draw() - 1)
  if reached < possible
      and blending.largest(stock, Target { ..wanted, liters: Volume(possible) }) is some(recipe)
      and recipe.target.liters > reached {
    best = recipe
  }

  cheapened(stock, try best)
}

// The most that could be blended below the wanted volume, if liters could be split and
// any draws would do.
fn largest_fractional_volume(stock: Stock, wanted: Target) -> Int {
  claim result < wanted.liters

  var possible = 0, too_much: Int = wanted.liters
  while too_much - possible > 1 {
    liters = Volume((possible + too_much) / 2)
    if blending.problem_for(stock, Target { ..wanted, liters, min_draw: none }).may_be_solvable() {
      possible = liters
    } else {
      too_much = liters
    }
  }

  possible
}

// ## Looser ranges

// Returns a cheap recipe for each range that's enough to loosen by itself. If none is, it returns
// one that loosens several, and keeps closest to the earlier properties.
pub fn looser_ranges(stock: Stock, wanted: Target) -> List<Recipe> {
  claim every recipe in result { fits(recipe, stock) and recipe.target.relaxes(wanted) }

  limited = Property.all.filter(property => wanted.range(property) != Range {})
  singles = limited.filter_map(property => loosen(stock, wanted, [property]))
  if not singles.is_empty() { return singles }
  if loosen(stock, wanted, limited) is some(recipe) { [recipe] } else { [] }
}

// Drops these properties' ranges, and then brings each back in turn, as far as it will go.
fn loosen(stock: Stock, wanted: Target, properties: [Property]) -> Recipe? {
  claim if result is some(recipe) { fits(recipe, stock) and recipe.target.relaxes(wanted) }

  var target = wanted
  for property in properties { target = target.with_range(property, Range {}) }
  :found(first) = probe(stock, target) else return none

  var best = first
  for property in properties {
    range = wanted.range(property)
    var too_little = -1
    while miss(best, property, range) - too_little > 1 {
      widening = (too_little + miss(best, property, range)) / 2
      match probe(stock, target.with_range(property, range.widened(widening))) {
        :found(recipe) => best = recipe
        :impossible | :gave_up => too_little = widening
      }
    }

    // Both ends stay open, since a miss on the other side may suit the later properties better.
    target = target.with_range(property, range.widened(miss(best, property, range)))
  }

  fitted(cheapened(stock, fitted(best, wanted)), wanted)
}

// How many hundredths the range has to widen by to hold the recipe.
fn miss(recipe: Recipe, property: Property, range: Range) -> Int {
  needed = stretched(range, recipe, property)
  max(range.low() - needed.low(), needed.high() - range.high()).units
}

fn stretched(range: Range, recipe: Recipe, property: Property) -> Range {
  total = recipe.total(property)
  range.stretched_to(
    Level(Hundredths.units(total.floor_div(recipe.target.liters))),
    Level(Hundredths.units(total.ceil_div(recipe.target.liters))),
  )
}

// The same draws, for a target that loosens only the ends of ranges that they miss.
fn fitted(recipe: Recipe, wanted: Target) -> Recipe {
  claim result.draws == recipe.draws and result.target.relaxes(wanted)

  var target = wanted
  for property in Property.all {
    target = target.with_range(property, stretched(wanted.range(property), recipe, property))
  }

  Recipe.of(target, recipe.draws) else panic("each range was stretched to hold the recipe")
}

// ## More tanks

// Returns a cheap recipe for the order with the lowest `max_tanks` that was found to be enough.
pub fn more_tanks(stock: Stock, wanted: Target) -> Recipe? {
  claim if result is some(recipe) {
    fits(recipe, stock) and (recipe.target == wanted or recipe.target.only_adds_tanks(wanted))
  }

  if wanted.most_tanks() >= stock.size { return none }
  :found(first) = blending.cheapest(stock, Target { ..wanted, max_tanks: none }) else return none

  var best = first, too_few: Int = wanted.most_tanks()
  while best.draws.size - too_few > 1 {
    tanks = TankCount((too_few + best.draws.size) / 2)
    match probe(stock, Target { ..wanted, max_tanks: tanks }) {
      :found(recipe) => best = recipe
      :impossible | :gave_up => too_few = tanks
    }
  }

  counted(cheapened(stock, counted(best, wanted)), wanted)
}

// The same draws, for a target that raises `max_tanks` only as far as they need.
fn counted(recipe: Recipe, wanted: Target) -> Recipe {
  claim result.draws == recipe.draws
  claim result.target == wanted or result.target.only_adds_tanks(wanted)

  tanks = recipe.draws.size
  target = if tanks > wanted.most_tanks() {
    Target { ..wanted, max_tanks: TankCount(tanks) }
  } else {
    wanted
  }

  Recipe.of(target, recipe.draws) else panic("only the number of tanks was in the way")
}

// ## Searches

// Returns any recipe for the target that can be found with little work.
fn probe(stock: Stock, target: Target) -> Outcome<Recipe> {
  var budget = work.for_a_probe
  blending.find(stock, target, :any_answer, edit budget)
}

// Returns the cheapest recipe that can be found for the same target.
fn cheapened(stock: Stock, known: Recipe) -> Recipe {
  claim result.target == known.target
  claim if fits(known, stock) { fits(result, stock) }

  :found(recipe) = blending.cheapest(stock, known.target) else return known
  if recipe.total(:cost) <= known.total(:cost) { recipe } else { known }
}
