// Finds the nearest targets that can be met, for an order that can't.
import ./blending { Stock }
import ./recipe { Recipe }
import ./search { Budget, Outcome }
import ./target { Target, Volume }

// A probe only asks whether a target has any recipe. There are many, so each gets less work.
const pivots_per_probe = 4_000
const pivots_for_volume = 100_000
const pivots_to_set_up = 10  // the work in a probe that needs no pivots

// Returns a cheap recipe for the largest smaller volume that was found to meet the same ranges.
pub fn smaller_volume(stock: Stock, wanted: Target) -> Recipe? {
  // Whole liters may need a certain multiple, as 1 part in 3 does, so this can't bisect.
  var liters: Int = largest_fractional_volume(stock, wanted), stride = 1, pivots = 0
  while liters >= 1 and pivots < pivots_for_volume {
    match probe(stock, Target { ..wanted, liters: Volume(liters) }, edit pivots) {
      :found(recipe) => return cheapened(stock, recipe)
      :impossible => {}
      :gave_up => stride *= 2  // Its neighbors are likely to be as hard.
    }

    liters -= stride
  }

  none
}

// The most that could be blended below the wanted volume, if liters could be split.
fn largest_fractional_volume(stock: Stock, wanted: Target) -> Int {
  var possible = 0, too_much: Int = wanted.liters
  while too_much - possible > 1 {
    liters = Volume((possible + too_much) / 2)
    if blending.problem_for(stock, Target { ..wanted, liters }).may_be_solvable() {
      possible = liters
    } else {
      too_much = liters
    }
  }

  possible
}

// Adds its work to `pivots`.
fn probe(stock: Stock, target: Target, edit pivots: Int) -> Outcome<Recipe> {
  var budget = Budget { pivots: pivots_per_probe }
  outcome = blending.find(stock, target, :any_answer, edit budget)
  pivots += pivots_to_set_up + pivots_per_probe - budget.pivots
  outcome
}

// Returns the cheapest recipe that can be found for the same target.
fn cheapened(stock: Stock, known: Recipe) -> Recipe {
  :found(recipe) = blending.cheapest(stock, known.target) else return known
  if recipe.total(:cost) <= known.total(:cost) { recipe } else { known }
}
