// Turns a target and the free oil into a search, and its answer into a checked recipe.
import ./oil { Property }
import ./recipe { Draw, Draws, Recipe }
import ./search { Budget, Goal, Limit, Outcome, Problem }
import ./target { Target, Volume }

// The free oil, as the most that could be drawn from each tank.
pub type Stock = Draws

// Whether each of a recipe's draws is of a tank's free oil, and no more than there is.
pub spec fn fits(recipe: Recipe, stock: [Draw]) -> Bool {
  every draw in recipe.draws {
    any free in stock {
      free.tank == draw.tank and free.oil == draw.oil and draw.liters <= free.liters
    }
  }
}

const pivots_per_recipe = 50_000
const moves_per_recipe = 3_000_000

pub fn cheapest(stock: Stock, target: Target) -> Outcome<Recipe> {
  claim if result is :found(recipe) { recipe.target == target and fits(recipe, stock) }

  var budget = Budget { pivots: pivots_per_recipe, moves: moves_per_recipe }
  find(stock, target, :cheapest, edit budget)
}

pub fn find(stock: Stock, target: Target, goal: Goal, edit budget: Budget) -> Outcome<Recipe> {
  require stock.all(free => free.suits(target))
  claim if result is :found(recipe) { recipe.target == target and fits(recipe, stock) }

  match problem_for(stock, target).solve(goal, edit budget) {
    :found(amounts) => {
      :found(Recipe.of(target, draws_of(stock, amounts)) else panic("the search tests its answers"))
    }
    :impossible => :impossible
    :gave_up => :gave_up
  }
}

pub fn problem_for(stock: Stock, target: Target) -> Problem {
  Problem {
    total: target.liters,
    stocks: stock.map(free => Int(min(free.liters, target.liters))),
    costs: levels(stock, :cost),
    limits: Property.all.map(property => Limit {
      weights: levels(stock, property),
      low: target.range(property).low().units * target.liters,
      high: target.range(property).high().units * target.liters,
    }),
  }
}

fn levels(stock: Stock, property: Property) -> List<Int> {
  stock.map(free => Int(free.oil.level(property).units))
}

fn draws_of(stock: Stock, amounts: [Int]) -> Draws {
  var draws = List<Draw>()
  for i, free in stock {
    if amounts[i] > 0 { draws.push(Draw { ..free, liters: Volume(amounts[i]) }) }
  }

  draws
}
