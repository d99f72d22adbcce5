// Turns a target and the free oil into a search, and its answer into a checked recipe.
import ./oil { Liters, Property }
import ./problem { Goal, Limit, Outcome, Problem }
import ./recipe { Draw, Draws, Recipe }
import ./selecting { Selection }
import ./target { Range, Target, Volume }
import ./work { Budget }

// The free oil, as the most that could be drawn from each tank. A search has to be given only
// the tanks that qualify for its target.
pub type Stock = Draws

// Whether each of a recipe's draws is of a tank's free oil, and no more than there is.
pub spec fn fits(recipe: Recipe, stock: [Draw]) -> Bool {
  every draw in recipe.draws {
    any free in stock {
      free.tank == draw.tank and free.oil == draw.oil and draw.liters <= free.liters
    }
  }
}

pub fn cheapest(stock: Stock, target: Target) -> Outcome<Recipe> {
  claim if result is :found(recipe) { recipe.target == target and fits(recipe, stock) }

  var budget = work.for_a_recipe
  find(stock, target, :cheapest, edit budget)
}

pub fn find(stock: Stock, target: Target, goal: Goal, edit budget: Budget) -> Outcome<Recipe> {
  claim if result is :found(recipe) { recipe.target == target and fits(recipe, stock) }

  match selection_for(stock, target).solve(goal, edit budget) {
    :found(amounts) => {
      :found(Recipe.of(target, draws_of(stock, amounts)) else panic("the search tests its answers"))
    }
    :impossible => :impossible
    :gave_up => :gave_up
  }
}

// Returns a recipe for the largest volume that's found, up to the target's, whatever it costs.
pub fn largest(stock: Stock, target: Target) -> Recipe? {
  claim if result is some(recipe) { fits(recipe, stock) and recipe.target.relaxes(target) }

  var budget = work.for_a_recipe
  :found(amounts) = with_shortage(stock, target).solve(:cheapest, edit budget) else return none
  shortage = Liters(amounts[stock.size])
  smaller = Target { ..target, liters: Volume(target.liters - shortage) }
  Recipe.of(smaller, draws_of(stock, amounts)) else panic("the search tests its answers")
}

// What's missing from the target's volume is one more source, and the only one with a cost. Against
// each end of a range it counts as oil that's right at that end, so it never helps or hurts.
fn with_shortage(stock: Stock, target: Target) -> Selection {
  claim result.problem.stocks.size == stock.size + 1
  claim every i, free in stock { result.problem.stocks[i] <= free.liters }

  total = target.liters
  var limits = List<Limit>()
  for property in Property.all {
    Range { min: least, max: most } = target.range(property)
    if least is some(level) {
      weights = levels(stock, property) + [level.units]
      limits.push(Limit { weights, low: level.units * total, high: oil.max_level.units * total })
    }

    if most is some(level) {
      weights = levels(stock, property) + [level.units]
      limits.push(Limit { weights, low: 0, high: level.units * total })
    }
  }

  tanks = selection_for(stock, target)
  stocks = tanks.problem.stocks + [total - target.least_draw()]
  problem = Problem { total, stocks, costs: List.filled(stock.size, 0) + [1], limits }
  Selection { ..tanks, problem, leasts: tanks.leasts + [0] }
}

// The largest volume, up to the target's, that these tanks can give whatever its ranges are.
pub fn most_liters(stock: Stock, target: Target) -> Int {
  tanks = min(target.most_tanks(), target.liters / target.least_draw())
  min(target.liters, stock.map(free => Int(free.liters)).sorted().last_items(tanks).sum())
}

fn selection_for(stock: Stock, target: Target) -> Selection {
  Selection {
    problem: problem_for(stock, target),
    leasts: List.filled(stock.size, target.least_draw()),
    most_used: target.most_tanks(),
  }
}

pub fn problem_for(stock: Stock, target: Target) -> Problem {
  Problem {
    total: target.liters,
    stocks: stock.map(free => Int(min(free.liters, target.liters))),
    costs: levels(stock, :cost),
    limits: Property.all.map(property => Limit {
      weights: levels(stock, property),
      low: target.range(property).low().units * target.liters,
      high: target.range(property).high().units * target.liters,
    }),
  }
}

fn levels(stock: Stock, property: Property) -> List<Int> {
  stock.map(free => Int(free.oil.level(property).units))
}

fn draws_of(stock: Stock, amounts: [Int]) -> Draws {
  var draws = List<Draw>()
  for i, free in stock {
    if amounts[i] > 0 { draws.push(Draw { ..free, liters: Volume(amounts[i]) }) }
  }

  draws
}
