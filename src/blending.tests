import random
import ./oil { Hundredths, Oil }
import ./samples { every_three, Filling, in_lots, mix, random_stock, summary }
import ./target { Range }

fn planned(stock: Stock, target: Target) -> Text {
  match cheapest(stock, target) {
    :found(recipe) => summary(recipe)
    :impossible => "impossible"
    :gave_up => "gave up"
  }
}

test "uses as much cheap oil as the limits and the tanks allow" {
  expect planned(mix(100, 100), Target { liters: 100 }) == "100 sharp"
  expect planned(mix(100, 30), Target { liters: 100 }) == "70 mild, 30 sharp"
  expect planned(mix(100, 100), Target { liters: 100, acidity: Range { max: 0.50 } })
    == "50 mild, 50 sharp"
}

test "rounds toward the limit's safe side, even when the other is nearer" {
  // The fractional best is 6.67 liters of the sharp oil.
  expect planned(mix(100, 100), Target { liters: 10, acidity: Range { max: 0.60 } })
    == "4 mild, 6 sharp"
}

test "a target that only half liters could meet is impossible" {
  acidity = Range { min: 0.50, max: 0.50 }
  expect planned(mix(100, 100), Target { liters: 11, acidity }) == "impossible"
}

test "so is one with too little oil, or none" {
  expect planned(mix(5, 5), Target { liters: 11 }) == "impossible"
  expect planned([], Target { liters: 1 }) == "impossible"
}

// The narrowest range that holds these draws' average, and is `slack` hundredths wider.
fn range_around(draws: Draws, property: Property, slack: Int) -> Range {
  total = draws.sum(draw => draw.liters * draw.oil.level(property).units)
  average = total / draws.sum(draw => draw.liters)
  Range { min: Hundredths.units(average), max: Hundredths.units(average + 1 + slack) }
}

test "finds a recipe in a full cellar whenever one was planted there, and one no dearer" {
  var rng = random.new(u64(each(0..12)))
  stock = random_stock(edit rng, oil.max_tanks, each(100, 50_000, 1_000_000))
  planted = stock[..6].map(free => Draw { ..free, liters: 1 + rng.below(free.liters) })
  slack = rng.below(10)
  target = Target {
    liters: planted.sum(draw => draw.liters),
    acidity: range_around(planted, :acidity, slack),
    fruitiness: range_around(planted, :fruitiness, slack),
    harvest: range_around(planted, :harvest, slack),
  }

  :found(recipe) = cheapest(stock, target) else panic("no recipe was found")
  expect recipe.total(:cost) <= planted.sum(draw => draw.liters * draw.oil.cost.units)
  expect recipe.draws.all(draw => {
    stock.any(free => free.tank == draw.tank and free.liters >= draw.liters)
  })
}

// The seeds are fixed, since a search with a budget can't promise this of every cellar.
test "finds a recipe that was planted among similar tanks, and one at most 1% dearer" {
  var rng = random.new(u64(each(0..8)))
  (lots, tanks) = each((3, 12), (8, 40), (10, oil.max_tanks))
  spread = each(2, 10)
  oils = random_stock(edit rng, lots, 1).map(lot => lot.oil)
  stock = in_lots(oils, tanks / lots, _ => Filling {
    liters: 2_000 + rng.below(10_000),
    acidity: rng.below(2),
    fruitiness: rng.below(spread + 1),
  })

  planted = stock[..3].map(free => Draw { ..free, liters: 100 + rng.below(1_900) })
  target = Target {
    liters: planted.sum(draw => draw.liters),
    acidity: Range { max: range_around(planted, :acidity, 0).max },
    fruitiness: range_around(planted, :fruitiness, each(0, 100)),
    harvest: Range { min: range_around(planted, :harvest, 0).min },
  }

  :found(recipe) = cheapest(stock, target) else panic("no recipe was found")
  expect 100 * recipe.total(:cost) <= 101 * planted.sum(draw => draw.liters * draw.oil.cost.units)
}

// The model: the cost of every recipe from these three tanks, for a target whose acidity is exact.
fn costs_from(tanks: [Draw], target: Target) -> List<Int> {
  [low, middle, high] = tanks.sorted_by(free => free.oil.acidity) else panic("there are three")
  if low.oil.acidity == high.oil.acidity { return [] }
  var costs = List<Int>()
  for between in 0..=middle.liters {
    rest = target.liters - between
    needed = target.acidity.low() * target.liters - middle.oil.acidity * between
    sharp = (needed - low.oil.acidity * rest).units / (high.oil.acidity - low.oil.acidity).units
    mild = rest - sharp
    fruitiness =
      low.oil.fruitiness * mild + middle.oil.fruitiness * between + high.oil.fruitiness * sharp
    if 0 <= mild <= low.liters
        and 0 <= sharp <= high.liters
        and low.oil.acidity * mild + high.oil.acidity * sharp == needed
        and fruitiness >= target.fruitiness.low() * target.liters {
      costs.push((low.oil.cost * mild + middle.oil.cost * between + high.oil.cost * sharp).units)
    }
  }

  costs
}

// Branching finishes most such orders, so it's cut short here, as it would be for the hardest.
// Tanks that differ only in fruitiness are what keep it busy.
test "an exact value from a few tanks costs at most 1% more than from the best three" (seed: u64) {
  var rng = random.new(seed)
  var stock = random_stock(edit rng, 6, 3_000)
  for i in 0..rng.below(3) {
    stock[5 - i].oil = Oil { ..stock[i].oil, fruitiness: stock[5 - i].oil.fruitiness }
  }

  acidity = range_around(stock, :acidity, 0).min
  target = Target {
    liters: 1 + rng.below(3_000),
    acidity: Range { min: acidity, max: acidity },
    fruitiness: Range { min: Hundredths.units(100 + rng.below(300)) },
  }

  least = every_three(stock).flat_map(tanks => costs_from(tanks, target)).min() else return
  var budget = Budget { ..work.for_a_recipe, pivots: 50, moves: 30_000 }
  :found(recipe) = find(stock, target, :cheapest, edit budget) else panic("no recipe was found")
  expect 100 * recipe.total(:cost) <= 101 * least
}
