import random
import ./oil { Hundredths, Oil }
import ./samples { mix, random_stock, summary }
import ./target { Range }

fn planned(stock: Stock, target: Target) -> Text {
  match cheapest(stock, target) {
    :found(recipe) => summary(recipe)
    :impossible => "impossible"
    :gave_up => "gave up"
  }
}

test "uses as much cheap oil as the limits and the tanks allow" {
  expect planned(mix(100, 100), Target { liters: 100 }) == "100 sharp"
  expect planned(mix(100, 30), Target { liters: 100 }) == "70 mild, 30 sharp"
  expect planned(mix(100, 100), Target { liters: 100, acidity: Range { max: 0.50 } })
    == "50 mild, 50 sharp"
}

test "rounds toward the limit's safe side, even when the other is nearer" {
  // The fractional best is 6.67 liters of the sharp oil.
  expect planned(mix(100, 100), Target { liters: 10, acidity: Range { max: 0.60 } })
    == "4 mild, 6 sharp"
}

test "a target that only half liters could meet is impossible" {
  acidity = Range { min: 0.50, max: 0.50 }
  expect planned(mix(100, 100), Target { liters: 11, acidity }) == "impossible"
}

test "so is one with too little oil, or none" {
  expect planned(mix(5, 5), Target { liters: 11 }) == "impossible"
  expect planned([], Target { liters: 1 }) == "impossible"
}

// The narrowest range that holds these draws' average, and is `slack` hundredths wider.
fn range_around(draws: Draws, property: Property, slack: Int) -> Range {
  total = draws.sum(draw => draw.liters * draw.oil.level(property).units)
  average = total / draws.sum(draw => draw.liters)
  Range { min: Hundredths.units(average), max: Hundredths.units(average + 1 + slack) }
}

test "finds a recipe in a full cellar whenever one was planted there, and one no dearer" {
  var rng = random.new(u64(each(0..12)))
  stock = random_stock(edit rng, oil.max_tanks, each(100, 50_000, 1_000_000))
  planted = stock[..6].map(free => Draw { ..free, liters: 1 + rng.below(free.liters) })
  slack = rng.below(10)
  target = Target {
    liters: planted.sum(draw => draw.liters),
    acidity: range_around(planted, :acidity, slack),
    fruitiness: range_around(planted, :fruitiness, slack),
    harvest: range_around(planted, :harvest, slack),
  }

  :found(recipe) = cheapest(stock, target) else panic("no recipe was found")
  expect recipe.total(:cost) <= planted.sum(draw => draw.liters * draw.oil.cost.units)
  expect recipe.draws.all(draw => {
    stock.any(free => free.tank == draw.tank and free.liters >= draw.liters)
  })
}

// A few lots of oil, each with one price, in tanks whose levels are measured a little differently.
fn similar_stock(edit rng: random.Rng, lots: Size, tanks: Size, spread: Size) -> Draws {
  bought = random_stock(edit rng, lots, 1)
  List.filled_by(tanks, i => {
    lot = bought[i % lots].oil
    Draw {
      tank: "t{i}",
      liters: 2_000 + rng.below(10_000),
      oil: Oil {
        ..lot,
        acidity: lot.acidity + Hundredths.units(rng.below(2)),
        fruitiness: lot.fruitiness + Hundredths.units(rng.below(spread + 1)),
      },
    }
  })
}

// The seeds are fixed, since a search with a budget can't promise this of every cellar.
test "finds a recipe that was planted among similar tanks, and one at most 1% dearer" {
  var rng = random.new(u64(each(0..8)))
  (lots, tanks) = each((3, 12), (8, 40), (10, oil.max_tanks))
  stock = similar_stock(edit rng, lots, tanks, each(2, 10))
  planted = stock[..3].map(free => Draw { ..free, liters: 100 + rng.below(1_900) })
  target = Target {
    liters: planted.sum(draw => draw.liters),
    acidity: Range { max: range_around(planted, :acidity, 0).max },
    fruitiness: range_around(planted, :fruitiness, each(0, 100)),
    harvest: Range { min: range_around(planted, :harvest, 0).min },
  }

  :found(recipe) = cheapest(stock, target) else panic("no recipe was found")
  expect 100 * recipe.total(:cost) <= 101 * planted.sum(draw => draw.liters * draw.oil.cost.units)
}
