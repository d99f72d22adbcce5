import random
import ./oil { Oil }
import ./recipe { Draw }
import ./samples { every_three, mix, random_stock, summary }

// ## A smaller volume

test "the smaller volume is as much as the scarce oil allows" {
  wanted = Target { liters: 100, acidity: Range { max: 0.40 } }
  recipe = smaller_volume(mix(21, 100), wanted) else panic("there's no recipe")
  expect summary(recipe) == "21 mild, 10 sharp"
  expect recipe.target == Target { ..wanted, liters: 31 }
}

test "it goes past volumes that whole liters can't meet" {
  // This takes exactly 1 part in 60 of the sharp oil.
  wanted = Target { liters: 1_019, acidity: Range { min: 0.21, max: 0.21 } }
  expect smaller_volume(mix(5_000, 5_000), wanted).map(summary) == "944 mild, 16 sharp"
}

test "no volume helps if every tank is outside a range" {
  expect smaller_volume(mix(50, 50), Target { liters: 10, acidity: Range { max: 0.19 } }) is none
}

test "with max_tanks, it can be far below what all of the tanks could blend" {
  stock = mix(1_000_000, 5_000_000)
  wanted = Target { liters: 6_000_000, acidity: Range { max: 0.70 }, max_tanks: 1 }
  expect smaller_volume(stock, wanted).map(summary) == "1000000 mild"
}

test "limits that rule nothing out don't lose a volume that exact values make rare" {
  set_time_limit(120s)
  tanks: List<(Volume, Oil)> = [
    (198, Oil { acidity: 0.75, fruitiness: 2.68, harvest: 2024, cost: 5.57 }),
    (110, Oil { acidity: 0.77, fruitiness: 1.92, harvest: 2025, cost: 5.63 }),
    (125, Oil { acidity: 0.44, fruitiness: 1.85, harvest: 2026, cost: 7.28 }),
    (257, Oil { acidity: 0.94, fruitiness: 1.83, harvest: 2025, cost: 4.59 }),
    (197, Oil { acidity: 0.65, fruitiness: 5.06, harvest: 2026, cost: 7.14 }),
    (212, Oil { acidity: 0.26, fruitiness: 7.37, harvest: 2025, cost: 8.44 }),
  ]
  stock = List.filled_by(6, i => Draw { tank: "t{i}", liters: tanks[i].0, oil: tanks[i].1 })
  wanted = Target {
    liters: 1_800,
    fruitiness: Range { min: 4.86, max: 4.86 },
    harvest: Range { min: 2025.71, max: 2025.71 },
    min_draw: 4,
  }

  expect smaller_volume(stock, wanted)?.target.liters == 300
}

fn random_range(edit rng: random.Rng, least: Int, spread: Size) -> Range {
  if rng.below(3) == 0 { return Range {} }
  low = least + rng.below(spread)
  Range { min: Hundredths.units(low), max: Hundredths.units(low + rng.below(spread)) }
}

fn random_target(edit rng: random.Rng) -> Target {
  Target {
    liters: 1 + rng.below(20),
    acidity: random_range(edit rng, 10, 60),
    fruitiness: random_range(edit rng, 100, 450),
    harvest: random_range(edit rng, 202_400, 150),
  }
}

test "no larger volume has a recipe" (seed: u64) {
  var rng = random.new(seed)
  stock = random_stock(edit rng, 4, 8)
  wanted = random_target(edit rng)
  offered: Int = smaller_volume(stock, wanted)?.target.liters else 0
  expect offered < wanted.liters
  for liters in offered + 1..wanted.liters {
    expect blending.cheapest(stock, Target { ..wanted, liters }) is :impossible
  }
}

// The model: the most that three tanks can blend below the target's volume, if both its acidity and
// its fruitiness are exact. Only one ratio meets both, and it's at right angles to the two misses.
fn most_from(tanks: [Draw], target: Target) -> Int {
  a = tanks.map(free => Int((free.oil.acidity - target.acidity.low()).units))
  f = tanks.map(free => Int((free.oil.fruitiness - target.fruitiness.low()).units))
  ratio = [a[1] * f[2] - a[2] * f[1], a[2] * f[0] - a[0] * f[2], a[0] * f[1] - a[1] * f[0]]
  if not (ratio.all(part => part > 0) or ratio.all(part => part < 0)) { return 0 }
  parts = ratio.map(part => part.abs() / ratio[0].gcd(ratio[1]).gcd(ratio[2]))
  var batches = (target.liters - 1) / parts.sum()
  for i, part in parts { batches = min(batches, tanks[i].liters / part) }
  batches * parts.sum()
}

test "with exact values, it's at least as much as any three of a few tanks can give" (seed: u64) {
  var rng = random.new(seed)
  stock = random_stock(edit rng, 3 + rng.below(3), 40_000)
  acidity = Hundredths.units(stock.sum(free => free.oil.acidity.units) / stock.size)
  fruitiness = Hundredths.units(stock.sum(free => free.oil.fruitiness.units) / stock.size)
  wanted = Target {
    liters: 1 + rng.below(60_000),
    acidity: Range { min: acidity, max: acidity },
    fruitiness: Range { min: fruitiness, max: fruitiness },
  }

  offered: Int = smaller_volume(stock, wanted)?.target.liters else 0
  expect every_three(stock).all(tanks => most_from(tanks, wanted) <= offered)
}

// ## Looser ranges

fn loosened(stock: Stock, wanted: Target) -> List<Target> {
  looser_ranges(stock, wanted).map(recipe => recipe.target)
}

test "only the end that's in the way moves, and no further than it has to" {
  wanted = Target { liters: 100, acidity: Range { min: 0.10, max: 0.40 }, cost: Range { max: 9 } }
  expect loosened(mix(21, 100), wanted)
    == [Target { ..wanted, acidity: Range { min: 0.10, max: 0.68 } }]
}

test "when two ranges conflict, either can give way" {
  wanted = Target { liters: 100, acidity: Range { max: 0.35 }, fruitiness: Range { min: 4.50 } }
  expect loosened(mix(100, 100), wanted) == [
    Target { ..wanted, acidity: Range { max: 0.50 } },
    Target { ..wanted, fruitiness: Range { min: 3.75 } },
  ]
}

test "when one isn't enough, several give way, and acidity the least" {
  wanted = Target { liters: 10, acidity: Range { max: 0.10 }, fruitiness: Range { min: 9 } }
  expect loosened(mix(100, 100), wanted)
    == [Target { liters: 10, acidity: Range { max: 0.20 }, fruitiness: Range { min: 3 } }]
}

test "no range helps if there's too little oil" {
  expect loosened(mix(4, 5), Target { liters: 10, acidity: Range { max: 0.10 } }) == []
}

test "enough oil always gives a looser target, and none could be a hundredth tighter" (seed: u64) {
  var rng = random.new(seed)
  stock = random_stock(edit rng, 4, 8)
  wanted = random_target(edit rng)
  targets = loosened(stock, wanted)
  expect targets.is_empty() == (stock.sum(free => free.liters) < wanted.liters)
  for target in targets {
    expect target.liters == wanted.liters
    for property in Property.all {
      (asked, offered) = (wanted.range(property), target.range(property))
      expect offered.low() <= asked.low() and offered.high() >= asked.high()
      if offered == asked { continue }
      tighter = if offered.low() < asked.low() {
        Range { ..offered, min: offered.low() + 0.01 }
      } else {
        Range { ..offered, max: offered.high() - 0.01 }
      }

      expect blending.cheapest(stock, target.with_range(property, tighter)) is :impossible
    }
  }
}
