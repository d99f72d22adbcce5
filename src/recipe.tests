import ./samples { mix }
import ./target { EachTank }

test "a recipe has to add up to its volume" {
  liters = each(9, 10, 11)
  expect (Recipe.of(Target { liters }, mix(4, 6)) is not none) == (liters == 10)
  expect Recipe.of(Target { liters }, []) is none
}

test "both ends of a range are included" {
  target = Target {
    liters: 10,
    acidity: Range { min: 0.50, max: 0.50 },
    fruitiness: Range { min: 4.50, max: 4.50 },
    harvest: Range { min: 2025.50, max: 2025.50 },
    cost: Range { min: 6.50, max: 6.50 },
  }

  expect Recipe.of(target, mix(5, 5))?.total_cost() == 65.00
}

test "one liter in ten million is enough to miss a limit" {
  liters = 10_000_000
  target = each(
    Target { liters, acidity: Range { max: 0.50 } },
    Target { liters, fruitiness: Range { max: 4.50 } },
    Target { liters, harvest: Range { min: 2025.50 } },
    Target { liters, cost: Range { min: 6.50 } },
  )
  expect Recipe.of(target, mix(5_000_000, 5_000_000)) is not none
  expect Recipe.of(target, mix(4_999_999, 5_000_001)) is none
}

test "a recipe can't name a tank twice, next to itself or apart" {
  [mild, sharp] = mix(4, 4) else panic("a mix has two draws")
  draws: Draws =
    each([mild, mild, sharp], [mild, sharp, mild], [mild, sharp, Draw { ..mild, tank: "sharp" }])
  expect Recipe.of(Target { liters: 12 }, draws) is none
  expect Recipe.of(Target { liters: 12 }, [mild, sharp, Draw { ..mild, tank: "spare" }]) is not none
}

test "every tank has to be inside each_tank, ends included, whatever the averages are" {
  snug = EachTank {
    acidity: Range { min: 0.20, max: 0.80 },
    fruitiness: Range { min: 3, max: 6 },
    harvest: Range { min: 2025, max: 2026 },
  }

  expect Recipe.of(Target { liters: 100, each_tank: snug }, mix(99, 1)) is not none
  each_tank = each(
    EachTank { acidity: Range { max: 0.79 } },
    EachTank { fruitiness: Range { max: 5.99 } },
    EachTank { harvest: Range { min: 2025.01 } },
  )
  expect Recipe.of(Target { liters: 100, each_tank }, mix(99, 1)) is none
}

test "every draw has to be at least min_draw, and there can't be more than max_tanks" {
  target = Target { liters: 100, min_draw: 20, max_tanks: 2 }
  expect Recipe.of(target, mix(80, 20)) is not none
  expect Recipe.of(target, each(mix(81, 19), mix(19, 81))) is none
  expect Recipe.of(Target { ..target, max_tanks: 1 }, mix(80, 20)) is none
}
