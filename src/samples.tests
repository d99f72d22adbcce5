// Oils and cellars that several modules' tests use.
import random
import ./oil { Hundredths, Oil }
import ./recipe { Draw, Draws, Recipe }
import ./target { Volume }

pub const mild = Oil { acidity: 0.20, fruitiness: 3, harvest: 2026, cost: 8 }
pub const sharp = Oil { acidity: 0.80, fruitiness: 6, harvest: 2025, cost: 5 }

pub fn mix(mild_liters: Volume, sharp_liters: Volume) -> Draws {
  [
    Draw { tank: "mild", liters: mild_liters, oil: mild },
    Draw { tank: "sharp", liters: sharp_liters, oil: sharp },
  ]
}

// What one tank of a lot holds, and by how many hundredths it measures above the lot's oil.
pub data Filling { liters: Volume, acidity: Size = 0, fruitiness: Size = 0 }

// Each oil is a lot that fills several tanks, and `fill` is given a tank's number within its lot.
// The lots take turns, so the tanks are a00, b00 and so on, and then a01 and b01.
pub fn in_lots(oils: [Oil], tanks_each: Size, fill: fn(Size) -> Filling) -> Draws {
  List.filled_by(oils.size * tanks_each, at => {
    (lot, number) = (at % oils.size, at / oils.size)
    filling = fill(number)
    Draw {
      tank: "{Char(u8('a' + lot))}{number.zero_pad(2)}",
      liters: filling.liters,
      oil: Oil {
        ..oils[lot],
        acidity: oils[lot].acidity + Hundredths.units(filling.acidity),
        fruitiness: oils[lot].fruitiness + Hundredths.units(filling.fruitiness),
      },
    }
  })
}

pub fn summary(recipe: Recipe) -> Text {
  recipe.draws.map(draw => "{draw.liters} {draw.tank}").join(", ")
}

// Better oil tends to cost more, so the limits and the cost pull against each other.
pub fn random_stock(edit rng: random.Rng, tanks: Size, most_liters: Volume) -> Draws {
  List.filled_by(tanks, i => {
    acidity = 10 + rng.below(90)
    fruitiness = 100 + rng.below(700)
    age = rng.below(3)
    Draw {
      tank: "t{i}",
      liters: 1 + rng.below(most_liters),
      oil: Oil {
        acidity: Hundredths.units(acidity),
        fruitiness: Hundredths.units(fruitiness),
        harvest: Hundredths.units(100 * (2026 - age)),
        cost: Hundredths.units(700 - 3 * acidity + fruitiness / 3 - 50 * age + rng.below(100)),
      },
    }
  })
}

pub fn every_three(stock: Draws) -> List<List<Draw>> {
  var sets = List<List<Draw>>()
  for i, third in stock {
    for j, second in stock[..i] {
      for first in stock[..j] { sets.push([first, second, third]) }
    }
  }

  sets
}
