// Oils and cellars that several modules' tests use.
import random
import ./oil { Hundredths, Oil }
import ./recipe { Draw, Draws, Recipe }
import ./target { Volume }

pub const mild = Oil { acidity: 0.20, fruitiness: 3, harvest: 2026, cost: 8 }
pub const sharp = Oil { acidity: 0.80, fruitiness: 6, harvest: 2025, cost: 5 }

pub fn mix(mild_liters: Volume, sharp_liters: Volume) -> Draws {
  [
    Draw { tank: "mild", liters: mild_liters, oil: mild },
    Draw { tank: "sharp", liters: sharp_liters, oil: sharp },
  ]
}

// Each of these oils fills three tanks, and is `step` fruitier in each than in the one before.
pub fn in_three_tanks_each(oils: [Oil], liters: Volume, step: Hundredths = 0) -> Draws {
  List.filled_by(3 * oils.size, i => {
    lot = oils[i / 3]
    Draw { tank: "t{i}", liters, oil: Oil { ..lot, fruitiness: lot.fruitiness + step * (i % 3) } }
  })
}

// Each oil fills tanks a0, a1 and so on, or b0 for the next. Tank number i is i hundredths
// fruitier, and if i is odd, a hundredth more acid.
pub fn in_lots(oils: [Oil], tanks: Size, liters: Volume) -> Draws {
  List.filled_by(oils.size * tanks, at => {
    (lot, i) = (oils[at / tanks], at % tanks)
    acidity = lot.acidity + Hundredths.units(i % 2)
    oil = Oil { ..lot, acidity, fruitiness: lot.fruitiness + Hundredths.units(i) }
    Draw { tank: "{Char(u8('a' + at / tanks))}{i}", liters, oil }
  })
}

pub fn summary(recipe: Recipe) -> Text {
  recipe.draws.map(draw => "{draw.liters} {draw.tank}").join(", ")
}

// Better oil tends to cost more, so the limits and the cost pull against each other.
pub fn random_stock(edit rng: random.Rng, tanks: Size, most_liters: Volume) -> Draws {
  List.filled_by(tanks, i => {
    acidity = 10 + rng.below(90)
    fruitiness = 100 + rng.below(700)
    age = rng.below(3)
    Draw {
      tank: "t{i}",
      liters: 1 + rng.below(most_liters),
      oil: Oil {
        acidity: Hundredths.units(acidity),
        fruitiness: Hundredths.units(fruitiness),
        harvest: Hundredths.units(100 * (2026 - age)),
        cost: Hundredths.units(700 - 3 * acidity + fruitiness / 3 - 50 * age + rng.below(100)),
      },
    }
  })
}

pub fn every_three(stock: Draws) -> List<List<Draw>> {
  var sets = List<List<Draw>>()
  for i, third in stock {
    for j, second in stock[..i] {
      for first in stock[..j] { sets.push([first, second, third]) }
    }
  }

  sets
}
