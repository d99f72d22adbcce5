import random
import ./oil { Hundredths, Oil }
import ./recipe { Draw }
import ./samples { in_three_tanks_each, mix, random_stock, summary }
import ./target { Range }

const low_acidity = Target { liters: 100, acidity: Range { max: 0.40 } }

fn offer_from(stock: Stock, wanted: Target = low_acidity) -> Offer {
  Offer.plan(stock, wanted) else panic("there's no offer")
}

test "an order that can be met is never relaxed, and takes a plain yes" {
  offer = offer_from(mix(100, 100))
  expect offer.terms is :as_ordered(_)
  expect offer.accepted_by(:accept).map(accepted => summary(accepted.recipe)) == "67 mild, 33 sharp"
  expect offer.accepted_by(each(:decline, :choose(0))) is none
}

test "one that can't gets a smaller volume and a looser range, and a plain yes takes neither" {
  offer = offer_from(mix(20, 100))
  expect offer.terms is :relaxed(:impossible, _)
  expect offer.recipes().map(recipe => recipe.target)
    == [Target { ..low_acidity, liters: 30 }, Target { liters: 100, acidity: Range { max: 0.68 } }]
  expect offer.accepted_by(:choose(1))?.recipe == offer.recipes()[1]
  expect offer.accepted_by(each(:accept, :decline, :choose(2), :choose(-1))) is none
}

test "with too little oil in all, the looser range comes with a smaller volume" {
  expect offer_from(mix(20, 40)).recipes().map(recipe => recipe.target)
    == [Target { ..low_acidity, liters: 30 }, Target { liters: 60, acidity: Range { max: 0.60 } }]
}

test "an alternative is offered once" {
  expect offer_from(mix(50, 10)).recipes().map(summary) == ["50 mild, 10 sharp"]
}

test "an empty cellar has nothing to offer" { expect Offer.plan([], low_acidity) is none }

test "a search that runs out of work says so, and still offers something close" {
  var rng = random.new(1)
  wanted = Target {
    liters: 100_003,
    acidity: Range { min: 0.47, max: 0.47 },
    fruitiness: Range { min: 4.31, max: 4.31 },
    harvest: Range { min: 2025, max: 2025 },
    cost: Range { min: 6.83, max: 6.83 },
  }

  offer = offer_from(random_stock(edit rng, 30, 100_000), wanted)
  expect offer.terms is :relaxed(:search_limit, _)
  expect offer.recipes().any(recipe => recipe.target.liters == wanted.liters)
}

// ## Tanks that are alike

test "oil that fills several tanks is still blended at the lowest cost" {
  oils: List<Oil> = [
    Oil { acidity: 0.30, fruitiness: 6, harvest: 2026, cost: 11 },
    Oil { acidity: 0.50, fruitiness: 5, harvest: 2026, cost: 5 },
    Oil { acidity: 0.80, fruitiness: 7, harvest: 2026, cost: 6 },
  ]
  wanted = Target { liters: 1_000, acidity: Range { max: 0.60 }, fruitiness: Range { min: 6 } }
  offer = offer_from(in_three_tanks_each(oils, 1_000), wanted)
  expect offer.accepted_by(:accept)?.recipe.total_cost() == 6_292  // for 144, 428 and 428 liters
}

test "oil that fills several tanks doesn't get an order relaxed" {
  oils: List<Oil> = [
    Oil { acidity: 0.20, fruitiness: 4, harvest: 2026, cost: 7 },
    Oil { acidity: 0.70, fruitiness: 5, harvest: 2026, cost: 6 },
    Oil { acidity: 0.40, fruitiness: 2, harvest: 2026, cost: 5 },
  ]
  wanted = Target { liters: 500, acidity: Range { max: 0.50 }, fruitiness: Range { min: 4.50 } }
  offer = offer_from(in_three_tanks_each(oils, 1_000), wanted)
  expect offer.accepted_by(:accept)?.recipe.total_cost() == 3_168  // for 188, 292 and 20 liters
}

test "tanks that differ only a little are still blended at the lowest cost" {
  oils: List<Oil> = [
    Oil { acidity: 0.70, fruitiness: 2, harvest: 2026, cost: 6 },
    Oil { acidity: 0.80, fruitiness: 6, harvest: 2026, cost: 4 },
    Oil { acidity: 0.20, fruitiness: 5, harvest: 2026, cost: 9 },
  ]
  wanted = Target { liters: 1_000, acidity: Range { max: 0.60 }, fruitiness: Range { min: 4 } }
  offer = offer_from(in_three_tanks_each(oils, 1_000, step: 0.10), wanted)
  expect offer.accepted_by(:accept)?.recipe.total_cost() == 5_669  // for 2, 665 and 333 liters
}

test "tanks that differ only a little don't get an order relaxed" {
  oils: List<Oil> = [
    Oil { acidity: 0.80, fruitiness: 6, harvest: 2026, cost: 7 },
    Oil { acidity: 0.20, fruitiness: 2, harvest: 2026, cost: 11 },
    Oil { acidity: 0.70, fruitiness: 7, harvest: 2026, cost: 10 },
  ]
  wanted = Target { liters: 1_000, acidity: Range { max: 0.60 }, fruitiness: Range { min: 3.50 } }
  offer = offer_from(in_three_tanks_each(oils, 1_000, step: 0.10), wanted)
  expect offer.accepted_by(:accept)?.recipe.total_cost() == 8_336  // for 666 and 334 liters
}

// Everything in an offer but which tanks it draws on.
fn quote(offer: Offer) -> (Shortfall?, List<(Target, Hundredths)>) {
  reason: Shortfall? = if offer.terms is :relaxed(shortfall, _) { shortfall } else { none }
  (reason, offer.recipes().map(recipe => (recipe.target, recipe.total_cost())))
}

test "sharing each oil among several tanks changes no offer's targets or costs" (seed: u64) {
  var rng = random.new(seed)
  lots = random_stock(edit rng, 3, 300).map(lot => Draw { ..lot, liters: 4 * lot.liters })
  shared_out = List.filled_by(12, i => {
    Draw { tank: "t{i}", liters: lots[i % 3].liters / 4, oil: lots[i % 3].oil }
  })

  wanted = Target {
    liters: 1 + rng.below(1_000),
    acidity: Range { max: Hundredths.units(30 + rng.below(50)) },
    fruitiness: Range { min: Hundredths.units(250 + rng.below(400)) },
  }

  expect quote(offer_from(shared_out, wanted)) == quote(offer_from(lots, wanted))
}
