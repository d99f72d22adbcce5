import random
import ./samples { mix, random_stock, summary }
import ./target { Range }

const low_acidity = Target { liters: 100, acidity: Range { max: 0.40 } }

fn offer_from(stock: Stock, wanted: Target = low_acidity) -> Offer {
  Offer.plan(stock, wanted) else panic("there's no offer")
}

test "an order that can be met is never relaxed, and takes a plain yes" {
  offer = offer_from(mix(100, 100))
  expect offer.terms is :as_ordered(_)
  expect offer.accepted_by(:accept).map(accepted => summary(accepted.recipe)) == "67 mild, 33 sharp"
  expect offer.accepted_by(each(:decline, :choose(0))) is none
}

test "one that can't gets a smaller volume and a looser range, and a plain yes takes neither" {
  offer = offer_from(mix(20, 100))
  expect offer.terms is :relaxed(:impossible, _)
  expect offer.recipes().map(recipe => recipe.target)
    == [Target { ..low_acidity, liters: 30 }, Target { liters: 100, acidity: Range { max: 0.68 } }]
  expect offer.accepted_by(:choose(1))?.recipe == offer.recipes()[1]
  expect offer.accepted_by(each(:accept, :decline, :choose(2), :choose(-1))) is none
}

test "with too little oil in all, the looser range comes with a smaller volume" {
  expect offer_from(mix(20, 40)).recipes().map(recipe => recipe.target)
    == [Target { ..low_acidity, liters: 30 }, Target { liters: 60, acidity: Range { max: 0.60 } }]
}

test "an alternative is offered once" {
  expect offer_from(mix(50, 10)).recipes().map(summary) == ["50 mild, 10 sharp"]
}

test "an empty cellar has nothing to offer" { expect Offer.plan([], low_acidity) is none }

test "a search that runs out of work says so, and still offers something close" {
  var rng = random.new(1)
  wanted = Target {
    liters: 100_003,
    acidity: Range { min: 0.47, max: 0.47 },
    fruitiness: Range { min: 4.31, max: 4.31 },
    harvest: Range { min: 2025, max: 2025 },
    cost: Range { min: 6.83, max: 6.83 },
  }

  offer = offer_from(random_stock(edit rng, 30, 100_000), wanted)
  expect offer.terms is :relaxed(:search_limit, _)
  expect offer.recipes().any(recipe => recipe.target.liters == wanted.liters)
}
