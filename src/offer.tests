import random
import ./oil { Acidity, Fruitiness, Harvest, Hundredths, Level, Name, Oil, Property }
import ./recipe { Draw }
import ./samples { Filling, in_lots, mix, random_stock, summary }
import ./target { EachTank, Range }

const low_acidity = Target { liters: 100, acidity: Range { max: 0.40 } }

fn offer_from(stock: Stock, wanted: Target = low_acidity) -> Offer {
  Offer.plan(stock, wanted) else panic("there's no offer")
}

// Everything in an offer but which tanks it draws on: why it's relaxed, and each target and cost.
fn listing(offer: Offer) -> (Shortfall?, List<(Target, Hundredths)>) {
  reason: Shortfall? = if offer.terms is :relaxed(shortfall, _) { shortfall } else { none }
  (reason, offer.recipes().map(recipe => (recipe.target, recipe.total_cost())))
}

fn tank(name: Name, liters: Volume, levels: (Acidity, Fruitiness, Harvest, Level)) -> Draw {
  (acidity, fruitiness, harvest, cost) = levels
  Draw { tank: name, liters, oil: Oil { acidity, fruitiness, harvest, cost } }
}

test "an order that can be met is never relaxed, and takes a plain yes" {
  offer = offer_from(mix(100, 100))
  expect offer.terms is :as_ordered(_)
  expect offer.accepted_by(:accept).map(accepted => summary(accepted.recipe)) == "67 mild, 33 sharp"
  expect offer.accepted_by(each(:decline, :choose(0))) is none
}

test "one that can't gets a smaller volume and a looser range, and a plain yes takes neither" {
  offer = offer_from(mix(20, 100))
  expect offer.terms is :relaxed(:impossible, _)
  expect offer.recipes().map(recipe => recipe.target)
    == [Target { ..low_acidity, liters: 30 }, Target { liters: 100, acidity: Range { max: 0.68 } }]
  expect offer.accepted_by(:choose(1))?.recipe == offer.recipes()[1]
  expect offer.accepted_by(each(:accept, :decline, :choose(2), :choose(-1))) is none
}

test "with too little oil in all, the looser range comes with a smaller volume" {
  expect offer_from(mix(20, 40)).recipes().map(recipe => recipe.target)
    == [Target { ..low_acidity, liters: 30 }, Target { liters: 60, acidity: Range { max: 0.60 } }]
}

test "an alternative is offered once" {
  expect offer_from(mix(50, 10)).recipes().map(summary) == ["50 mild, 10 sharp"]
}

test "an empty cellar has nothing to offer" { expect Offer.plan([], low_acidity) is none }

fn offer_for_four_exact_values(liters: Volume) -> Offer {
  var rng = random.new(1)
  wanted = Target {
    liters,
    acidity: Range { min: 0.47, max: 0.47 },
    fruitiness: Range { min: 4.31, max: 4.31 },
    harvest: Range { min: 2025, max: 2025 },
    cost: Range { min: 6.83, max: 6.83 },
  }

  offer_from(random_stock(edit rng, 30, 100_000), wanted)
}

test "four exact values are met, given enough liters" {
  expect offer_for_four_exact_values(100_003).terms is :as_ordered(_)
}

test "a search that runs out of work says so, and still offers something close" {
  offer = offer_for_four_exact_values(13)
  expect offer.terms is :relaxed(:search_limit, _)
  expect offer.recipes().any(recipe => recipe.target.liters == 13)
}

// ## Misses that tie

test "of two tanks that miss the acidity equally, the one that's closer in fruitiness is offered" {
  wanted = Target { liters: 100, acidity: Range { min: 0.40, max: 0.60 }, max_tanks: 1 }
  gentle = offer_from(mix(100, 100), Target { ..wanted, fruitiness: Range { max: 2.90 } })
  mild = Target { ..wanted, acidity: Range { min: 0.20, max: 0.60 }, fruitiness: Range { max: 3 } }
  expect listing(gentle) == (:impossible, [(mild, 800)])
  expect gentle.recipes().map(summary) == ["100 mild"]

  fruity = offer_from(mix(100, 100), Target { ..wanted, fruitiness: Range { min: 6.10 } })
  sharp = Target { ..wanted, acidity: Range { min: 0.40, max: 0.80 }, fruitiness: Range { min: 6 } }
  expect listing(fruity) == (:impossible, [(sharp, 500)])
  expect fruity.recipes().map(summary) == ["100 sharp"]
}

test "so is the one of two that miss an exact acidity equally, with no limits on the draws" {
  stock = [
    tank("t0", 3, (0.50, 1.60, 2027, 10.17)),
    tank("t1", 3, (0.99, 6.10, 2026, 7.22)),
    tank("t2", 1, (0.26, 4.50, 2024, 11.98)),
    tank("t3", 4, (0.85, 3.40, 2024, 8.75)),
  ]
  wanted = Target {
    liters: 1,
    acidity: Range { min: 0.38, max: 0.38 },
    fruitiness: Range { min: 6.50 },
    cost: Range { min: 4.52 },
  }

  offer = offer_from(stock, wanted)
  looser = Target {
    ..wanted,
    acidity: Range { min: 0.26, max: 0.38 },
    fruitiness: Range { min: 4.50 },
  }

  expect listing(offer) == (:impossible, [(looser, 11.98)])
  expect offer.recipes().map(summary) == ["1 t2"]
}

// ## Exact values

test "an exact acidity from six tanks comes within 1% of the cheapest" {
  stock = [
    tank("a", 6_000, (0.49, 6.60, 2024, 11)),
    tank("b", 1_000, (0.57, 6.70, 2025, 7)),
    tank("c", 5_000, (0.20, 5.70, 2024, 4)),
    tank("d", 1_000, (0.84, 5.70, 2024, 6)),
    tank("e", 8_000, (0.90, 4.50, 2025, 10)),
    tank("f", 4_000, (0.90, 2, 2024, 10)),
  ]
  wanted = Target {
    liters: 7_100,
    acidity: Range { min: 0.60, max: 0.60 },
    fruitiness: Range { min: 3.50 },
  }

  :as_ordered(recipe) = offer_from(stock, wanted).terms else panic("the order was relaxed")
  expect recipe.total_cost() <= 49_584.94  // The cheapest is 49,094.00.
}

test "a smaller volume that meets an exact acidity is the first alternative" {
  stock = [
    tank("a", 5_000, (0.29, 5, 2024, 8)),
    tank("b", 15_000, (0.28, 3, 2025, 12)),
    tank("c", 40_000, (0.55, 4, 2025, 8)),
    tank("d", 5_000, (0.10, 6, 2025, 8)),
  ]
  wanted = Target {
    liters: 8_000,
    acidity: Range { min: 0.50, max: 0.50 },
    harvest: Range { min: 2025 },
  }

  offer = offer_from(stock, wanted)
  expect offer.terms is :relaxed(:impossible, _)
  expect offer.recipes().map(recipe => (outline(recipe, wanted), recipe.total_cost())) == [
    (Outline { liters: 7_992, max_tanks: none }, 63_936),
    (Outline { liters: 8_000, max_tanks: none, widened: [1, 0, 0, 0] }, 64_000),
    (Outline { liters: 8_000, max_tanks: none, widened: [0, 0, 1, 0] }, 64_000),
  ]

  larger = offer_from(stock, Target { ..wanted, liters: 20_000 })
  (reason, alternatives) = listing(larger)
  expect reason == :impossible and alternatives[0] == (Target { ..wanted, liters: 19_998 }, 159_984)
  expect summary(larger.recipes()[0]) == "17776 c, 2222 d"
}

// ## Tanks that are alike

// The server plans from its tanks in order of name, which keeps each lot's together.
fn offer_from_lots(
  oils: [Oil],
  tanks_each: Size,
  wanted: Target,
  fill: fn(Size) -> Filling,
) -> Offer {
  offer_from(in_lots(oils, tanks_each, fill).sorted_by(free => free.tank), wanted)
}

// Each tank is a hundredth fruitier than the one before, and every other one is more acid.
fn drifting(number: Size, liters: Volume) -> Filling {
  Filling { liters, acidity: number % 2, fruitiness: number }
}

test "oil that fills several tanks is still blended at the lowest cost" {
  oils: List<Oil> = [
    Oil { acidity: 0.30, fruitiness: 6, harvest: 2026, cost: 11 },
    Oil { acidity: 0.50, fruitiness: 5, harvest: 2026, cost: 5 },
    Oil { acidity: 0.80, fruitiness: 7, harvest: 2026, cost: 6 },
  ]
  wanted = Target { liters: 1_000, acidity: Range { max: 0.60 }, fruitiness: Range { min: 6 } }
  offer = offer_from_lots(oils, 3, wanted, _ => Filling { liters: 1_000 })
  expect offer.accepted_by(:accept)?.recipe.total_cost() == 6_292  // for 144, 428 and 428 liters
}

test "oil that fills several tanks doesn't get an order relaxed" {
  oils: List<Oil> = [
    Oil { acidity: 0.20, fruitiness: 4, harvest: 2026, cost: 7 },
    Oil { acidity: 0.70, fruitiness: 5, harvest: 2026, cost: 6 },
    Oil { acidity: 0.40, fruitiness: 2, harvest: 2026, cost: 5 },
  ]
  wanted = Target { liters: 500, acidity: Range { max: 0.50 }, fruitiness: Range { min: 4.50 } }
  offer = offer_from_lots(oils, 3, wanted, _ => Filling { liters: 1_000 })
  expect offer.accepted_by(:accept)?.recipe.total_cost() == 3_168  // for 188, 292 and 20 liters
}

test "tanks that differ only a little are still blended at the lowest cost" {
  oils: List<Oil> = [
    Oil { acidity: 0.70, fruitiness: 2, harvest: 2026, cost: 6 },
    Oil { acidity: 0.80, fruitiness: 6, harvest: 2026, cost: 4 },
    Oil { acidity: 0.20, fruitiness: 5, harvest: 2026, cost: 9 },
  ]
  wanted = Target { liters: 1_000, acidity: Range { max: 0.60 }, fruitiness: Range { min: 4 } }
  offer = offer_from_lots(oils, 3, wanted, i => Filling { liters: 1_000, fruitiness: 10 * i })
  expect offer.accepted_by(:accept)?.recipe.total_cost() == 5_669  // for 2, 665 and 333 liters
}

test "tanks that differ only a little don't get an order relaxed" {
  oils: List<Oil> = [
    Oil { acidity: 0.80, fruitiness: 6, harvest: 2026, cost: 7 },
    Oil { acidity: 0.20, fruitiness: 2, harvest: 2026, cost: 11 },
    Oil { acidity: 0.70, fruitiness: 7, harvest: 2026, cost: 10 },
  ]
  wanted = Target { liters: 1_000, acidity: Range { max: 0.60 }, fruitiness: Range { min: 3.50 } }
  offer = offer_from_lots(oils, 3, wanted, i => Filling { liters: 1_000, fruitiness: 10 * i })
  expect offer.accepted_by(:accept)?.recipe.total_cost() == 8_336  // for 666 and 334 liters
}

test "sharing each oil among several tanks changes no offer's targets or costs" (seed: u64) {
  var rng = random.new(seed)
  lots = random_stock(edit rng, 3, 300).map(lot => Draw { ..lot, liters: 4 * lot.liters })
  shared_out = List.filled_by(12, i => {
    Draw { tank: "t{i}", liters: lots[i % 3].liters / 4, oil: lots[i % 3].oil }
  })

  wanted = Target {
    liters: 1 + rng.below(1_000),
    acidity: Range { max: Hundredths.units(30 + rng.below(50)) },
    fruitiness: Range { min: Hundredths.units(250 + rng.below(400)) },
  }

  expect listing(offer_from(shared_out, wanted)) == listing(offer_from(lots, wanted))
}

test "a range isn't loosened too far among a hundred tanks" {
  lots: List<Oil> = [
    Oil { acidity: 0.11, fruitiness: 7.70, harvest: 2024, cost: 8.90 },
    Oil { acidity: 0.92, fruitiness: 4.90, harvest: 2026, cost: 6.50 },
    Oil { acidity: 0.41, fruitiness: 3.50, harvest: 2024, cost: 6.80 },
    Oil { acidity: 0.47, fruitiness: 3.50, harvest: 2026, cost: 7.50 },
    Oil { acidity: 0.53, fruitiness: 3.80, harvest: 2025, cost: 6.30 },
  ]
  wanted = Target {
    liters: 14_000,
    acidity: Range { max: 0.33 },
    fruitiness: Range { min: 4.73, max: 5.11 },
    harvest: Range { min: 2024.95 },
    min_draw: 100,
    max_tanks: 2,
  }

  (reason, alternatives) = listing(offer_from_lots(lots, 20, wanted, i => drifting(i, 20_000)))
  expect reason == :impossible
  expect alternatives == [
    (Target { ..wanted, acidity: Range { max: 0.34 } }, 112_078.40),
    (Target { ..wanted, fruitiness: Range { min: 4.73, max: 5.14 } }, 112_623),
    (Target { ..wanted, harvest: Range { min: 2024 } }, 103_041.40),
    (Target { ..wanted, max_tanks: 3 }, 110_489.40),
  ]
}

test "nor among forty, with a limit on the cost" {
  lots: List<Oil> = [
    Oil { acidity: 0.20, fruitiness: 5.50, harvest: 2025, cost: 8.10 },
    Oil { acidity: 0.89, fruitiness: 7.40, harvest: 2025, cost: 6.40 },
    Oil { acidity: 0.97, fruitiness: 4.80, harvest: 2025, cost: 5.60 },
    Oil { acidity: 0.59, fruitiness: 4.70, harvest: 2024, cost: 6 },
    Oil { acidity: 0.30, fruitiness: 2.80, harvest: 2026, cost: 7.80 },
  ]
  wanted = Target {
    liters: 3_000,
    acidity: Range { max: 0.20 },
    fruitiness: Range { min: 6.09, max: 6.49 },
    harvest: Range { min: 2024.99 },
    cost: Range { max: 7.59 },
    min_draw: 600,
    max_tanks: 3,
  }

  (reason, alternatives) = listing(offer_from_lots(lots, 8, wanted, i => drifting(i, 20_000)))
  expect reason == :impossible
  expect alternatives == [(Target { ..wanted, acidity: Range { max: 0.41 } }, 22_747.90)]
}

test "each range that's enough to loosen by itself is offered, among sixty tanks" {
  lots: List<Oil> = [
    Oil { acidity: 0.74, fruitiness: 3.20, harvest: 2025, cost: 5.80 },
    Oil { acidity: 0.96, fruitiness: 3.30, harvest: 2024, cost: 4.60 },
    Oil { acidity: 0.11, fruitiness: 7.60, harvest: 2025, cost: 9.20 },
    Oil { acidity: 0.50, fruitiness: 6.50, harvest: 2024, cost: 7.20 },
    Oil { acidity: 0.68, fruitiness: 6.90, harvest: 2024, cost: 6.90 },
    Oil { acidity: 0.50, fruitiness: 3.60, harvest: 2024, cost: 6.30 },
  ]
  wanted = Target {
    liters: 5_000,
    acidity: Range { max: 0.64 },
    fruitiness: Range { min: 3.74, max: 4.07 },
    harvest: Range { min: 2024.66 },
    min_draw: 1_250,
    max_tanks: 3,
  }

  (reason, alternatives) = listing(offer_from_lots(lots, 10, wanted, i => drifting(i, 10_000)))
  expect reason == :impossible
  expect alternatives == [
    (Target { ..wanted, acidity: Range { max: 0.68 } }, 30_750),
    (Target { ..wanted, fruitiness: Range { min: 3.74, max: 4.30 } }, 33_250),
  ]
}

// ## Small orders, against trying every mix

// The model uses none of the planner's code. A mix is the draws from the tanks that it uses.
type Mix = List<Draw>

fn volume(draws: [Draw]) -> Int { draws.sum(draw => draw.liters) }

fn total(draws: [Draw], property: Property) -> Int {
  draws.sum(draw => draw.liters * draw.oil.level(property).units)
}

// How many hundredths the range has to widen by to hold the draws' average.
fn excess(draws: [Draw], property: Property, range: Range) -> Int {
  (sum, liters) = (total(draws, property), volume(draws))
  below = range.min.map(least => (least.units * liters - sum).ceil_div(liters)) else 0
  above = range.max.map(most => (sum - most.units * liters).ceil_div(liters)) else 0
  max(max(below, above), 0)
}

// Every mix that `min_draw` and `each_tank` allow, up to the ordered volume.
fn every_mix(stock: Stock, wanted: Target) -> List<Mix> {
  ranges = wanted.each_tank else EachTank {}
  var mixes: List<Mix> = [[]]
  for free in stock {
    outside = excess([free], :acidity, ranges.acidity)
      + excess([free], :fruitiness, ranges.fruitiness)
      + excess([free], :harvest, ranges.harvest)
    if outside > 0 { continue }
    for earlier in copy mixes {
      for liters in (wanted.min_draw else 1)..=min(free.liters, wanted.liters - volume(earlier)) {
        mixes.push(earlier + [Draw { ..free, liters }])
      }
    }
  }

  mixes.filter(draws => not draws.is_empty())
}

fn misses(draws: [Draw], target: Target) -> List<Property> {
  Property.all.filter(property => excess(draws, property, target.range(property)) > 0)
}

fn least_cost(mixes: [Mix], target: Target) -> Int? {
  mixes
    .filter(draws => volume(draws) == target.liters and draws.size <= (target.max_tanks else 200))
    .filter(draws => misses(draws, target).is_empty())
    .map(draws => total(draws, :cost))
    .min()
}

// An alternative's liters and `max_tanks`, and how far it widens each range, at both ends together.
data Outline { liters: Int, max_tanks: Int?, widened: List<Int> = [0, 0, 0, 0] }

fn outline(recipe: Recipe, wanted: Target) -> Outline {
  Outline {
    liters: recipe.target.liters,
    max_tanks: recipe.target.max_tanks.map(n => Int(n)),
    widened: Property.all.map(property => {
      (asked, offered) = (wanted.range(property), recipe.target.range(property))
      Int((asked.low() - offered.low() + offered.high() - asked.high()).units)
    }),
  }
}

fn expected_outlines(mixes: [Mix], wanted: Target) -> List<Outline> {
  max_tanks = wanted.max_tanks.map(n => Int(n))
  allowed = mixes.filter(draws => draws.size <= (max_tanks else 200))
  var outlines = List<Outline>()
  in_range = allowed.filter(draws => misses(draws, wanted).is_empty())
  if in_range.map(draws => volume(draws)).max() is some(liters) {
    outlines.push(Outline { liters, max_tanks })
  }

  liters = allowed.map(draws => volume(draws)).max() else panic("a tank qualifies")
  fullest = allowed.filter(draws => volume(draws) == liters)
  if not in_range.any(draws => volume(draws) == liters) {
    excesses =
      fullest.map(draws => Property.all.map(each => excess(draws, each, wanted.range(each))))
    singles = Property.all.filter_map(property => {
      excesses.filter(widened => widened[Int(property)] == widened.sum()).min()
    })

    for widened in singles { outlines.push(Outline { liters, max_tanks, widened }) }
    if singles.is_empty() {
      closest = excesses.min() else panic("that volume has a mix")
      outlines.push(Outline { liters, max_tanks, widened: closest })
    }
  }

  as_sent =
    mixes.filter(draws => volume(draws) == wanted.liters and misses(draws, wanted).is_empty())
  if as_sent.map(draws => Int(draws.size)).min() is some(fewest) {
    outlines.push(Outline { liters: wanted.liters, max_tanks: fewest })
  }

  outlines
}

fn some_range(edit rng: random.Rng, least: Int, spread: Size) -> Range {
  low = Hundredths.units(least + rng.below(spread))
  match rng.below(6) {
    0 => Range { min: low }
    1 => Range { max: low }
    2 => Range { min: low, max: low + Hundredths.units(rng.below(spread / 2)) }
    else => Range {}
  }
}

fn limited_target(edit rng: random.Rng) -> Target {
  liters = 1 + rng.below(18)
  var target = Target {
    liters,
    acidity: some_range(edit rng, 25, 55),
    fruitiness: some_range(edit rng, 250, 400),
    harvest: some_range(edit rng, 202_400, 200),
    cost: some_range(edit rng, 550, 250),
  }

  if rng.below(3) > 0 { target.min_draw = 1 + rng.below(min(liters, 5)) }
  if rng.below(3) > 0 { target.max_tanks = 1 + rng.below(3) }
  if rng.below(3) == 0 {
    target.each_tank = EachTank {
      acidity: some_range(edit rng, 25, 55),
      fruitiness: some_range(edit rng, 250, 400),
      harvest: some_range(edit rng, 202_400, 200),
    }
  }

  target
}

fn expect_the_best_offer(stock: Stock, wanted: Target) {
  mixes = every_mix(stock, wanted)
  planned = Offer.plan(stock, wanted)
  expect (planned is none) == mixes.is_empty()
  offer = planned else return

  for recipe in offer.recipes() {
    expect mixes.has(recipe.draws)
    expect total(recipe.draws, :cost) == least_cost(mixes, recipe.target)
    expect recipe.target.min_draw == wanted.min_draw and recipe.target.each_tank == wanted.each_tank
  }

  if least_cost(mixes, wanted) is not none {
    expect offer.terms is :as_ordered(_)
  } else {
    expect offer.terms is :relaxed(:impossible, _)
    expect offer.recipes().map(recipe => outline(recipe, wanted))
      == expected_outlines(mixes, wanted)
  }
}

test "a small order with limits gets the very offer that trying every mix finds" (seed: u64) {
  var rng = random.new(seed)
  for _ in 0..5 {
    stock = random_stock(edit rng, 1 + rng.below(5), 7)
    expect_the_best_offer(stock, limited_target(edit rng))
  }
}

// Every level is a whole number of steps from the middle of its range, so misses often tie.
test "so does a small order whose ranges are missed equally above and below" (seed: u64) {
  var rng = random.new(seed)
  middle = Oil { acidity: 0.50, fruitiness: 5, harvest: 2025, cost: 7 }
  for _ in 0..10 {
    stock = List.filled_by(2 + rng.below(4), i => {
      steps = Property.all.map(_ => Hundredths.units(10 * (rng.below(7) - 3)))
      levels = Property.all.map(property => middle.level(property) + steps[Int(property)])
      tank("t{i}", 1 + rng.below(3), (levels[0], levels[1], levels[2], levels[3]))
    })

    var wanted = Target { liters: 1 + rng.below(4) }
    if rng.below(2) == 0 { wanted.max_tanks = 1 + rng.below(2) }
    for property in Property.all {
      (level, slack) = (middle.level(property), Hundredths.units(rng.below(3)))
      wanted = wanted.with_range(property, Range { min: level - slack, max: level + slack })
    }

    expect_the_best_offer(stock, wanted)
  }
}
