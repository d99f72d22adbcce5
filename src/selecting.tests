import random
import ./problem { Limit, limit_near, some_spread, weigh, with_large_numbers }

fn run(
  selection: Selection,
  goal: Goal = :cheapest,
  cells: Int = 10_000_000,
) -> Outcome<List<Int>> {
  var budget = Budget { pivots: 100_000, cells }
  selection.solve(goal, edit budget)
}

// The model: every way to choose the amounts.
fn every_answer(selection: Selection) -> List<List<Int>> {
  Selection { problem, leasts, most_used } = selection
  var choices: List<List<Int>> = [[]]
  for source, stock in problem.stocks {
    allowed = List.filled_by(stock + 1, n => Int(n)).filter(n => n == 0 or n >= leasts[source])
    choices = choices
      .flat_map(chosen => allowed.map(amount => chosen + [amount]))
      .filter(chosen => chosen.sum() <= problem.total)
  }

  choices.filter(amounts => {
    amounts.sum() == problem.total
      and List.filled_by(amounts.size, i => amounts[i] * leasts[i]).count(n => n > 0) <= most_used
      and problem.limits.all(limit => limit.low <= weigh(limit.weights, amounts) <= limit.high)
  })
}

// Many of its limits have only one end that matters.
fn small_selection(edit rng: random.Rng) -> Selection {
  size = 1 + rng.below(6)
  spread = some_spread(edit rng)
  stocks = List.filled_by(size, _ => rng.below(7))
  mix = stocks.map(stock => rng.below(2) * rng.below(stock + 1))
  limits = List.filled_by(rng.below(4), _ => {
    limit = limit_near(edit rng, mix, spread)
    match rng.below(3) {
      0 => Limit { ..limit, low: 0 }
      1 => Limit { ..limit, high: 100 * spread }
      else => limit
    }
  })

  least = 1 + rng.below(3)
  costs = stocks.map(_ => rng.below(spread))
  Selection {
    problem: Problem { total: max(mix.sum(), 1), stocks, costs, limits },
    leasts: stocks.map(_ => if rng.below(4) == 0 { rng.below(4) } else { least }),
    most_used: 1 + rng.below(size),
  }
}

// The sources come from two or three lots, and differ a little within each.
fn selection_from_lots(edit rng: random.Rng) -> Selection {
  (size, lots) = (5 + rng.below(5), 2 + rng.below(2))
  stocks = List.filled_by(size, _ => 1 + rng.below(4))
  total = 2 + rng.below(7)
  limits = List.filled_by(1 + rng.below(3), _ => {
    levels = List.filled_by(lots, _ => rng.below(100))
    weights = List.filled_by(size, source => levels[source % lots] + rng.below(4))
    low = levels.sum() * total / lots - rng.below(50)
    Limit { weights, low, high: low + rng.below(100) }
  })

  Selection {
    problem: Problem { total, stocks, costs: stocks.map(_ => rng.below(4)), limits },
    leasts: List.filled(size, 1 + rng.below(2)),
    most_used: 1 + rng.below(size),
  }
}

test "agrees with trying every choice" (seed: u64) {
  var rng = random.new(seed)
  for round in 0..13 {
    selection = if round < 10 { small_selection(edit rng) } else { selection_from_lots(edit rng) }
    answers = every_answer(selection)
    costs = selection.problem.costs
    match run(selection) {
      :found(amounts) => {
        expect answers.has(amounts)
        expect answers.all(other => weigh(costs, amounts) <= weigh(costs, other))
        expect run(selection, :any_answer) is :found(some_amounts) and answers.has(some_amounts)
      }
      :impossible => expect answers == []
      :gave_up => panic("a small selection is searched in full")
    }
  }
}

test "running out of budget never makes an answer wrong or impossible" (seed: u64) {
  var rng = random.new(seed)
  selection = small_selection(edit rng)
  answers = every_answer(selection)
  match run(selection, cells: rng.below(2_000)) {
    :found(amounts) => expect answers.has(amounts)
    :impossible => expect answers == []
    :gave_up => {}
  }
}

test "with no limits, an answer is found whatever the budget" (seed: u64) {
  var rng = random.new(seed)
  drawn = small_selection(edit rng)
  selection = Selection {
    ..drawn,
    problem: Problem { ..drawn.problem, limits: [] },
    leasts: List.filled(drawn.leasts.size, 2 + rng.below(3)),
  }

  var nothing = Budget { pivots: 0 }
  expect (selection.solve(:cheapest, edit nothing) is :found(_)) == (every_answer(selection) != [])
}

test "whole amounts can need a source that fractional ones don't" {
  // Halves of the first two would be cheapest.
  exact = Limit { weights: [0, 2, 1], low: 9, high: 9 }
  problem = Problem { total: 9, stocks: [9, 9, 9], costs: [1, 1, 5], limits: [exact] }
  expect run(Selection { problem, leasts: [2, 2, 2], most_used: 3 }) == :found([3, 3, 3])
}

test "sources that are all alike aren't tried in every combination" {
  size = 60
  exact = Limit { weights: List.filled_by(size, i => [0, 2, 1][i % 3]), low: 101, high: 101 }
  stocks = List.filled_by(size, i => if i % 3 == 2 { 4 } else { 30 })
  problem = Problem { total: 100, stocks, costs: List.filled(size, 1), limits: [exact] }
  selection = Selection { problem, leasts: List.filled(size, 5), most_used: 4 }
  expect run(selection, cells: 200_000) is :impossible
}

// All three lots are needed. One source at a time, there would be 4,800 pairs to rule out.
test "nor are sources that are nearly alike" {
  size = 120
  limits = [0, 1].map(lot => Limit {
    weights: List.filled_by(size, i => if i % 3 == lot { 1_000 + i } else { size - i }),
    low: 35_000,
    high: 40_000,
  })

  stocks = List.filled(size, 100)
  problem = Problem { total: 100, stocks, costs: List.filled_by(size, i => i % 7), limits }
  selection = Selection { problem, leasts: List.filled(size, 5), most_used: 2 }
  expect run(selection, cells: 200_000) is :impossible
}

// The planted answer has no source to spare.
test "large numbers never make a planted answer impossible, or a dearer one cheapest" (seed: u64) {
  var rng = random.new(seed)
  for _ in 0..10 {
    stocks = List.filled_by(4 + rng.below(5), _ => 1 + rng.below([3, 3_000_000][rng.below(2)]))
    (drawn, planted) = with_large_numbers(edit rng, stocks)
    costs = stocks.map(_ => rng.below(1_000_000))
    problem = Problem { ..drawn, costs }
    least = planted[..3].min() else panic("three sources were planted")
    selection = Selection { problem, leasts: List.filled(stocks.size, least), most_used: 3 }
    var budget = Budget { pivots: 0, cells: 1_000_000 }
    outcome = selection.solve(:cheapest, edit budget)
    expect outcome is not :impossible
    if outcome is :found(amounts) { expect weigh(costs, amounts) <= weigh(costs, planted) }
  }
}
