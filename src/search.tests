import random
import ./problem { Limit, limit_near, pinned, some_spread, weigh, with_large_numbers }

fn cheapest(problem: Problem, pivots: Int = 100_000) -> Outcome<List<Int>> {
  var budget = Budget { pivots }
  solve(problem, :cheapest, edit budget)
}

// The model: every way to choose the amounts.
fn every_answer(problem: Problem) -> List<List<Int>> {
  var choices: List<List<Int>> = [[]]
  for stock in problem.stocks {
    choices = choices.flat_map(chosen => List.filled_by(stock + 1, amount => chosen + [amount]))
  }

  choices.filter(amounts => {
    amounts.sum() == problem.total
      and problem.limits.all(limit => limit.low <= weigh(limit.weights, amounts) <= limit.high)
  })
}

fn small_problem(edit rng: random.Rng) -> Problem {
  size = 1 + rng.below(5)
  spread = some_spread(edit rng)
  stocks = List.filled_by(size, _ => rng.below(6))
  mix = stocks.map(stock => rng.below(stock + 1))
  limits = List.filled_by(rng.below(5), _ => limit_near(edit rng, mix, spread))
  Problem { total: max(mix.sum(), 1), stocks, costs: stocks.map(_ => rng.below(spread)), limits }
}

test "agrees with trying every choice" (seed: u64) {
  var rng = random.new(seed)
  for _ in 0..5 {
    problem = small_problem(edit rng)
    answers = every_answer(problem)
    match cheapest(problem) {
      :found(amounts) => {
        expect answers.has(amounts)
        expect answers.all(other => weigh(problem.costs, amounts) <= weigh(problem.costs, other))
        expect problem.may_be_solvable()
      }
      :impossible => expect answers == []
      :gave_up => panic("a small problem is searched in full")
    }
  }
}

test "nudging never makes an answer wrong, dearer or impossible" (seed: u64) {
  var rng = random.new(seed)
  problem = small_problem(edit rng)
  var budget = Budget { pivots: 1, moves: 10_000 }
  nudged = solve(problem, :cheapest, edit budget)
  if nudged is :found(amounts) { expect every_answer(problem).has(amounts) }
  match cheapest(problem, pivots: 1) {
    :found(plain) => {
      expect nudged is :found(amounts)
        and weigh(problem.costs, amounts) <= weigh(problem.costs, plain)
    }
    :impossible => expect nudged is :impossible
    :gave_up => expect nudged is not :impossible
  }
}

// With one pivot, branching stops at its root and leaves the rest to the lattice.
fn on_the_lattice(problem: Problem, goal: Goal = :cheapest) -> Outcome<List<Int>> {
  var budget = Budget { pivots: 1, lattice_pivots: 40_000 }
  solve(problem, goal, edit budget)
}

test "the lattice finds the cheapest choice too, but never rules one out" (seed: u64) {
  var rng = random.new(seed)
  for _ in 0..5 {
    problem = small_problem(edit rng)
    answers = every_answer(problem)
    match on_the_lattice(problem) {
      :found(amounts) => {
        expect answers.has(amounts)
        expect answers.all(other => weigh(problem.costs, amounts) <= weigh(problem.costs, other))
        expect on_the_lattice(problem, :any_answer) is :found(first) and answers.has(first)
      }
      :impossible => expect answers == [] and cheapest(problem, pivots: 1) is :impossible
      :gave_up => expect answers == []
    }
  }
}

test "the lattice meets several exact limits in large amounts, at no more than a planted cost" (
  seed: u64,
) {
  var rng = random.new(seed)
  stocks = List.filled_by(3 + rng.below(4), _ => 1 + rng.below([1_000, 1_000_000][rng.below(2)]))
  planted = stocks.map(stock => 1 + rng.below(stock))
  limits = List.filled_by(1 + rng.below(3), _ => pinned(stocks.map(_ => rng.below(1_000)), planted))
  costs = stocks.map(_ => rng.below(1_000))
  outcome = on_the_lattice(Problem { total: planted.sum(), stocks, costs, limits })
  expect outcome is :found(amounts) and weigh(costs, amounts) <= weigh(costs, planted)
}

test "two limits with the same weights don't make the lattice's simplex cycle" {
  years = [0, 0, 100, 100, 63]
  limits = [
    Limit { weights: [0, 83, 61, 37, 39], low: 57_057, high: 121_429 },
    Limit { weights: [0, 83, 61, 37, 44], low: 0, high: 64_372 },
    Limit { weights: years, low: 92_169, high: 146_300 },
    Limit { weights: years, low: 0, high: 92_169 },
  ]
  stocks = [1_463, 1_463, 1_000, 1_463, 1_462]
  problem = Problem { total: 1_463, stocks, costs: [0, 0, 0, 0, 1], limits }
  expect on_the_lattice(problem) is :found(amounts) and amounts[4] == 63
}

test "a limit that the weights' common factor rules out needs no search" {
  odd = Limit { weights: [20, 40, 60], low: 31_000_010, high: 31_000_010 }
  stocks = List.filled(3, 1_000_000)
  problem = Problem { total: 1_000_000, stocks, costs: [3, 2, 1], limits: [odd] }
  expect problem.may_be_solvable()
  expect cheapest(problem, pivots: 0) is :impossible
}

test "running out of budget isn't reported as impossible" {
  problem = Problem { total: 14, stocks: [9, 9], costs: [2, 1], limits: [] }
  expect cheapest(problem, pivots: 0) is :gave_up
  expect cheapest(problem) == :found([5, 9])
}

test "a source that's an answer by itself is found whatever the budget" {
  exact = Limit { weights: [1, 4, 4, 4, 9], low: 20, high: 20 }
  problem = Problem { total: 5, stocks: [9, 9, 5, 4, 9], costs: [1, 8, 7, 6, 1], limits: [exact] }
  expect cheapest(problem, pivots: 0) == :found([0, 0, 5, 0, 0])
}

test "large numbers never make a planted answer impossible" (seed: u64) {
  var rng = random.new(seed)
  for _ in 0..20 {
    stocks = List.filled_by(2 + rng.below(8), _ => 1 + rng.below(3_000_000))
    (problem, _) = with_large_numbers(edit rng, stocks)
    expect problem.may_be_solvable()
    expect cheapest(problem, pivots: 300) is not :impossible
  }
}

test "a vertex that floats miss by a rounding error is still found" {
  planted = [1_693_813, 2_740_204, 2_981_048, 0]
  rows: List<List<Int>> = [
    [9_999, 9_999, 5_991, 2_162],
    [284, 198, 180, 999],
    [7_724, 30_000, 1, 29_999],
    [494_523, 0, 1, 1],
  ]
  limits = rows.map(weights => pinned(weights, planted))
  stocks = planted[..3] + [970_017]
  problem = Problem { total: planted.sum(), stocks, costs: rows[3], limits }
  expect problem.may_be_solvable()
  expect cheapest(problem) is :found(amounts) and amounts == planted
}
