import random

fn cheapest(problem: Problem, pivots: Int = 100_000) -> Outcome<List<Int>> {
  var budget = Budget { pivots }
  problem.solve(:cheapest, edit budget)
}

fn weigh(weights: [Int], amounts: [Int]) -> Int {
  List.filled_by(amounts.size, i => weights[i] * amounts[i]).sum()
}

// The model: every way to choose the amounts.
fn every_answer(problem: Problem) -> List<List<Int>> {
  var choices: List<List<Int>> = [[]]
  for stock in problem.stocks {
    choices = choices.flat_map(chosen => List.filled_by(stock + 1, amount => chosen + [amount]))
  }

  choices.filter(amounts => {
    amounts.sum() == problem.total
      and problem.limits.all(limit => limit.low <= weigh(limit.weights, amounts) <= limit.high)
  })
}

// Each limit is near a mix of the sources, so that many are only just met or missed.
fn small_problem(edit rng: random.Rng) -> Problem {
  size = 1 + rng.below(5)
  spread = [2, 10, 1_000, 1_000_001][rng.below(4)]
  stocks = List.filled_by(size, _ => rng.below(6))
  mix = stocks.map(stock => rng.below(stock + 1))
  limits = List.filled_by(rng.below(5), _ => {
    weights = List.filled_by(size, _ => rng.below(spread))
    low = weigh(weights, mix) + 1 - rng.below(spread)
    Limit { weights, low, high: low + rng.below(2 * spread) }
  })

  Problem { total: max(mix.sum(), 1), stocks, costs: stocks.map(_ => rng.below(spread)), limits }
}

test "agrees with trying every choice" (seed: u64) {
  var rng = random.new(seed)
  for _ in 0..5 {
    problem = small_problem(edit rng)
    answers = every_answer(problem)
    match cheapest(problem) {
      :found(amounts) => {
        expect answers.has(amounts)
        expect answers.all(other => weigh(problem.costs, amounts) <= weigh(problem.costs, other))
        expect problem.may_be_solvable()
      }
      :impossible => expect answers == []
      :gave_up => panic("a small problem is searched in full")
    }
  }
}

test "a limit that the weights' common factor rules out needs no search" {
  odd = Limit { weights: [20, 40, 60], low: 31_000_010, high: 31_000_010 }
  stocks = List.filled(3, 1_000_000)
  problem = Problem { total: 1_000_000, stocks, costs: [3, 2, 1], limits: [odd] }
  expect problem.may_be_solvable()
  expect cheapest(problem, pivots: 0) is :impossible
}

test "running out of budget isn't reported as impossible" {
  problem = Problem { total: 5, stocks: [9, 9], costs: [2, 1], limits: [] }
  expect cheapest(problem, pivots: 0) is :gave_up
  expect cheapest(problem) == :found([0, 5])
}
