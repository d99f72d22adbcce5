// Drawn problems, for the tests of the search and of selecting.
import random

// The tests' own sum, which they don't share with the code's `dot`.
pub fn weigh(weights: [Int], amounts: [Int]) -> Int {
  List.filled_by(amounts.size, i => weights[i] * amounts[i]).sum()
}

// The limit that allows only the sum that these amounts have.
pub fn pinned(take weights: List<Int>, amounts: [Int]) -> Limit {
  sum = weigh(weights, amounts)
  Limit { weights, low: sum, high: sum }
}

// How far a small problem's weights and costs range.
pub fn some_spread(edit rng: random.Rng) -> Size { [2, 10, 1_000, 1_000_001][rng.below(4)] }

// A limit that's near the mix, so that many are only just met or missed.
pub fn limit_near(edit rng: random.Rng, mix: [Int], spread: Size) -> Limit {
  weights = mix.map(_ => rng.below(spread))
  low = weigh(weights, mix) + 1 - rng.below(spread)
  Limit { weights, low, high: low + rng.below(2 * spread) }
}

// Returns a problem with weights as large as an oil's levels, and an answer that's planted in it.
// That empties the first three sources and pins each limit, so it's often the only one.
pub fn with_large_numbers(edit rng: random.Rng, stocks: List<Int>) -> (Problem, List<Int>) {
  planted = List.filled_by(stocks.size, i => if i < 3 { stocks[i] } else { 0 })
  limits = [10_000, 1_000, 30_000, 1_000_000].map(most => {
    pinned(stocks.map(_ => [0, 1, most - 1, most, rng.below(most)][rng.below(5)]), planted)
  })

  (Problem { total: planted.sum(), stocks, costs: limits[3].weights, limits }, planted)
}
