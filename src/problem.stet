// The problem that every part of the search works on, and its arithmetic. A source is a tank, and
// an amount is its liters. Floats guide a search, but an answer is only taken after an exact test.
import ./simplex { Interval, Program, Vertex }

// A float's bound on a cost may be this far above the true one.
const cost_error = 0.01

// The sum of each amount times its weight has to be from `low` to `high`.
pub data Limit { weights: List<Int>, low: Int, high: Int }

// Choose an amount of each source, from 0 to its stock, so that they add up to `total`.
pub data Problem { total: Int, stocks: List<Int>, costs: List<Int>, limits: List<Limit> }
  where costs.size == stocks.size and limits.all(limit => limit.weights.size == stocks.size)

pub fn Problem.sources(self) -> List<Size> { List.filled_by(@stocks.size, source => source) }

// Amounts that a problem allows, and what they cost.
pub data Solution { amounts: List<Int>, cost: Int }

pub type Goal = any_answer | cheapest

// Whether an answer at this cost would be of no use, given the best so far.
pub fn Goal.rules_out(self, cost: Int, best: Solution?) -> Bool {
  best is some(solution) and (self is :any_answer or solution.cost <= cost)
}

// With `gave_up`, the budget ran out first, and there may be an answer.
pub type Outcome<T> = found(T) | impossible | gave_up

pub spec fn are_in_stock(amounts: [Int], stocks: [Int]) -> Bool {
  amounts.size == stocks.size and every i in 0..amounts.size { amounts[i] <= max(stocks[i], 0) }
}

pub fn Problem.allows(self, amounts: [Int]) -> Bool {
  claim if result { are_in_stock(amounts, @stocks) }

  amounts.size == @stocks.size
    and amounts.sum() == @total
    and (every i in 0..amounts.size { 0 <= amounts[i] <= @stocks[i] })
    and @limits.all(limit => limit.low <= dot(limit.weights, amounts) <= limit.high)
}

// ## Smaller problems

// Returns a problem with the same answers and smaller numbers, or none if it plainly has no answer.
// Dividing a limit by its weights' common factor rounds its ends inward, which the search might
// take forever to learn. For example, harvests only differ by whole years.
pub fn Problem.reduced(self) -> Problem? {
  claim if result is some(problem) { problem.stocks == @stocks }

  if @stocks.sum() < @total { return none }
  var limits = List<Limit>()
  for limit in @limits {
    Factored { base, factor, counts } = factored(limit.weights)
    most = (counts.max() else 0) * @total
    low = max((limit.low - base * @total).ceil_div(factor), 0)
    high = min((limit.high - base * @total).floor_div(factor), most)
    if low > high { return none }
    if low > 0 or high < most { limits.push(Limit { weights: counts, low, high }) }
  }

  Problem { ..self, costs: factored(@costs).counts, limits }
}

// The problem of what the `free` sources have to add to these amounts.
pub fn Problem.beyond(self, given: [Int], free: [Size]) -> Problem {
  Problem {
    total: @total - given.sum(),
    stocks: free.map(source => @stocks[source] - given[source]),
    costs: free.map(source => @costs[source]),
    limits: @limits.map(limit => {
      sum = dot(limit.weights, given)
      weights = free.map(source => limit.weights[source])
      Limit { weights, low: limit.low - sum, high: limit.high - sum }
    }),
  }
}

// Each number is `base + factor * count`.
data Factored { base: Int, factor: Int, counts: List<Int> }

fn factored(numbers: [Int]) -> Factored {
  base = numbers.min() else 0
  var common = 0
  for number in numbers { common = common.gcd(number - base) }
  factor = max(common, 1)
  Factored { base, factor, counts: numbers.map(number => (number - base) / factor) }
}

// ## With fractional amounts

pub fn Problem.without_rounding(self) -> Program {
  volume = Limit { weights: List.filled(@stocks.size, 1), low: @total, high: @total }
  Program { costs: @costs.map(cost => F64(cost)), rows: ([volume] + @limits).map(scaled_row) }
}

pub fn scaled_row(limit: Limit) -> simplex.Row {
  scale = F64(max(limit.weights.max() else 1, 1))
  simplex.Row {
    weights: limit.weights.map(weight => F64(weight) / scale),
    allowed: Interval { low: F64(limit.low) / scale, high: F64(limit.high) / scale },
  }
}

// Returns false if not even fractional amounts would do. Then no whole ones would either.
pub fn Problem.may_be_solvable(self) -> Bool {
  if @stocks.sum() < @total { return false }
  program = @without_rounding()
  bounds = @stocks.map(stock => interval(0, stock))
  var pivots = 0
  program.solve(bounds, program.first_basis(), edit pivots) is not :infeasible
}

// No whole amounts inside the vertex's bounds cost less than this.
pub fn least_cost_at(vertex: Vertex) -> Int { whole((vertex.cost - cost_error).ceil()) }

// Rounds down, and then gives what's left to the amounts that lost the most.
pub fn round_to_total(values: [F64], total: Int) -> List<Int> {
  var amounts = values.map(value => whole(value.floor()))
  var rounded = List<Size>()
  for source, value in values {
    if value != value.floor() { rounded.push(source) }
  }

  rounded.sort_by(source => values[source].floor() - values[source])
  for source in rounded.first_items(max(total - amounts.sum(), 0)) { amounts[source] += 1 }
  amounts
}

pub fn interval(low: Int, high: Int) -> Interval { Interval { low: F64(low), high: F64(high) } }

pub fn whole(value: F64) -> Int { value.to_int() else panic("a vertex is inside its bounds") }

pub fn dot(weights: [Int], amounts: [Int]) -> Int {
  var total = 0
  for i, weight in weights { total += weight * amounts[i] }
  total
}
