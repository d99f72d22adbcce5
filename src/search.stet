// Finds cheap whole amounts by branch and bound, and then on a lattice and by nudging if that can't
// finish. Floats guide the search, but an answer is only taken after an exact test.
import ./lattice
import ./nudging
import ./simplex { Basis, Interval, Program, Vertex }
import ./work { Budget }

// A float's bound on a cost may be this far above the true one.
const cost_error = 0.01

// The sum of each amount times its weight has to be from `low` to `high`.
pub data Limit { weights: List<Int>, low: Int, high: Int }

// Choose an amount of each source, from 0 to its stock, so that they add up to `total`.
pub data Problem { total: Int, stocks: List<Int>, costs: List<Int>, limits: List<Limit> }
  where costs.size == stocks.size and limits.all(limit => limit.weights.size == stocks.size)

pub fn Problem.sources(self) -> List<Size> { List.filled_by(@stocks.size, source => source) }

pub type Goal = any_answer | cheapest

// With `gave_up`, the budget ran out first, and there may be an answer.
pub type Outcome<T> = found(T) | impossible | gave_up

// If the budget runs out, this returns the cheapest answer so far.
pub fn Problem.solve(self, goal: Goal, edit budget: Budget) -> Outcome<List<Int>> {
  claim if result is :found(amounts) { are_in_stock(amounts, @stocks) }

  problem = @reduced() else return :impossible
  program = problem.without_rounding()
  twins = problem.twins()
  var best = problem.cheapest_single_source(), is_complete = true, open = Heap<Node>()
  var root: Vertex? = none
  open.push(Node { least_cost: 0, narrowed: Map(), basis: program.first_basis() }, goes_before)
  while open.pop(goes_before) is some(node) {
    if best is some(answer) and (goal is :any_answer or answer.cost <= node.least_cost) { break }
    if budget.pivots <= 0 {
      is_complete = false
      break
    }

    bounds = problem.bounds_at(node, twins)
    var pivots = 0
    outcome = program.solve(bounds, node.basis, edit pivots)
    budget.pivots -= pivots
    if outcome is :stalled { is_complete = false }
    :optimal(vertex) = outcome else continue

    amounts = round_to_total(vertex.values, problem.total)
    if root is none { root = vertex }
    if problem.allows(amounts) {
      cost = dot(problem.costs, amounts)
      if best is not some(answer) or cost < answer.cost { best = Answer { amounts, cost } }
    }

    for child in take branches(node, bounds, vertex) { open.push(child, goes_before) }
  }

  if not is_complete and root is some(vertex) {
    if lattice.find(problem, goal, vertex, best?.cost, edit budget) is some(amounts) {
      if goal is :any_answer { return :found(amounts) }
      best = Answer { amounts, cost: dot(problem.costs, amounts) }
    }

    start = round_to_total(vertex.values, problem.total)
    if nudging.find(problem, goal, start, best?.cost, edit budget) is some(amounts) {
      return :found(amounts)
    }
  }

  if best is some(answer) { return :found(answer.amounts) }
  if is_complete { :impossible } else { :gave_up }
}

pub spec fn are_in_stock(amounts: [Int], stocks: [Int]) -> Bool {
  amounts.size == stocks.size and every i in 0..amounts.size { amounts[i] <= max(stocks[i], 0) }
}

// Returns false if not even fractional amounts would do. Then no whole ones would either.
pub fn Problem.may_be_solvable(self) -> Bool {
  if @stocks.sum() < @total { return false }
  program = @without_rounding()
  bounds = @stocks.map(stock => interval(0, stock))
  var pivots = 0
  program.solve(bounds, program.first_basis(), edit pivots) is not :infeasible
}

pub data Answer { amounts: List<Int>, cost: Int }

pub fn Problem.allows(self, amounts: [Int]) -> Bool {
  claim if result { are_in_stock(amounts, @stocks) }

  amounts.size == @stocks.size
    and amounts.sum() == @total
    and (every i in 0..amounts.size { 0 <= amounts[i] <= @stocks[i] })
    and @limits.all(limit => limit.low <= dot(limit.weights, amounts) <= limit.high)
}

// An order that copies one source's levels exactly is easy to meet, but the search could spend its
// budget among cheaper mixes that just miss.
fn Problem.cheapest_single_source(self) -> Answer? {
  claim if result is some(answer) { are_in_stock(answer.amounts, @stocks) }

  var best: Answer? = none
  for source, stock in @stocks {
    cost = @costs[source] * @total
    if stock < @total or (best is some(answer) and answer.cost <= cost) { continue }
    if @limits.all(limit => limit.low <= limit.weights[source] * @total <= limit.high) {
      amounts = List.filled_by(@stocks.size, i => if i == source { @total } else { 0 })
      best = Answer { amounts, cost }
    }
  }

  best
}

// ## Preparing the problem

// Returns a problem with the same answers and smaller numbers, or none if it plainly has no answer.
// Dividing a limit by its weights' common factor rounds its ends inward, which the search might
// take forever to learn. For example, harvests only differ by whole years.
pub fn Problem.reduced(self) -> Problem? {
  claim if result is some(problem) { problem.stocks == @stocks }

  if @stocks.sum() < @total { return none }
  var limits = List<Limit>()
  for limit in @limits {
    Factored { base, factor, counts } = factored(limit.weights)
    most = (counts.max() else 0) * @total
    low = max((limit.low - base * @total).ceil_div(factor), 0)
    high = min((limit.high - base * @total).floor_div(factor), most)
    if low > high { return none }
    if low > 0 or high < most { limits.push(Limit { weights: counts, low, high }) }
  }

  Problem { ..self, costs: factored(@costs).counts, limits }
}

// The problem of what the `free` sources have to add to these amounts.
pub fn Problem.beyond(self, given: [Int], free: [Size]) -> Problem {
  Problem {
    total: @total - given.sum(),
    stocks: free.map(source => @stocks[source] - given[source]),
    costs: free.map(source => @costs[source]),
    limits: @limits.map(limit => {
      sum = dot(limit.weights, given)
      weights = free.map(source => limit.weights[source])
      Limit { weights, low: limit.low - sum, high: limit.high - sum }
    }),
  }
}

// Each number is `base + factor * count`.
data Factored { base: Int, factor: Int, counts: List<Int> }

fn factored(numbers: [Int]) -> Factored {
  base = numbers.min() else 0
  var common = 0
  for number in numbers { common = common.gcd(number - base) }
  factor = max(common, 1)
  Factored { base, factor, counts: numbers.map(number => (number - base) / factor) }
}

pub fn Problem.without_rounding(self) -> Program {
  volume = Limit { weights: List.filled(@stocks.size, 1), low: @total, high: @total }
  Program { costs: @costs.map(cost => F64(cost)), rows: ([volume] + @limits).map(scaled_row) }
}

pub fn scaled_row(limit: Limit) -> simplex.Row {
  scale = F64(max(limit.weights.max() else 1, 1))
  simplex.Row {
    weights: limit.weights.map(weight => F64(weight) / scale),
    allowed: Interval { low: F64(limit.low) / scale, high: F64(limit.high) / scale },
  }
}

// ## The tree

// The part of the problem in which some amounts have narrower bounds.
data Node { least_cost: Int, depth: Int = 0, narrowed: Map<Size, Interval>, basis: Basis }

// Going deeper among ties reaches an answer, where going wider could list equal costs forever.
fn goes_before(a: Node, b: Node) -> Bool { (a.least_cost, -a.depth) < (b.least_cost, -b.depth) }

// The groups of sources that no limit can tell apart, each in order of cost.
fn Problem.twins(self) -> List<List<Size>> {
  @sources()
    .sorted_by(source => @costs[source])
    .group_by(source => @limits.map(limit => limit.weights[source]))
    .filter_map((_, group) => if group.size > 1 { group } else { none })
}

// Twins are used up in order, which loses no cheaper answer. Otherwise, narrowing one would only
// move its fraction to the next, and the search would try every way to share an amount among them.
fn Problem.bounds_at(self, node: Node, twins: [List<Size>]) -> List<Interval> {
  var bounds = @stocks.map(stock => interval(0, stock))
  for source, narrowed in node.narrowed { bounds[source] = narrowed }
  for group in twins {
    if group.find_last_where(source => bounds[source].low > 0.0) is some(begun) {
      for source in group[..begun] { bounds[source] = interval(@stocks[source], @stocks[source]) }
    }

    if group.find_where(source => bounds[source].high < F64(@stocks[source])) is some(unfinished) {
      for source in group[unfinished + 1..] { bounds[source] = interval(0, 0) }
    }
  }

  bounds
}

// Splits a node at the amount that's furthest from whole. That's done even if they all look whole,
// since the exact test may have disagreed. If it didn't, the children cost too much to be visited.
fn branches(node: Node, bounds: [Interval], vertex: Vertex) -> List<Node> {
  var chosen: Size? = none, furthest = -1.0
  for source, value in vertex.values {
    distance = (value - value.round()).abs()
    if bounds[source].low < bounds[source].high and distance > furthest {
      chosen = source
      furthest = distance
    }
  }

  source = chosen else return []
  Interval { low, high } = bounds[source]
  split = vertex.values[source].floor().clamp(low, high - 1.0)
  least_cost = max(node.least_cost, least_cost_at(vertex))
  [Interval { low, high: split }, Interval { low: split + 1.0, high }].map(half => {
    var narrowed = copy node.narrowed
    narrowed[source] = half
    Node { least_cost, depth: node.depth + 1, narrowed, basis: vertex.basis }
  })
}

// No whole amounts inside the vertex's bounds cost less than this.
pub fn least_cost_at(vertex: Vertex) -> Int { whole((vertex.cost - cost_error).ceil()) }

// Rounds down, and then gives what's left to the amounts that lost the most.
pub fn round_to_total(values: [F64], total: Int) -> List<Int> {
  var amounts = values.map(value => whole(value.floor()))
  var rounded = List<Size>()
  for source, value in values {
    if value != value.floor() { rounded.push(source) }
  }

  rounded.sort_by(source => values[source].floor() - values[source])
  for source in rounded.first_items(max(total - amounts.sum(), 0)) { amounts[source] += 1 }
  amounts
}

pub fn interval(low: Int, high: Int) -> Interval { Interval { low: F64(low), high: F64(high) } }

pub fn whole(value: F64) -> Int { value.to_int() else panic("a vertex is inside its bounds") }

pub fn dot(weights: [Int], amounts: [Int]) -> Int {
  var total = 0
  for i, weight in weights { total += weight * amounts[i] }
  total
}
