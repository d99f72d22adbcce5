// Looks for the cheapest answer by branch and bound, narrowing one source's amount at a time.
//
// Unlike the lattice and nudging, it can show that there's no answer, or no cheaper one.
import ./problem {
  are_in_stock, dot, Goal, interval, least_cost_at, Problem, round_to_total, Solution,
}
import ./simplex { Basis, Interval, Vertex }
import ./work { Budget }

// How far it got. If it's complete, `best` meets the goal, or else there's no answer at all. `root`
// is the cheapest in fractional amounts.
pub data Progress { best: Solution?, is_complete: Bool, root: Vertex? }

pub fn explore(problem: Problem, goal: Goal, edit budget: Budget) -> Progress {
  claim if result.best is some(solution) { are_in_stock(solution.amounts, problem.stocks) }

  program = problem.without_rounding()
  twins = twins_in(problem)
  var best = cheapest_single_source(problem), is_complete = true, open = Heap<Node>()
  var root: Vertex? = none
  open.push(Node { least_cost: 0, narrowed: Map(), basis: program.first_basis() }, goes_before)
  while open.pop(goes_before) is some(node) {
    if goal.rules_out(node.least_cost, best) { break }
    if budget.pivots <= 0 {
      is_complete = false
      break
    }

    bounds = bounds_at(problem, node, twins)
    var pivots = 0
    outcome = program.solve(bounds, node.basis, edit pivots)
    budget.pivots -= pivots
    if outcome is :stalled { is_complete = false }
    :optimal(vertex) = outcome else continue

    amounts = round_to_total(vertex.values, problem.total)
    if root is none { root = vertex }
    if problem.allows(amounts) {
      cost = dot(problem.costs, amounts)
      if not goal.rules_out(cost, best) { best = Solution { amounts, cost } }
    }

    for child in take branches(node, bounds, vertex) { open.push(child, goes_before) }
  }

  Progress { best, is_complete, root }
}

// An order that copies one source's levels exactly is easy to meet, but the search could spend its
// budget among cheaper mixes that just miss.
fn cheapest_single_source(problem: Problem) -> Solution? {
  claim if result is some(solution) { are_in_stock(solution.amounts, problem.stocks) }

  var best: Solution? = none
  for source, stock in problem.stocks {
    cost = problem.costs[source] * problem.total
    if stock < problem.total or (best is some(solution) and solution.cost <= cost) { continue }
    if problem.limits.all(
      limit => limit.low <= limit.weights[source] * problem.total <= limit.high
    ) {
      amounts =
        List.filled_by(problem.stocks.size, i => if i == source { problem.total } else { 0 })
      best = Solution { amounts, cost }
    }
  }

  best
}

// ## Nodes

// The part of the problem in which some amounts have narrower bounds.
data Node { least_cost: Int, depth: Int = 0, narrowed: Map<Size, Interval>, basis: Basis }

// Going deeper among ties reaches an answer, where going wider could list equal costs forever.
fn goes_before(a: Node, b: Node) -> Bool { (a.least_cost, -a.depth) < (b.least_cost, -b.depth) }

// The groups of sources that no limit can tell apart, each in order of cost.
fn twins_in(problem: Problem) -> List<List<Size>> {
  problem.sources()
    .sorted_by(source => problem.costs[source])
    .group_by(source => problem.limits.map(limit => limit.weights[source]))
    .filter_map((_, group) => if group.size > 1 { group } else { none })
}

// Twins are used up in order, which loses no cheaper answer. Otherwise, narrowing one would only
// move its fraction to the next, and the search would try every way to share an amount among them.
fn bounds_at(problem: Problem, node: Node, twins: [List<Size>]) -> List<Interval> {
  var bounds = problem.stocks.map(stock => interval(0, stock))
  for source, narrowed in node.narrowed { bounds[source] = narrowed }
  for group in twins {
    if group.find_last_where(source => bounds[source].low > 0.0) is some(begun) {
      for source in group[..begun] {
        bounds[source] = interval(problem.stocks[source], problem.stocks[source])
      }
    }

    if group.find_where(source => bounds[source].high < F64(problem.stocks[source]))
        is some(unfinished) {
      for source in group[unfinished + 1..] { bounds[source] = interval(0, 0) }
    }
  }

  bounds
}

// Splits a node at the amount that's furthest from whole. That's done even if they all look whole,
// since the exact test may have disagreed. If it didn't, the children cost too much to be visited.
fn branches(node: Node, bounds: [Interval], vertex: Vertex) -> List<Node> {
  var chosen: Size? = none, furthest = -1.0
  for source, value in vertex.values {
    distance = (value - value.round()).abs()
    if bounds[source].low < bounds[source].high and distance > furthest {
      chosen = source
      furthest = distance
    }
  }

  source = chosen else return []
  Interval { low, high } = bounds[source]
  split = vertex.values[source].floor().clamp(low, high - 1.0)
  least_cost = max(node.least_cost, least_cost_at(vertex))
  [Interval { low, high: split }, Interval { low: split + 1.0, high }].map(half => {
    var narrowed = copy node.narrowed
    narrowed[source] = half
    Node { least_cost, depth: node.depth + 1, narrowed, basis: vertex.basis }
  })
}
