// Looks for answers near some rounded amounts, by moving one unit at a time between two sources.
//
// Among similar sources, branching has more cheap near misses than it can visit, and may
// never reach an answer that's only a few units away. Nudging can find one, but can't rule one out.
import ./problem { are_in_stock, dot, Goal, Limit, Problem }
import ./work { Budget }

// Returns the cheapest answer that it finds, which costs less than `cost_to_beat`.
pub fn find(
  problem: Problem,
  goal: Goal,
  start: [Int],
  cost_to_beat: Int?,
  edit budget: Budget,
) -> List<Int>? {
  claim if result is some(amounts) { are_in_stock(amounts, problem.stocks) }

  // The cost is one more limit, which is lowered after each answer.
  most = if cost_to_beat is some(cost) { cost - 1 } else { dot(problem.costs, problem.stocks) }
  limits = [Limit { weights: problem.costs, low: 0, high: most }] + problem.limits
  var walk = Walk { amounts: copy start, gauges: limits.map(limit => Gauge.new(limit, start)) }
  var best: List<Int>? = none
  while budget.moves > 0 {
    if walk.gauges.all(gauge => gauge.miss() == 0) and problem.allows(walk.amounts) {
      best = walk.amounts
      if goal is :any_answer { break }
      walk.gauges[0].limit.high = walk.gauges[0].sum - 1
    }

    if not walk.nudge(problem.stocks, edit budget) { break }
  }

  best
}

data Move { from: Size, to: Size }

// A limit, where the amounts stand against it, and how much a miss of 1 counts for.
type Gauge { limit: Limit, sum: Int, unit: F64, emphasis: F64 }

fn Gauge.new(limit: Limit, amounts: [Int]) -> Gauge {
  unit = 1.0 / F64(max(limit.weights.max() else 1, 1))
  Gauge { limit, sum: dot(limit.weights, amounts), unit, emphasis: unit }
}

fn Gauge.sum_after(self, move: Move) -> Int {
  @sum + @limit.weights[move.to] - @limit.weights[move.from]
}

fn Gauge.miss_at(self, sum: Int) -> Int { max(max(@limit.low - sum, sum - @limit.high), 0) }

fn Gauge.miss(self) -> Int { @miss_at(@sum) }

// It remembers sums and not amounts, since many amounts of similar sources have the same sums.
type Walk { amounts: List<Int>, gauges: List<Gauge>, visited: Set<List<Int>> = Set() }

// Makes the best move, even if that misses by more. Returns false if there's none to make.
fn Walk.nudge(edit self, stocks: [Int], edit budget: Budget) -> Bool {
  _ = @visited.add(@gauges.map(gauge => gauge.sum))
  move = @best_move(stocks, edit budget) else return false

  // When nothing helps, the limits that are missed count for more, until it pays to break others.
  if @penalty_after(move) >= @gauges.sum(gauge => gauge.emphasis * F64(gauge.miss())) {
    for edit gauge in @gauges {
      if gauge.miss() > 0 { gauge.emphasis += gauge.unit }
    }
  }

  @amounts[move.from] -= 1
  @amounts[move.to] += 1
  for edit gauge in @gauges { gauge.sum = gauge.sum_after(move) }
  true
}

// Of the moves that affect a missed limit and lead somewhere new, the one that misses least.
fn Walk.best_move(self, stocks: [Int], edit budget: Budget) -> Move? {
  sources: List<Size> = List.filled_by(stocks.size, source => source)
  used = sources.filter(source => @amounts[source] > 0)
  spare = sources.filter(source => @amounts[source] < stocks[source])
  budget.charge_for_a_nudge(used.size * spare.size)

  var best: Move? = none, least = F64.infinity()
  for from in used {
    for to in spare {
      move = Move { from, to }
      penalty = @penalty_after(move)
      if penalty < least
          and @gauges.any(gauge => gauge.miss() > 0 and gauge.sum_after(move) != gauge.sum)
          and not @visited.has(@gauges.map(gauge => gauge.sum_after(move))) {
        best = move
        least = penalty
      }
    }
  }

  best
}

fn Walk.penalty_after(self, move: Move) -> F64 {
  @gauges.sum(gauge => gauge.emphasis * F64(gauge.miss_at(gauge.sum_after(move))))
}
