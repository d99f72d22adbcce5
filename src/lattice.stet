// Looks for answers by Lenstra's method, which suits a few sources with exact or narrow limits.
//
// Whole amounts that meet such limits lie far apart, on a slanted grid. Branching narrows one
// amount at a time, and can spend all of its work between the grid's points. This finds the grid's
// own short steps, such as 8 more of one source for 5 and 3 less of two others, and then chooses
// how many of each to take. Like nudging, it can find an answer, but can't rule one out.
import ./problem {
  are_in_stock, dot, Goal, interval, least_cost_at, Limit, Problem, round_to_total, whole,
}
import ./simplex { Interval, Program, Row, Vertex }
import ./work { Budget }

const most_sources = 10  // The work grows quickly with more, so the others keep their amounts.
const reach = 1_000      // An answer is looked for within this many of each step from the middle.
const margin = 0.125     // Sums are whole, so this allows for rounding errors and nothing else.
const tie_break = 1e-12  // a cost that's too small to matter, except between equals
const swap_ratio = 0.9   // Two steps trade places if that cuts the first's squared axis to this.

// Returns the cheapest answer that it finds, which costs less than `cost_to_beat`. `vertex` is the
// cheapest in fractional amounts.
pub fn find(
  problem: Problem,
  goal: Goal,
  vertex: Vertex,
  cost_to_beat: Int?,
  edit budget: Budget,
) -> List<Int>? {
  claim if result is some(amounts) { are_in_stock(amounts, problem.stocks) }

  free = freest_sources(problem, vertex)
  var kept = round_to_total(vertex.values, problem.total)
  for source in free { kept[source] = 0 }

  // The cost is one more limit, which closes in on the cheapest answer from both sides.
  var rest = problem.beyond(kept, free)
  rest.limits.insert(0, Limit { weights: copy rest.costs, low: 0, high: 0 })
  floor = least_cost_at(vertex) - 1
  var too_low = floor, too_high = cost_to_beat else (dot(problem.costs, problem.stocks) + 1)
  var most = too_high - 1, grid = Grid.new(rest), best: List<Int>? = none
  while too_low < most < too_high and budget.lattice_pivots > 0 {
    rest.limits[0].high = most - dot(problem.costs, kept)
    share = budget.pivots_for_a_try()
    grid.pivots_left = share
    found = grid.any_answer(rest)
    budget.lattice_pivots -= share - grid.pivots_left
    if found is some(extras) {
      var amounts = copy kept
      for i, source in free { amounts[source] = extras[i] }
      if not problem.allows(amounts) { break }
      too_high = dot(problem.costs, amounts)
      best = amounts
      if goal is :any_answer { break }
    } else {
      too_low = most
    }

    // The cheapest is usually close to the floor, so this bisects by ratio.
    gap = (F64(too_low + 1 - floor) * F64(too_high - 1 - floor)).sqrt().floor()
    most = floor + (gap.to_int() else break)
  }

  best
}

// The sources whose amounts cost least to change. One that no limit can tell from an earlier one
// adds no new step, so it comes last.
fn freest_sources(problem: Problem, vertex: Vertex) -> List<Size> {
  ranked = problem.sources()
    .sorted_by(source => (not vertex.basis.has(source), vertex.reduced_costs[source].abs()))
  var seen = Set<List<Int>>(), unlike = List<Size>(), twins = List<Size>()
  for source in ranked {
    if seen.add(problem.limits.map(limit => limit.weights[source])) {
      unlike.push(source)
    } else {
      twins.push(source)
    }
  }

  copy (unlike + twins).first_items(most_sources)
}

// ## The grid

// Each source's amount, and then each limit's sum. These are whole numbers, but a float can't
// overflow, and an answer is tested exactly.
type Sums = List<F64>

// Any whole amounts with the right total are the origin, plus a whole number of each step.
type Grid { origin: Sums, steps: List<Sums>, pivots_left: Int = 0 }

fn Grid.new(problem: Problem) -> Grid {
  units = problem.sources().map(source => measures(problem).map(weights => weights[source]))
  Grid {
    origin: units[0].map(sum => sum * F64(problem.total)),
    steps: units[1..].map(other => plus(other, -1.0, units[0])),
  }
}

// The weights that give each of the `Sums`.
fn measures(problem: Problem) -> List<List<F64>> {
  problem.sources().map(source => one_at(source, problem.stocks.size))
    + problem.limits.map(limit => limit.weights.map(weight => F64(weight)))
}

// A step counts as short if it changes each sum by little, next to the room that the sum has.
fn Grid.any_answer(edit self, problem: Problem) -> List<Int>? {
  program = problem.without_rounding()
  bounds = problem.stocks.map(stock => interval(0, stock))
  all_weights = measures(problem)
  var scales = List<F64>(), inside = List.filled(bounds.size, 0.0)
  for weights in all_weights {
    (low, high) = try @extremes(program, weights, bounds)
    scales.push(1.0 / (simplex.dot(weights, plus(high.values, -1.0, low.values)) + 2.0 * margin))
    inside = plus(inside, 0.5 / F64(all_weights.size), plus(high.values, 1.0, low.values))
  }

  axes = try @shorten_steps(scales)
  middle = all_weights.map(weights => simplex.dot(weights, inside))
  @origin = @moved_toward(@origin, middle, axes, scales)

  allowed = bounds + problem.limits.map(limit => interval(limit.low, limit.high))
  in_steps = Program { costs: [], rows: List.filled_by(allowed.size, i => @row(i, allowed[i])) }
  counts = List.filled(@steps.size, interval(-reach, reach))
  @choose_counts(problem, in_steps, counts, counts.size)
}

// Keeps one of the sums in `allowed`, when the variables are how many of each step to take.
fn Grid.row(self, sum: Size, allowed: Interval) -> Row {
  scale = max(@steps.map(step => step[sum].abs()).max() else 1.0, 1.0)
  Row {
    weights: @steps.map(step => step[sum] / scale),
    allowed: Interval {
      low: (allowed.low - margin - @origin[sum]) / scale,
      high: (allowed.high + margin - @origin[sum]) / scale,
    },
  }
}

// The first `open` counts are still to be chosen. The last of those is of the longest step, and so
// has the fewest choices. They're tried from the middle outward.
// allow(deep-input): there's a level for each step, and so fewer than `most_sources`.
fn Grid.choose_counts(
  edit self,
  problem: Problem,
  program: Program,
  take counts: List<Interval>,
  open: Size,
) -> List<Int>? {
  decreases open

  if open == 0 { return @answer_at(problem, counts) }
  last = open - 1
  (low, high) = try @extremes(program, one_at(last, counts.size), counts)
  (least, most) = (whole(low.values[last].ceil()), whole(high.values[last].floor()))
  for turn in 0..most - least + 1 {
    if @pivots_left <= 0 { break }
    count = (least + most).floor_div(2) + if turn % 2 == 0 { -turn / 2 } else { (turn + 1) / 2 }
    counts[last] = interval(count, count)
    if @choose_counts(problem, program, copy counts, last) is some(amounts) { return amounts }
  }

  none
}

fn Grid.answer_at(edit self, problem: Problem, counts: [Interval]) -> List<Int>? {
  @pivots_left -= 1
  var sums = copy @origin, amounts = List<Int>()
  for i, step in @steps { sums = plus(sums, counts[i].low, step) }
  for source, stock in problem.stocks { amounts.push(try sums[source].to_int(0, stock)) }
  if problem.allows(amounts) { amounts } else { none }
}

// Where the sum with these weights is lowest, and where it's highest.
fn Grid.extremes(
  edit self,
  program: Program,
  weights: [F64],
  bounds: [Interval],
) -> (Vertex, Vertex)? {
  (
    try @lowest(program, weights, bounds),
    try @lowest(program, weights.map(weight => -weight), bounds),
  )
}

// Most of the weights may be 0, and the simplex method can cycle among so many ties.
fn Grid.lowest(edit self, program: Program, weights: [F64], bounds: [Interval]) -> Vertex? {
  costs = List.filled_by(weights.size, i => weights[i] + tie_break * F64(i + 2).sqrt())
  priced = Program { ..program, costs }
  var pivots = 0
  outcome = priced.solve(bounds, priced.first_basis(), edit pivots)
  @pivots_left -= pivots
  if outcome is :optimal(vertex) { vertex } else { none }
}

// ## Short steps

// Trades the steps for short ones that reach the same points, by the LLL algorithm. Returns each
// one's axis, which is the part of it that's at right angles to the steps before it.
fn Grid.shorten_steps(edit self, scales: [F64]) -> List<List<F64>>? {
  var axes = List<List<F64>>()
  nothing = List.filled(scales.size, 0.0)
  while axes.size < @steps.size {
    if @pivots_left <= 0 { return none }
    @pivots_left -= 1
    at = axes.size
    @steps[at] = @moved_toward(@steps[at], nothing, axes, scales)
    var axis = List.filled_by(scales.size, i => @steps[at][i] * scales[i]), if_swapped = 0.0
    for earlier in axes {
      if_swapped = squared(axis)
      axis = plus(axis, -simplex.dot(axis, earlier) / squared(earlier), earlier)
    }

    if axes.last() is some(previous) and if_swapped < swap_ratio * squared(previous) {
      @steps.swap(at - 1, at)
      axes.truncate(at - 1)
    } else {
      axes.push(axis)
    }
  }

  axes
}

// Goes from `start` toward `end`, by whole numbers of the steps that have an axis.
fn Grid.moved_toward(self, start: Sums, end: [F64], axes: [List<F64>], scales: [F64]) -> Sums {
  var sums = copy start
  for i, axis in reverse axes {
    var along = 0.0
    for j, scale in scales { along += (end[j] - sums[j]) * scale * axis[j] }
    sums = plus(sums, (along / squared(axis)).round(), @steps[i])
  }

  sums
}

fn one_at(place: Size, size: Size) -> List<F64> {
  List.filled_by(size, i => if i == place { 1.0 } else { 0.0 })
}

fn plus(left: [F64], factor: F64, right: [F64]) -> List<F64> {
  List.filled_by(left.size, i => left[i] + factor * right[i])
}

fn squared(vector: [F64]) -> F64 { simplex.dot(vector, vector) }
