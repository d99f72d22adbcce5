// Chooses which sources to use, when only a few may be used or each has to give a least amount.
//
// A tree of choices decides only which sources are used. Once that's settled, what's left is a
// plain problem over those few sources, and the search finds their amounts.
//
// Ruling out one source does little if another is nearly like it. So the tree first asks whether
// any of a group of similar sources is used, and only later which one.
import ./likeness { Likeness }
import ./problem { are_in_stock, dot, Goal, interval, least_cost_at, Outcome, Problem, Solution }
import ./search
import ./simplex { Basis, Interval, Program, Vertex }
import ./work { Budget }

const nearly_nothing = 1e-6  // A smaller amount may be a zero with a rounding error.
const most_groups = 6        // Each adds a row, so if more may be used, sources are chosen singly.

// A source gives nothing, or at least its least, and no more than `most_used` give anything.
//
// One whose least is 0 is exempt, and isn't counted. No tank is exempt. The only such source is the
// missing volume, which `with_shortage` in blending.stet adds.
pub data Selection { problem: Problem, leasts: List<Int>, most_used: Int }
  where leasts.size == problem.stocks.size

// If the budget runs out, this returns the cheapest answer so far.
pub fn Selection.solve(self, goal: Goal, edit budget: Budget) -> Outcome<List<Int>> {
  claim if result is :found(amounts) { are_in_stock(amounts, @problem.stocks) }

  if not @is_restrictive() { return search.solve(@problem, goal, edit budget) }

  // The plain search is better at whole amounts among many sources, and its answer may do.
  match search.solve(@problem, goal, edit budget) {
    :found(amounts) => if @allows(amounts) { return :found(amounts) }
    :impossible => return :impossible
    :gave_up => {}
  }

  problem = @problem.reduced() else return :impossible
  var tree = Tree.new(Selection { ..self, problem }, goal)
  tree.grow(edit budget)
  amounts = tree.best?.amounts else return if tree.is_complete { :impossible } else { :gave_up }
  if not @allows(amounts) { panic("the tree tests its answers") }
  :found(amounts)
}

// Whether this could rule out any of the plain problem's answers.
fn Selection.is_restrictive(self) -> Bool {
  @leasts.any(least => least > 1) or @leasts.count(least => least > 0) > @most_used
}

fn Selection.allows(self, amounts: [Int]) -> Bool {
  claim if result { are_in_stock(amounts, @problem.stocks) }

  if not @problem.allows(amounts) { return false }
  used = @problem.sources().filter(source => amounts[source] > 0 and @leasts[source] > 0)
  used.size <= @most_used and used.all(source => amounts[source] >= @leasts[source])
}

// Fills the total from the largest sources. With equal leasts and no limits, that works if
// anything does, so such a selection never depends on the budget.
fn Selection.largest_first(self) -> List<Int> {
  var amounts = List.filled(@leasts.size, 0), left = @problem.total
  largest = @problem.sources().sorted_by(source => -@problem.stocks[source])
  used = largest.first_items(max(@most_used, 0))
  for source in used {
    if @leasts[source] > min(left, @problem.stocks[source]) { break }
    amounts[source] = @leasts[source]
    left -= @leasts[source]
  }

  for source in used.filter(source => amounts[source] >= @leasts[source]) {
    more = min(left, @problem.stocks[source] - amounts[source])
    amounts[source] += more
    left -= more
  }

  amounts
}

// ## The tree

// `plain` is the problem in fractional amounts, with no rule on which sources are used. `reaches`
// has the largest sum that each limit could see. Only the last three fields change as it grows.
type Tree {
  selection: Selection,
  goal: Goal,
  plain: Program,
  alike: Likeness,
  reaches: List<Int>,
  best: Solution? = none,
  is_complete: Bool = true,
  tried: Set<List<Size>> = Set(),
}

fn Tree.new(take selection: Selection, goal: Goal) -> Tree {
  problem = selection.problem
  plain = problem.without_rounding()
  alike = Likeness.new(problem)
  reaches = problem.limits.map(limit => (limit.weights.max() else 0) * problem.total)
  Tree { selection, goal, plain, alike, reaches }
}

// From each node, it goes on choosing sources until that leads nowhere, so that answers come early.
// Then it takes up the cheapest node that's open.
fn Tree.grow(edit self, edit budget: Budget) {
  @consider(@selection.largest_first())
  var next: Node? = @root(), open = Heap<Node>()
  while (next.take() else open.pop(goes_before)) is some(node) {
    if @is_beaten(node.least_cost) { continue }
    if budget.cells <= 0 {
      @is_complete = false
      return
    }

    estimate = @estimate(node, edit budget) else continue
    if estimate.uses_few_enough(node) {
      @try_sources((node.settled() + estimate.unsettled_in_use).sorted(), edit budget)
    }

    (with_it, without_it) = take @split(node, estimate) else continue
    next = with_it
    if take without_it is some(other) { open.push(other, goes_before) }
  }
}

// An exempt source is chosen from the start, since using it costs none of the `extras`.
fn Tree.root(self) -> Node {
  Selection { problem, leasts, most_used } = @selection
  smallest_least = leasts.filter(least => least > 0).min() else 1
  Node {
    chosen: problem.sources().filter(source => leasts[source] == 0).map(source => [source]),
    undecided: problem.sources().filter(source => 0 < leasts[source] <= problem.stocks[source]),
    extras: min(most_used, problem.total / smallest_least),
    basis: @plain.first_basis(),
  }
}

fn Tree.is_beaten(self, least_cost: Int) -> Bool { @goal.rules_out(least_cost, @best) }

fn Tree.consider(edit self, amounts: [Int]) {
  if not @selection.allows(amounts) { return }
  cost = dot(@selection.problem.costs, amounts)
  if not @is_beaten(cost) { @best = Solution { amounts, cost } }
}

// Looks for the answer that uses all of these sources and no others.
fn Tree.try_sources(edit self, used: [Size], edit budget: Budget) {
  if not @tried.add(copy used) { return }
  var amounts = List.filled(@selection.leasts.size, 0)
  for source in used { amounts[source] = @selection.leasts[source] }
  problem = @selection.problem.beyond(amounts, used)
  if problem.total < 0 { return }

  share = budget.share_for_a_set(used.size)
  var left = copy share
  outcome = search.solve(problem, @goal, edit left)
  budget.charge_for_a_set(used.size, share, left)
  if outcome is :gave_up { @is_complete = false }
  :found(more) = outcome else return

  for i, source in used { amounts[source] += more[i] }
  @consider(amounts)
}

// ## Nodes

type Group = List<Size>

// The choices so far. A source that's neither in a chosen group nor undecided is ruled out.
data Node {
  chosen: List<Group>,  // At least one source of each of these is used.
  undecided: Group,
  extras: Int,  // how many sources may be used, besides one of each chosen group
  least_cost: Int = 0,
  depth: Int = 0,
  basis: Basis,
}

fn goes_before(a: Node, b: Node) -> Bool { (a.least_cost, -a.depth) < (b.least_cost, -b.depth) }

// A source is settled once it's alone in a chosen group, and so is known to be used.
fn Node.settled(self) -> List<Size> {
  @chosen.filter_map(group => if group is [source] { source } else { none })
}

// How many sources may be used besides the settled ones.
fn Node.most_unsettled(self) -> Int { @extras + @chosen.count(group => group.size > 1) }

// The group that the source is in, which may be the undecided.
fn Node.group_of(self, source: Size) -> read Group {
  @chosen.first_where(group => group.has(source)) else @undecided
}

// `near` is a part of one group, or of the undecided.
fn Node.with_one_of(self, near: Group) -> Node {
  var node = copy self
  if @chosen.find_where(group => group.has(near[0])) is some(at) {
    node.undecided.append(replace(edit node.chosen[at], near))
  } else {
    node.chosen.push(near)
    node.extras -= 1
  }

  node.undecided.retain(source => not near.has(source))
  node
}

// Returns none if that rules out all of a chosen group.
fn Node.without(self, sources: Set<Size>) -> Node? {
  chosen = @chosen.map(group => group.filter(source => not sources.has(source)))
  if chosen.any(group => group.is_empty()) { return none }
  Node { ..self, chosen, undecided: @undecided.filter(source => not sources.has(source)) }
}

// ## Estimating a node

// A node's cheapest fractional amounts. They may use too many sources, or too little of some.
data Estimate {
  least_cost: Int,
  vertex: Vertex,
  bounds: List<Interval>,
  unsettled_in_use: List<Size>,
}

fn Estimate.uses_few_enough(self, node: Node) -> Bool {
  @unsettled_in_use.size <= node.most_unsettled()
}

// Returns none if the node has nothing better than the best so far, or if the solve stalled.
fn Tree.estimate(edit self, node: Node, edit budget: Budget) -> Estimate? {
  bounds = @selection.bounds_at(node)
  var pivots = 0
  outcome = @program_at(node, bounds).solve(bounds, node.basis, edit pivots)
  budget.charge_in_cells(pivots, bounds.size)
  if outcome is :stalled { @is_complete = false }
  :optimal(vertex) = take outcome else return none

  least_cost = max(node.least_cost, least_cost_at(vertex))
  if @is_beaten(least_cost) { return none }
  unsettled_in_use = node.unsettled(bounds).filter(source => vertex.values[source] > nearly_nothing)
  Estimate { least_cost, vertex, bounds, unsettled_in_use }
}

// The sources that may give something within these bounds, but aren't known to.
fn Node.unsettled(self, bounds: [Interval]) -> List<Size> {
  settled = @settled()
  var sources = List<Size>()
  for source, allowed in bounds {
    if allowed.high > 0.0 and not settled.has(source) { sources.push(source) }
  }

  sources
}

fn Selection.least_of(self, group: [Size]) -> Int {
  group.map(source => @leasts[source]).min() else panic("a chosen group isn't empty")
}

fn Selection.bounds_at(self, node: Node) -> List<Interval> {
  spare = @problem.total - node.chosen.sum(group => @least_of(group))
  var bounds = List.filled(@leasts.size, interval(0, 0))
  if node.extras > 0 {
    for source in node.undecided { bounds[source] = @up_to(source, spare) }
  }

  for group in node.chosen {
    least = @least_of(group)
    for source in group { bounds[source] = @up_to(source, spare + least) }
    if group is [source] { bounds[source] = interval(least, @problem.stocks[source]) }
  }

  bounds
}

// The bounds of a source that may be left out.
fn Selection.up_to(self, source: Size, spare: Int) -> Interval {
  most = min(@problem.stocks[source], spare)
  interval(0, if @leasts[source] <= most { most } else { 0 })
}

// The plain program, with more rows for what the node has chosen.
fn Tree.program_at(self, node: Node, bounds: [Interval]) -> Program {
  var program = copy @plain
  program.rows.push(count_row(node, bounds))
  for group in node.chosen {
    if group.size > 1 { program.rows.push(@selection.group_row(group, node.extras)) }
  }

  program
}

// An unsettled source that gives a part of its most counts as at least that part of a source.
fn count_row(node: Node, bounds: [Interval]) -> simplex.Row {
  var parts = bounds.map(allowed => if allowed.high > 0.0 { 1.0 / allowed.high } else { 0.0 })
  for source in node.settled() { parts[source] = 0.0 }
  scale = parts.max() else 0.0
  if scale == 0.0 {
    return simplex.Row { weights: parts, allowed: interval(0, 0) }
  }

  simplex.Row {
    weights: parts.map(part => part / scale),
    allowed: Interval { low: 0.0, high: F64(node.most_unsettled()) / scale },
  }
}

// A chosen group gives at least what one of its sources must, and at most what all that fit could.
fn Selection.group_row(self, group: [Size], extras: Int) -> simplex.Row {
  var weights = List.filled(@leasts.size, 0.0)
  for source in group { weights[source] = 1.0 }
  most = group.map(source => @problem.stocks[source]).sorted().last_items(extras + 1).sum()
  simplex.Row { weights, allowed: interval(@least_of(group), most) }
}

// ## Splitting a node

// Picks a source, and returns the node that uses one like it, and the node that uses none of those.
// Returns none if there's nothing left to decide.
fn Tree.split(self, node: Node, estimate: Estimate) -> (Node, Node?)? {
  // Even if the estimate breaks no rule, whole amounts may need another source.
  source = try (@source_to_decide(node, estimate) else node.unsettled(estimate.bounds).first())
  group = node.group_of(source)
  near = if node.most_unsettled() > most_groups { [source] } else { @alike.near(source, group) }
  no_better = group.filter(other => @can_replace(source, other))
  child = Node {
    ..node,
    least_cost: estimate.least_cost,
    depth: node.depth + 1,
    basis: estimate.vertex.basis,
  }

  (child.with_one_of(near), child.without(Set.of(near + no_better)))
}

// One of the unsettled sources in use. If there are few enough, one that gives less than its least
// comes first. The widest group is split first, since choosing among sources that are nearly alike
// changes little.
fn Tree.source_to_decide(self, node: Node, estimate: Estimate) -> Size? {
  amounts = estimate.vertex.values
  short = estimate.unsettled_in_use.filter(
    source => amounts[source] < F64(@selection.leasts[source]) - nearly_nothing
  )
  candidates = if estimate.uses_few_enough(node) and not short.is_empty() {
    short
  } else {
    copy estimate.unsettled_in_use
  }

  candidates.max_by(source => {
    group = node.chosen.first_where(group => group.has(source))
    (group.map(sources => @alike.radius(source, sources)) else F64.infinity(), amounts[source])
  })
}

// Whether an answer that uses `other` and not `source` would be as good the other way around.
// The problem has been reduced, so a limit's end only matters if it's inside 0 to its reach.
fn Tree.can_replace(self, source: Size, other: Size) -> Bool {
  Selection { problem, leasts, .. } = @selection
  problem.costs[source] <= problem.costs[other]
    and problem.stocks[source] >= problem.stocks[other]
    and leasts[source] <= leasts[other]
    and every i, limit in problem.limits {
      (limit.low <= 0 or limit.weights[source] >= limit.weights[other])
        and (limit.high >= @reaches[i] or limit.weights[source] <= limit.weights[other])
    }
}
