// Finds cheap whole amounts: by branching, and if that can't finish, on a lattice and by nudging.
import ./branching { Progress }
import ./lattice
import ./nudging
import ./problem { are_in_stock, dot, Goal, Outcome, Problem, round_to_total }
import ./simplex { Vertex }
import ./work { Budget }

// If the budget runs out, this returns the cheapest answer so far.
pub fn solve(problem: Problem, goal: Goal, edit budget: Budget) -> Outcome<List<Int>> {
  claim if result is :found(amounts) { are_in_stock(amounts, problem.stocks) }

  reduced = problem.reduced() else return :impossible
  Progress { best, is_complete, root } = take branching.explore(reduced, goal, edit budget)
  if not is_complete
      and root is some(vertex)
      and look_near(reduced, goal, vertex, best?.cost, edit budget) is some(amounts) {
    return :found(amounts)
  }

  if best is some(solution) { return :found(solution.amounts) }
  if is_complete { :impossible } else { :gave_up }
}

// Looks around the cheapest fractional amounts, for an answer that costs less than `cost_to_beat`.
fn look_near(
  problem: Problem,
  goal: Goal,
  vertex: Vertex,
  cost_to_beat: Int?,
  edit budget: Budget,
) -> List<Int>? {
  claim if result is some(amounts) { are_in_stock(amounts, problem.stocks) }

  on_lattice = lattice.find(problem, goal, vertex, cost_to_beat, edit budget)
  if goal is :any_answer and on_lattice is not none { return on_lattice }

  start = round_to_total(vertex.values, problem.total)
  least_so_far = on_lattice.map(amounts => dot(problem.costs, amounts)) else cost_to_beat
  nudging.find(problem, goal, start, least_so_far, edit budget) else on_lattice
}
