test "an answer is kept even if rounding put the fractional cost above it" {
  problem = Problem { total: 9, stocks: [9, 9], costs: [2, 1], limits: [] }
  program = problem.without_rounding()
  var pivots = 0, budget = Budget { pivots: 0, lattice_pivots: 1_000 }
  outcome = program.solve([interval(0, 9), interval(0, 9)], program.first_basis(), edit pivots)
  :optimal(vertex) = outcome else panic("either source would do")
  found = find(problem, :cheapest, Vertex { ..vertex, cost: 20.0 }, none, edit budget)
  expect found is some(amounts) and problem.allows(amounts)
}
