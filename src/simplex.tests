fn between(low: F64, high: F64) -> Interval { Interval { low, high } }

// Ten liters from three tanks, with a limit on a property that the cheaper ones have more of.
fn sample(limit: F64) -> Program {
  Program {
    costs: [8.0, 5.0, 6.0],
    rows: [
      Row { weights: [1.0, 1.0, 1.0], allowed: between(10.0, 10.0) },
      Row { weights: [0.0, 1.0, 0.5], allowed: between(0.0, limit) },
    ],
  }
}

fn solve_from(program: Program, stocks: [F64], start: Basis) -> Outcome {
  var pivots = 0
  program.solve(stocks.map(stock => between(0.0, stock)), start, edit pivots)
}

fn optimum(program: Program, stocks: [F64], start: Basis) -> Vertex {
  :optimal(vertex) = solve_from(program, stocks, start) else panic("there's no optimum")
  vertex
}

test "finds the cheapest point, which may be fractional" {
  program = sample(3.25)
  vertex = optimum(program, [10.0, 10.0, 10.0], program.first_basis())
  expect vertex.values == [3.5, 0.0, 6.5]
  expect vertex.cost == 67.0
}

test "an earlier basis leads to the same answer under new bounds" {
  program = sample(3.25)
  earlier = optimum(program, [10.0, 10.0, 10.0], program.first_basis())
  start = each(earlier.basis, program.first_basis())
  expect optimum(program, [10.0, 10.0, 4.0], start).values == [4.75, 1.25, 4.0]
}

test "so does a basis from a program with more rows, or fewer" {
  program = sample(3.25)
  stocks = [10.0, 10.0, 10.0]
  other = Program { ..program, rows: each(program.rows[..1], program.rows + program.rows) }
  expect optimum(program, stocks, optimum(other, stocks, other.first_basis()).basis).cost == 67.0
}

test "too little oil, or too tight a limit, is infeasible" {
  program = sample(1.0)
  stocks = each([3.0, 3.0, 3.0], [7.0, 10.0, 10.0])
  expect solve_from(program, stocks, program.first_basis()) is :infeasible
}

test "values that have lost their precision aren't passed on" {
  program = sample(3.25)
  values = [each(-1.0, 1e30, F64.infinity(), F64.infinity() * 0.0), 0.0, 0.0]
  bounds = List.filled(3, between(0.0, 10.0))
  expect program.outcome_at(values, bounds, Tableau.new(program, bounds)) is :stalled
}
