// Linear programs with a few rows and many variables, solved by the dual simplex method.
//
// Every variable has both bounds. So any basis is a valid start, once each variable outside it is
// put at the bound that its reduced cost favors, and there's no first phase.

const bound_tolerance = 1e-7
const cost_tolerance = 1e-9
const smallest_pivot = 1e-8   // A smaller cell may be a zero with a rounding error.
const rounding_error = 3e-14  // the most that a sum of 200 or so terms loses, as a share of them

// A solve takes about one pivot for each variable at most, so this many means that it's cycling.
const max_pivots_per_column = 10

pub data Interval { low: F64, high: F64 }

// The weighted sum of the variables has to be in `allowed`. Scale the weights to at most 1, since
// the tolerances are absolute.
pub data Row { weights: List<F64>, allowed: Interval }

// The sum of each variable times its cost is minimized.
pub data Program { costs: List<F64>, rows: List<Row> }

// The columns are the variables, and then one for each row's sum. Each row has one basic column,
// and every other column is at one of its bounds.
pub type Basis { columns: List<Size>, is_at_high: List<Bool> }

pub fn Basis.has(self, column: Size) -> Bool { @columns.has(column) }

// Rounding errors can leave a value outside its bounds, but by less than 1. A column's reduced cost
// is what each unit more of it would add to the cost.
pub data Vertex { values: List<F64>, cost: F64, reduced_costs: List<F64>, basis: Basis }

// With `stalled`, the solve cycled or lost its precision, and nothing is known.
pub type Outcome = optimal(Vertex) | infeasible | stalled

pub fn Program.first_basis(self) -> Basis {
  Basis {
    columns: List.filled_by(@rows.size, row => @costs.size + row),
    is_at_high: List.filled(@costs.size + @rows.size, false),
  }
}

// Solves with each variable in its `bounds`, and adds its work to `pivots`. It takes only a few if
// `start` was optimal for similar bounds, even with a few rows more or less.
pub fn Program.solve(self, bounds: [Interval], start: Basis, edit pivots: Int) -> Outcome {
  require bounds.size == @costs.size

  // The tableau is rebuilt for each solve, so that rounding errors don't pile up in a long search.
  var tableau = Tableau.new(self, bounds)
  tableau.move_to(start)
  pivots += @rows.size
  for _ in 0..max_pivots_per_column * tableau.bounds.size {
    values = tableau.values()
    row = tableau.most_violated_row(values)
      else return @outcome_at(values[..@costs.size], bounds, tableau)

    leaving = tableau.basis.columns[row]
    is_too_high = values[leaving] > tableau.bounds[leaving].high
    entering = tableau.cheapest_repair(row, is_too_high) else {
      if @is_refuted_by(tableau.rows[row][@costs.size..], bounds) { return :infeasible }

      // The violation may only be a rounding error, so it's allowed.
      tableau.bounds[leaving] = tableau.bounds[leaving].stretched_to(values[leaving])
      continue
    }

    tableau.pivot(row, entering)
    tableau.basis.is_at_high[leaving] = is_too_high
    pivots += 1
  }

  :stalled
}

fn Program.outcome_at(self, values: [F64], bounds: [Interval], take tableau: Tableau) -> Outcome {
  for i, value in values {
    if not (bounds[i].low - 1.0 < value < bounds[i].high + 1.0) { return :stalled }
  }

  Tableau { reduced_costs, basis, .. } = take tableau
  :optimal(Vertex { values: copy values, cost: dot(@costs, values), reduced_costs, basis })
}

// Whether the rows, added up with these multipliers, ask for a sum that the bounds can't reach.
// This only trusts the program's own numbers, so errors in the tableau can't hide a solution.
fn Program.is_refuted_by(self, multipliers: [F64], bounds: [Interval]) -> Bool {
  var gap = Interval { low: 0.0, high: 0.0 }, magnitude = 0.0
  for i, row in @rows {
    gap = gap.plus(-multipliers[i], row.allowed)
    magnitude += multipliers[i].abs() * row.allowed.magnitude()
  }

  for column, allowed in bounds {
    var weight = 0.0
    for i, row in @rows {
      weight += multipliers[i] * row.weights[column]
      magnitude += (multipliers[i] * row.weights[column]).abs() * allowed.magnitude()
    }

    gap = gap.plus(weight, allowed)
  }

  gap.low > rounding_error * magnitude or gap.high < -rounding_error * magnitude
}

fn Interval.plus(self, factor: F64, other: Interval) -> Interval {
  (a, b) = (factor * other.low, factor * other.high)
  Interval { low: @low + min(a, b), high: @high + max(a, b) }
}

fn Interval.magnitude(self) -> F64 { max(@low.abs(), @high.abs()) }

fn Interval.stretched_to(self, value: F64) -> Interval {
  Interval { low: min(@low, value), high: max(@high, value) }
}

// Each row, times the columns' values, adds up to 0.
type Tableau {
  rows: List<List<F64>>,
  reduced_costs: List<F64>,
  bounds: List<Interval>,
  basis: Basis,
}

fn Tableau.new(program: Program, bounds: [Interval]) -> Tableau {
  zeros = List.filled(program.rows.size, 0.0)
  var rows = program.rows.map(row => row.weights.map(weight => -weight) + zeros)
  for i in 0..rows.size { rows[i][bounds.size + i] = 1.0 }
  Tableau {
    rows,
    reduced_costs: program.costs + zeros,
    bounds: bounds + program.rows.map(row => row.allowed),
    basis: program.first_basis(),
  }
}

fn Tableau.move_to(edit self, start: Basis) {
  for column in start.columns {
    if column >= @bounds.size or @basis.columns.has(column) { continue }
    var best: Size? = none, largest = smallest_pivot
    for row, cells in @rows {
      if not start.columns.has(@basis.columns[row]) and cells[column].abs() > largest {
        best = row
        largest = cells[column].abs()
      }
    }

    if best is some(row) { @pivot(row, column) }
  }

  for column, cost in @reduced_costs {
    is_tied = cost.abs() <= cost_tolerance
    @basis.is_at_high[column] = if is_tied {
      start.is_at_high.get(column) == true
    } else {
      cost < 0.0
    }
  }
}

fn Tableau.values(self) -> List<F64> {
  var values = List.filled_by(@bounds.size, column => {
    if @basis.is_at_high[column] { @bounds[column].high } else { @bounds[column].low }
  })

  for column in @basis.columns { values[column] = 0.0 }
  basic_values = @rows.map(cells => -dot(cells, values))
  for row, column in @basis.columns { values[column] = basic_values[row] }
  values
}

fn Tableau.most_violated_row(self, values: [F64]) -> Size? {
  var worst: Size? = none, largest = bound_tolerance
  for row, column in @basis.columns {
    violation = max(@bounds[column].low - values[column], values[column] - @bounds[column].high)
    if violation > largest {
      worst = row
      largest = violation
    }
  }

  worst
}

// Returns the column that moves this row's basic column toward its bounds for the least cost.
fn Tableau.cheapest_repair(self, row: Size, is_too_high: Bool) -> Size? {
  var best: Size? = none, best_ratio = F64.infinity(), best_size = 0.0
  for column, cell in @rows[row] {
    size = cell.abs()
    if size <= smallest_pivot or column == @basis.columns[row] { continue }
    if @bounds[column].low == @bounds[column].high { continue }
    lowers_it = (cell > 0.0) != @basis.is_at_high[column]
    if lowers_it != is_too_high { continue }

    // Among ties, a large pivot loses less precision.
    ratio = @reduced_costs[column].abs() / size
    if ratio < best_ratio or (ratio == best_ratio and size > best_size) {
      best = column
      best_ratio = ratio
      best_size = size
    }
  }

  best
}

fn Tableau.pivot(edit self, row: Size, column: Size) {
  divisor = @rows[row][column]
  unit_row = @rows[row].map(cell => cell / divisor)
  for edit cells in @rows { eliminate(edit cells, unit_row, column) }
  eliminate(edit @reduced_costs, unit_row, column)
  @rows[row] = unit_row
  @basis.columns[row] = column
}

// Subtracts the multiple of `unit_row` that leaves 0 in `column`.
fn eliminate(edit cells: [F64], unit_row: [F64], column: Size) {
  require cells.size == unit_row.size

  factor = cells[column]
  for i in 0..cells.size { cells[i] -= factor * unit_row[i] }
}

pub fn dot(left: [F64], right: [F64]) -> F64 {
  require left.size == right.size

  var total = 0.0
  for i in 0..left.size { total += left[i] * right[i] }
  total
}
