// How alike a problem's sources are, as its limits see them.
import ./problem { Problem, scaled_row }

const nearness = 0.4  // A source is near if it's within this share of its group's radius.

// Each source's weights, as shares of each limit's largest.
pub type Likeness { points: List<List<F64>> }

pub fn Likeness.new(problem: Problem) -> Likeness {
  rows = problem.limits.map(scaled_row)
  Likeness { points: problem.sources().map(source => rows.map(row => row.weights[source])) }
}

// How far it is from `source` to the least like it in the group.
pub fn Likeness.radius(self, source: Size, group: [Size]) -> F64 {
  group.map(other => @distance(source, other)).max() else 0.0
}

// The part of its group that's most like `source`. It has `source`, but is never all of a larger
// group.
pub fn Likeness.near(self, source: Size, group: [Size]) -> List<Size> {
  within = nearness * @radius(source, group)
  group.filter(other => other == source or @distance(source, other) < within)
}

fn Likeness.distance(self, source: Size, other: Size) -> F64 {
  var total = 0.0
  for i, weight in @points[source] { total += (weight - @points[other][i]).powi(2) }
  total.sqrt()
}
