// Minimizes a sum of squares, while keeping each variable inside its bounds.

// A quantity that should be zero, and how fast it changes with each variable.
pub data Residual { value: F64, slopes: List<F64> }

pub data Bounds { low: F64, high: F64 }

// The search ends when a step gains less than this share of the cost, or has to be this short.
const min_gain = 1e-4
const min_radius = 1e-5
const max_steps = 60

// No variable moves farther than this in the first step.
const first_radius = 0.25

// This share of the stiffest curvature is added to every variable's, so that the equations can be
// solved even if some direction changes no residual.
const damping = 1e-11

pub fn cost(residuals: [Residual]) -> F64 { residuals.sum(each => each.value * each.value) }

// Finds a local minimum by Gauss-Newton steps in a trust region. It suits variables that change the
// residuals about evenly over a distance of `first_radius`.
pub fn minimize(
  start: [F64],
  bounds: [Bounds],
  residuals_at: fn([F64]) -> List<Residual>,
) -> List<F64> {
  var point = List.filled_by(start.size, at => bounds[at].nearest(start[at]))
  var residuals = residuals_at(point), radius = first_radius
  for _ in 0..max_steps {
    reach = List.filled_by(point.size, at => Bounds {
      low: max(bounds[at].low - point[at], -radius),
      high: min(bounds[at].high - point[at], radius),
    })

    step = Quadratic.of(residuals, point.size).lowest_within(reach)
    next = List.filled_by(point.size, at => bounds[at].nearest(point[at] + step[at]))
    next_residuals = residuals_at(next)
    longest = step.map(change => change.abs()).max() else 0.0
    (before, after) = (cost(residuals), cost(next_residuals))

    // A step that helps earns a longer one. One that doesn't is tried again, much shorter.
    if after < before {
      point = next
      residuals = next_residuals
      radius = max(radius, 1.5 * longest)
    } else {
      radius = longest / 4.0
    }

    if (before - after).abs() <= min_gain * before or radius < min_radius { break }
  }

  point
}

fn Bounds.nearest(self, value: F64) -> F64 { value.clamp(@low, @high) }

// Half the cost of a step, if the residuals were linear.
type Quadratic { gradient: List<F64>, curvature: List<List<F64>> }

fn Quadratic.of(residuals: [Residual], size: Size) -> Quadratic {
  gradient = List.filled_by(size, i => residuals.sum(each => each.value * each.slopes[i]))
  var curvature = List.filled(size, List.filled(size, 0.0))
  for residual in residuals {
    for i, slope in residual.slopes {
      if slope == 0.0 { continue }
      for j, edit cell in curvature[i] { cell += slope * residual.slopes[j] }
    }
  }

  var stiffest = 1.0
  for i, row in curvature { stiffest = max(stiffest, row[i]) }
  for i, edit row in curvature { row[i] += damping * stiffest }
  Quadratic { gradient, curvature }
}

fn Quadratic.slope(self, step: [F64], at: Int) -> F64 { @gradient[at] + dot(@curvature[at], step) }

// The active set method: head for the lowest point, hold each variable that meets a bound on the
// way, and release one whenever it's pulled back inside. The bounds have to allow a step of zero.
fn Quadratic.lowest_within(self, bounds: [Bounds]) -> List<F64> {
  var step = List.filled(bounds.size, 0.0)
  var free =
    List.filled_by(bounds.size, at => at).filter(at => bounds[at].low < 0.0 < bounds[at].high)

  // Rounding could make this cycle. Any step that it has reached is an improvement.
  for _ in 0..4 * bounds.size {
    move = solve(free.map(i => free.map(j => @curvature[i][j])), free.map(i => -@slope(step, i)))
    var share = 1.0, blocked: Int? = none
    for at, i in free {
      allowed = bounds[i].nearest(step[i] + move[at])
      if allowed != step[i] + move[at] and (allowed - step[i]) / move[at] <= share {
        share = (allowed - step[i]) / move[at]
        blocked = at
      }
    }

    for at, i in free { step[i] = bounds[i].nearest(step[i] + share * move[at]) }
    if blocked is some(at) {
      _ = free.remove(at)
    } else {
      free.push(@most_pulled_inside(step, bounds, free) else break)
    }
  }

  step
}

fn Quadratic.most_pulled_inside(self, step: [F64], bounds: [Bounds], free: [Int]) -> Int? {
  var found: Int? = none, strongest = 0.0
  for at, range in bounds {
    if free.has(at) or range.low == range.high { continue }
    is_at_low = step[at] - range.low < range.high - step[at]
    pull = if is_at_low { -@slope(step, at) } else { @slope(step, at) }
    if pull > strongest {
      found = at
      strongest = pull
    }
  }

  found
}

// Solves by Gaussian elimination. The matrix is positive definite, so it needs no pivoting.
fn solve(take matrix: List<List<F64>>, take values: List<F64>) -> List<F64> {
  for pivot in 0..values.size {
    for row in pivot + 1..values.size {
      factor = matrix[row][pivot] / matrix[pivot][pivot]
      for column in pivot..values.size { matrix[row][column] -= factor * matrix[pivot][column] }
      values[row] -= factor * values[pivot]
    }
  }

  for row in reverse 0..values.size {
    values[row] = (values[row] - dot(matrix[row][row + 1..], values[row + 1..])) / matrix[row][row]
  }

  values
}

pub fn dot(a: [F64], b: [F64]) -> F64 {
  var total = 0.0
  for at, value in a { total += value * b[at] }
  total
}
