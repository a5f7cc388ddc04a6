const wide = Bounds { low: -5.0, high: 5.0 }

// Rosenbrock's curved valley, whose lowest point is (1, 1).
fn valley(point: [F64]) -> List<Residual> {
  (x, y) = (point[0], point[1])
  [
    Residual { value: 10.0 * (y - x * x), slopes: [-20.0 * x, 10.0] },
    Residual { value: 1.0 - x, slopes: [-1.0, 0.0] },
  ]
}

fn lowest(x_bounds: Bounds) -> List<Text> {
  minimize([-1.2, 1.0], [x_bounds, wide], valley).map(value => value.to_fixed(3))
}

expect lowest(wide) == ["1.000", "1.000"]
expect lowest(Bounds { low: -2.0, high: 0.5 }) == ["0.500", "0.250"]
expect lowest(Bounds { low: 2.0, high: 2.0 }) == ["2.000", "4.000"]

type Small = Int where -4 <= it <= 4

test "no point on a grid beats the best bounded step" (
  rows: [[Small; 4]; 4],
  ends: [[Bool; 2]; 3],
) {
  residuals = rows.map(row => Residual { value: F64(row[3]), slopes: row[..3].map(n => F64(n)) })
  bounds = ends.map(has => Bounds {
    low: if has[0] { -1.0 } else { 0.0 },
    high: if has[1] { 1.0 } else { 0.0 },
  })

  best = Quadratic.of(residuals, 3).lowest_within(bounds)
  for at, range in bounds { expect range.low <= best[at] <= range.high }
  for code in 0..729 {
    other = List.filled_by(3, at => bounds[at].nearest(F64(code / 9.pow(at) % 9 - 4) / 4.0))
    expect linear_cost(residuals, best) <= linear_cost(residuals, other) + 1e-6
  }
}

fn linear_cost(residuals: [Residual], step: [F64]) -> F64 {
  residuals.sum(each => (each.value + dot(each.slopes, step)).powi(2))
}
