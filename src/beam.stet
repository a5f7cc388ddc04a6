// The first three bending modes of a free beam whose thickness varies.
//
// This is a Timoshenko beam, which allows for shear and rotary inertia. Without them, a marimba
// bar's third mode would come out more than a semitone sharp. The beam is symmetric, so only the
// half from its center to one end is modeled. Its width, density and Young's modulus are all 1,
// since they scale every mode alike.
//
// Integrals along the beam use Gauss's rule, at three points in each short piece. A piece is
// shorter where the underside is steep, because wood bends by the inverse cube of its thickness.
import math { tau }

// Young's modulus over the shear modulus, for a dense hardwood along its grain.
const modulus_ratio = 12.0

// A rectangular section carries shear as if it had 5/6 of its area.
const shear_stiffness = 5.0 / 6.0 / modulus_ratio

// A mode has settled when its frequency changes by less than this share in one iteration.
const settled_change = 1e-11

// Most modes take about ten, but one that's near another takes far more.
const max_iterations = 10_000

// A mode won't get below another if an iteration closes less than this share of the gap.
const hopeless_change = 1e-3

// No piece holds more than this share of the half beam's waves, or is thicker at one end than this
// many times the other. Together they keep each frequency within a hundredth of a cent.
const longest_piece = 1.0 / 12.0
const steepest_piece = 1.2

// Where Gauss's points lie in a piece of length 1, and how much of it each stands for.
const root = 15.0.sqrt()
const gauss_places = [0.5 - root / 10.0, 0.5, 0.5 + root / 10.0]
const gauss_weights = [5.0 / 18.0, 4.0 / 9.0, 5.0 / 18.0]

// Each row has the weights for the integral from the start of the piece to one of its points.
const gauss_partial_weights = [
  [5.0 / 36.0, 2.0 / 9.0 - root / 15.0, 5.0 / 36.0 - root / 30.0],
  [5.0 / 36.0 + root / 24.0, 2.0 / 9.0, 5.0 / 36.0 - root / 24.0],
  [5.0 / 36.0 + root / 30.0, 2.0 / 9.0 + root / 15.0, 5.0 / 36.0],
]

// The underside runs straight between corners, which are listed from the center to the end.
pub data Corner { position: F64, thickness: F64 }

// One of Gauss's points, which stands for `length` of the beam. It lies `outer_share` of the way
// from the corner numbered `corner` to the next.
data Point { position: F64, length: F64, thickness: F64, corner: Int, outer_share: F64 }

// How far a point moves and turns. It also serves for the shear force and the bending moment there.
data Motion { linear: F64, angular: F64 }

pub type Mode {
  // Multiply this by the wood's speed of sound, in the corners' unit of length, to get hertz.
  pub readonly frequency: F64,
  // This is scaled so that its product with itself, weighted by inertia, is 1.
  shape: List<Motion>,
}

// `pieces` has the length of each piece, and `points` has three points for each.
pub type Beam { corner_count: Size, pieces: List<F64>, points: List<Point> }

pub fn Beam.new(corners: [Corner]) -> Beam {
  var beam = Beam { corner_count: corners.size, pieces: [], points: [] }
  phase = longest_piece * total_phase(corners)
  for corner in 0..corners.size - 1 {
    (inner, outer) = (corners[corner], corners[corner + 1])
    (run, rise) = (outer.position - inner.position, outer.thickness - inner.thickness)

    // These are shares of the way from one corner to the next.
    var done = 0.0
    while done < 1.0 {
      thickness = inner.thickness + done * rise
      allowed_run = phase * thickness.sqrt()
      allowed_rise = thickness * (1.0 - 1.0 / steepest_piece)
      end = min(done + min(allowed_run / run, allowed_rise / rise.abs()), 1.0)
      piece = (end - done) * run
      beam.pieces.push(piece)
      for at, place in gauss_places {
        outer_share = done + place * (end - done)
        beam.points.push(Point {
          position: inner.position + outer_share * run,
          length: gauss_weights[at] * piece,
          thickness: inner.thickness + outer_share * rise,
          corner,
          outer_share,
        })
      }

      done = end
    }
  }

  beam
}

// A bending wave's length goes by the square root of the thickness. So this is in proportion to the
// number of waves from the center to the end, at any one frequency.
fn total_phase(corners: [Corner]) -> F64 {
  var phase = 0.0
  for at in 1..corners.size {
    (inner, outer) = (corners[at - 1], corners[at])
    mean_root = (inner.thickness.sqrt() + outer.thickness.sqrt()) / 2.0
    phase += (outer.position - inner.position) / mean_root
  }

  phase
}

fn Point.second_moment(self) -> F64 { @thickness * @thickness * @thickness * (1.0 / 12.0) }

pub fn Beam.modes(self) -> [Mode; 3] {
  bounce = @normalized(@power_curve(0))
  rock = @normalized(@power_curve(1))

  // The halves move together in the first and third modes, and oppositely in the second.
  first = @lowest_mode(@power_curve(2), [bounce])
  second = @lowest_mode(@power_curve(3), [rock])
  third = @lowest_mode(@power_curve(4), [bounce, first.shape])

  // A deep, narrow notch can bring what's usually the fourth mode below the third.
  fourth = @lowest_mode(@power_curve(5), [rock, second.shape], rival: third.frequency)
  [first, second, if fourth.frequency < third.frequency { fourth } else { third }]
}

// Returns the curve x^power, with its slopes.
fn Beam.power_curve(self, power: i32) -> List<Motion> {
  @points.map(point => Motion {
    linear: point.position.powi(power),
    angular: if power == 0 { 0.0 } else { F64(power) * point.position.powi(power - 1) },
  })
}

// Stodola's method: bend the beam by the inertia of a guessed shape, over and over. That leaves the
// lowest mode, once the free motions and the lower modes in `excluded` have been taken out.
// The frequency only falls, and this stops early if it has all but stopped above `rival`.
fn Beam.lowest_mode(
  self,
  take guess: List<Motion>,
  excluded: [List<Motion>],
  rival: F64 = F64.infinity(),
) -> Mode {
  var mode = Mode { frequency: 0.0, shape: @normalized(@without(guess, excluded)) }
  for _ in 0..max_iterations {
    bent = @without(@bent_by(mode.shape), excluded)
    frequency = 1.0 / (tau * @product(bent, mode.shape).sqrt())
    change = (frequency - mode.frequency).abs()
    mode = Mode { frequency, shape: @normalized(bent) }
    if change <= settled_change * frequency or change < hopeless_change * (frequency - rival) {
      break
    }
  }

  mode
}

// Returns the shear force and the bending moment at each point, under the inertia of `shape`.
fn Beam.loads(self, shape: [Motion]) -> List<Motion> {
  forces = @integrals_to_end(at => @points[at].thickness * shape[at].linear)
  moments = @integrals_to_end(at => forces[at] + @points[at].second_moment() * shape[at].angular)
  List.filled_by(shape.size, at => Motion { linear: forces[at], angular: moments[at] })
}

// Returns how the beam bends under the inertia of `shape`, with its center held still.
fn Beam.bent_by(self, shape: [Motion]) -> List<Motion> {
  loads = @loads(shape)
  (turns, _) = @integrals(at => loads[at].angular / @points[at].second_moment())
  (moves, _) =
    @integrals(at => turns[at] + loads[at].linear / (shear_stiffness * @points[at].thickness))
  List.filled_by(shape.size, at => Motion { linear: moves[at], angular: turns[at] })
}

// Integrates the values at the points, from the center to each point and from the center to the
// end.
fn Beam.integrals(self, value_at: fn(Int) -> F64) -> (List<F64>, F64) {
  var integrals = List.filled(@points.size, 0.0), total = 0.0
  for piece, length in @pieces {
    first = 3 * piece
    values = [value_at(first), value_at(first + 1), value_at(first + 2)]
    for at, weights in gauss_partial_weights {
      integrals[first + at] = total + length * weighted_sum(weights, values)
    }

    total += length * weighted_sum(gauss_weights, values)
  }

  (integrals, total)
}

fn Beam.integrals_to_end(self, value_at: fn(Int) -> F64) -> List<F64> {
  var (integrals, total) = @integrals(value_at)
  for edit integral in integrals { integral = total - integral }
  integrals
}

fn weighted_sum(weights: [F64; 3], values: [F64; 3]) -> F64 {
  weights[0] * values[0] + weights[1] * values[1] + weights[2] * values[2]
}

fn Beam.product(self, a: [Motion], b: [Motion]) -> F64 {
  var total = 0.0
  for at, point in @points {
    moving = point.thickness * a[at].linear * b[at].linear
    turning = point.second_moment() * a[at].angular * b[at].angular
    total += point.length * (moving + turning)
  }

  total
}

fn Beam.normalized(self, take shape: List<Motion>) -> List<Motion> {
  scale = 1.0 / @product(shape, shape).sqrt()
  for edit motion in shape {
    motion.linear *= scale
    motion.angular *= scale
  }

  shape
}

fn Beam.without(self, take shape: List<Motion>, excluded: [List<Motion>]) -> List<Motion> {
  for other in excluded {
    share = @product(shape, other)
    for at, edit motion in shape {
      motion.linear -= share * other[at].linear
      motion.angular -= share * other[at].angular
    }
  }

  shape
}

// Returns how fast the logarithm of the mode's frequency grows with each corner's thickness. By
// Rayleigh's principle, that's the stiffness that the wood around it gains, less the inertia.
pub fn Beam.sensitivities(self, mode: Mode) -> List<F64> {
  loads = @loads(mode.shape)
  eigenvalue = (tau * mode.frequency).powi(2)
  var rates = List.filled(@corner_count, 0.0)
  for at, point in @points {
    bending = loads[at].angular.powi(2) / point.second_moment()
    shear = loads[at].linear.powi(2) / (shear_stiffness * point.thickness)
    moving = point.thickness * mode.shape[at].linear.powi(2)
    turning = point.second_moment() * mode.shape[at].angular.powi(2)

    // Bending and turning go by the cube of the thickness, and the others by the thickness itself.
    growth = eigenvalue * (3.0 * bending + shear) - (moving + 3.0 * turning)
    rate = growth * point.length / point.thickness / 2.0
    rates[point.corner] += rate * (1.0 - point.outer_share)
    rates[point.corner + 1] += rate * point.outer_share
  }

  rates
}

// Returns the distance from the center to the point that stays still in the fundamental.
pub fn Beam.still_point(self) -> F64 {
  shape = @modes()[0].shape
  for at in 1..shape.size {
    (inner, outer) = (shape[at - 1], shape[at])
    if (inner.linear < 0.0) != (outer.linear < 0.0) {
      gap = @points[at].position - @points[at - 1].position
      drop = inner.linear - outer.linear

      // The beam sags below a straight line between the two points.
      share = inner.linear / drop
      sag = share * (1.0 - share) * gap * (outer.angular - inner.angular) / 2.0
      return @points[at - 1].position + gap * (inner.linear - sag) / drop
    }
  }

  panic("a free beam's center of mass stays still, so its center and its ends move oppositely")
}
