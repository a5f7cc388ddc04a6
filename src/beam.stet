// The first three bending modes of a free beam whose thickness varies.
//
// This is a Timoshenko beam, which allows for shear and rotary inertia. Without them, a marimba
// bar's third mode would come out more than a semitone sharp. The beam is symmetric, so only the
// half from its center to one end is modeled. Its width, density and Young's modulus are all 1,
// since they scale every mode alike.
import math { tau }

// Young's modulus over the shear modulus, for a dense hardwood along its grain.
const modulus_ratio = 12.0

// A rectangular section carries shear as if it had 5/6 of its area.
const shear_stiffness = 5.0 / 6.0 / modulus_ratio

// A mode has settled when its frequency changes by less than this share in one iteration.
const settled_change = 1e-11
const max_iterations = 200

// A short piece of the beam. Slices are listed from the center outward, and meet at joints.
pub data Slice { length: F64, thickness: F64 }

// How far a joint moves and turns. It also serves for the force and the torque on a joint, and for
// its mass and its moment of inertia.
data Joint { linear: F64 = 0.0, angular: F64 = 0.0 }

pub type Mode {
  // Multiply this by the wood's speed of sound, in the slices' unit of length, to get hertz.
  pub readonly frequency: F64,
  // This is scaled so that its product with itself, weighted by inertia, is 1.
  shape: List<Joint>,
}

pub type Beam { slices: List<Slice>, positions: List<F64>, inertia: List<Joint> }

pub fn Beam.new(take slices: List<Slice>) -> Beam {
  var positions: List<F64> = [0.0], inertia = List.filled(slices.size + 1, Joint {})
  for at, slice in slices {
    positions.push(positions[at] + slice.length)
    for edit joint in inertia[at..at + 2] {
      joint.linear += slice.thickness * slice.length / 2.0
      joint.angular += slice.second_moment() * slice.length / 2.0
    }
  }

  Beam { slices, positions, inertia }
}

fn Slice.second_moment(self) -> F64 { @thickness * @thickness * @thickness / 12.0 }

pub fn Beam.modes(self) -> [Mode; 3] {
  bounce = @normalized(@power_curve(0))
  rock = @normalized(@power_curve(1))

  // The halves move together in the first and third modes, and oppositely in the second.
  first = @lowest_mode(@power_curve(2), [bounce])
  second = @lowest_mode(@power_curve(3), [rock])
  third = @lowest_mode(@power_curve(4), [bounce, first.shape])
  [first, second, third]
}

// Returns the curve x^power, with its slopes.
fn Beam.power_curve(self, power: i32) -> List<Joint> {
  @positions.map(x => Joint {
    linear: x.powi(power),
    angular: if power == 0 { 0.0 } else { F64(power) * x.powi(power - 1) },
  })
}

// Stodola's method: bend the beam by the inertia of a guessed shape, over and over. That leaves the
// lowest mode, once the free motions and the lower modes in `excluded` have been taken out.
fn Beam.lowest_mode(self, take guess: List<Joint>, excluded: [List<Joint>]) -> Mode {
  var mode = Mode { frequency: 0.0, shape: @normalized(@without(guess, excluded)) }
  for _ in 0..max_iterations {
    bent = @without(@bent_by(mode.shape), excluded)
    frequency = 1.0 / (tau * @product(bent, mode.shape).sqrt())
    has_settled = (frequency - mode.frequency).abs() <= settled_change * frequency
    mode = Mode { frequency, shape: @normalized(bent) }
    if has_settled { break }
  }

  mode
}

// Returns the shear force and the bending moment in the middle of each slice.
fn Beam.loads(self, shape: [Joint]) -> List<Joint> {
  var loads = List.filled(@slices.size, Joint {}), force = 0.0, moment = 0.0
  for at, slice in reverse @slices {
    force += @inertia[at + 1].linear * shape[at + 1].linear
    moment += @inertia[at + 1].angular * shape[at + 1].angular
    loads[at] = Joint { linear: force, angular: moment + force * slice.length / 2.0 }
    moment += force * slice.length
  }

  loads
}

// Returns how the beam bends under the inertia of `shape`, with its center held still.
fn Beam.bent_by(self, shape: [Joint]) -> List<Joint> {
  var bent = List.filled(shape.size, Joint {})
  for at, load in @loads(shape) {
    slice = @slices[at]
    turn = load.angular * slice.length / slice.second_moment()
    shear = load.linear / (shear_stiffness * slice.thickness)
    inner = bent[at]
    bent[at + 1] = Joint {
      linear: inner.linear + (inner.angular + turn / 2.0 + shear) * slice.length,
      angular: inner.angular + turn,
    }
  }

  bent
}

fn Beam.product(self, a: [Joint], b: [Joint]) -> F64 {
  var total = 0.0
  for at, inertia in @inertia {
    total += inertia.linear * a[at].linear * b[at].linear
      + inertia.angular * a[at].angular * b[at].angular
  }

  total
}

fn Beam.normalized(self, take shape: List<Joint>) -> List<Joint> {
  size = @product(shape, shape).sqrt()
  for edit joint in shape {
    joint.linear /= size
    joint.angular /= size
  }

  shape
}

fn Beam.without(self, take shape: List<Joint>, excluded: [List<Joint>]) -> List<Joint> {
  for other in excluded {
    share = @product(shape, other)
    for at, edit joint in shape {
      joint.linear -= share * other[at].linear
      joint.angular -= share * other[at].angular
    }
  }

  shape
}

// Returns how fast the logarithm of the mode's frequency grows with each slice's thickness. By
// Rayleigh's principle, that's the stiffness that the slice gains, less the inertia.
pub fn Beam.sensitivities(self, mode: Mode) -> List<F64> {
  loads = @loads(mode.shape)
  eigenvalue = (tau * mode.frequency).powi(2)
  List.filled_by(@slices.size, at => {
    slice = @slices[at]
    bending = loads[at].angular.powi(2) / slice.second_moment()
    shear = loads[at].linear.powi(2) / (shear_stiffness * slice.thickness)
    (inner, outer) = (mode.shape[at], mode.shape[at + 1])
    moving = slice.thickness * (inner.linear.powi(2) + outer.linear.powi(2)) / 2.0
    turning = slice.second_moment() * (inner.angular.powi(2) + outer.angular.powi(2)) / 2.0

    // Bending and turning go by the cube of the thickness, and the others by the thickness itself.
    growth = eigenvalue * (3.0 * bending + shear) - (moving + 3.0 * turning)
    growth * slice.length / slice.thickness / 2.0
  })
}

// Returns the distance from the center to the point that stays still in the fundamental.
pub fn Beam.still_point(self) -> F64 {
  shape = @modes()[0].shape
  for at, slice in @slices {
    (inner, outer) = (shape[at].linear, shape[at + 1].linear)
    if (inner < 0.0) != (outer < 0.0) {
      return @positions[at] + slice.length * inner / (inner - outer)
    }
  }

  panic("a free beam's center of mass stays still, so its center and its ends move oppositely")
}
