// Solves Timoshenko's differential equations directly, to check the beam that the command uses.
// It's slow, and has to stay apart from that code, or one slip could change both.
import math { tau }
import ./bar { Bar }

// The underside runs straight from one corner to the next, from the center to one end.
pub data Corner { distance: F64, thickness: F64 }

pub fn outline(bar: Bar, arch: [Int], trim: Int = 0) -> List<Corner> {
  var corners = List.filled_by(arch.size + 1, at => Corner {
    distance: F64(at * bar.spacing()),
    thickness: F64(bar.thickness - bar.step * (arch.get(at) else 0)),
  })

  end = F64(bar.length) / 2.0 - F64(trim) * F64(bar.step)
  corners.push(Corner { distance: end, thickness: F64(bar.thickness) })
  corners
}

// The deflection, the rotation, the bending moment and the shear force.
type State = [F64; 4]

fn slope(state: State, thickness: F64, omega: F64) -> State {
  stiffness = thickness * thickness * thickness / 12.0
  [
    state[1] + state[3] * 12.0 / (5.0 / 6.0 * thickness),
    state[2] / stiffness,
    -state[3] - omega * omega * stiffness * state[1],
    -omega * omega * thickness * state[0],
  ]
}

fn advanced(a: State, rate: State, dx: F64) -> State {
  [a[0] + rate[0] * dx, a[1] + rate[1] * dx, a[2] + rate[2] * dx, a[3] + rate[3] * dx]
}

// One step of the classic Runge-Kutta method.
fn stepped(state: State, from: Corner, to: Corner, omega: F64) -> State {
  (dx, middle) = (to.distance - from.distance, (from.thickness + to.thickness) / 2.0)
  a = slope(state, from.thickness, omega)
  b = slope(advanced(state, a, dx / 2.0), middle, omega)
  c = slope(advanced(state, b, dx / 2.0), middle, omega)
  d = slope(advanced(state, c, dx), to.thickness, omega)
  advanced(advanced(advanced(advanced(state, a, dx / 6.0), b, dx / 3.0), c, dx / 3.0), d, dx / 6.0)
}

// Lists the places to step to, from the end inward. No step changes the thickness by more than 4%,
// or is over a hundredth of the way. They're shorter in thin wood, as its waves are.
fn path(corners: [Corner]) -> List<Corner> {
  end = corners[corners.size - 1]
  var places: List<Corner> = [end], here = end
  for corner in reverse corners {
    while here.distance > corner.distance {
      (run, rise) = (corner.distance - here.distance, corner.thickness - here.thickness)
      longest = 0.01 * end.distance * (here.thickness / end.thickness).sqrt()
      share = min(longest / run.abs(), 0.04 * here.thickness / rise.abs())
      here = if share >= 1.0 {
        corner
      } else {
        Corner { distance: here.distance + share * run, thickness: here.thickness + share * rise }
      }

      places.push(here)
    }
  }

  places
}

fn carried(start: State, places: [Corner], omega: F64) -> State {
  var state = start
  for at in 1..places.size { state = stepped(state, places[at - 1], places[at], omega) }
  state
}

// Carries a free end's two motions to the center. The first answer flips at each mode whose halves
// move together, and the second at each mode whose halves move oppositely.
fn signs(places: [Corner], frequency: F64) -> [Bool; 2] {
  a = carried([1.0, 0.0, 0.0, 0.0], places, tau * frequency)
  b = carried([0.0, 1.0, 0.0, 0.0], places, tau * frequency)
  [a[1] * b[3] > a[3] * b[1], a[0] * b[2] > a[2] * b[0]]
}

// Returns the three lowest frequencies of either kind, where the speed of sound is 1. It looks at
// frequencies that are `stride` times apart, and may miss two modes of a kind that are any closer.
pub fn frequencies(corners: [Corner], stride: F64 = 1.1) -> [F64; 3] {
  places = path(corners)

  // Start below a uniform beam that's as limp as the thinnest part, and as heavy as the thickest.
  end = corners[corners.size - 1]
  thinnest = corners.map(corner => corner.thickness).min() else panic("there's a corner")
  var low = 0.1 * thinnest * (thinnest / end.thickness).sqrt() / (end.distance * end.distance)
  var below = signs(places, low), found = List<F64>()
  while found.size < 3 {
    high = low * stride
    above = signs(places, high)
    for kind in 0..2 {
      if above[kind] != below[kind] { found.push(flip_between(places, kind, low, high)) }
    }

    low = high
    below = above
  }

  found.sort_by(frequency => frequency)
  [found[0], found[1], found[2]]
}

// Returns the distance from the center to where the fundamental doesn't move.
pub fn still_point(corners: [Corner]) -> F64 {
  (places, omega) = (path(corners), tau * frequencies(corners)[0])
  a = carried([1.0, 0.0, 0.0, 0.0], places, omega)
  b = carried([0.0, 1.0, 0.0, 0.0], places, omega)

  // This mix of the end's two motions leaves the center level.
  var state: State = [b[1], -a[1], 0.0, 0.0]
  for at in 1..places.size {
    next = stepped(state, places[at - 1], places[at], omega)
    if (next[0] < 0.0) != (state[0] < 0.0) {
      (from, to) = (places[at - 1].distance, places[at].distance)
      return from + (to - from) * state[0] / (state[0] - next[0])
    }

    state = next
  }

  panic("the fundamental has a still point")
}

fn flip_between(places: [Corner], kind: Int, from: F64, to: F64) -> F64 {
  first_sign = signs(places, from)[kind]
  var low = from, high = to
  for _ in 0..20 {
    middle = (low + high) / 2.0
    if signs(places, middle)[kind] == first_sign { low = middle } else { high = middle }
  }

  (low + high) / 2.0
}

test "a slender, uniform beam has the textbook's pitches, to a millionth" {
  found = frequencies([
    Corner { distance: 0.0, thickness: 1e-5 },
    Corner { distance: 0.5, thickness: 1e-5 },
  ])

  for at, root in [4.7300407, 7.8532046, 10.9956078] {
    expect (found[at] / (root * root * 1e-5 / 12.0.sqrt() / tau) - 1.0).abs() < 1e-6
  }
}
