import math { pi }
import ./pitch { cents }

// Makes a beam of length 1, given its thickness at each distance from the center.
fn beam_of(thickness: fn(F64) -> F64) -> Beam { Beam(corners_of(thickness)) }

fn corners_of(thickness: fn(F64) -> F64) -> List<Corner> {
  List.filled_by(101, at => Corner {
    position: F64(at) * 0.005,
    thickness: thickness(F64(at) * 0.005),
  })
}

fn arch(x: F64) -> F64 { min(0.015 + 0.4 * x * x, 0.05) }

test "a slender, uniform beam has the textbook's pitches and still points" {
  beam = beam_of(_ => 0.0005)
  for at, wave in [4.730041, 7.853205, 10.995608] {
    exact = wave * wave * 0.0005 / 12.0.sqrt() / tau
    expect cents(beam.modes()[at].frequency, exact).abs() < 1.0
  }

  expect (0.5 - beam.still_point() - 0.2242).abs() < 0.0001
}

// An independent model: Timoshenko's differential equations, integrated from one free end to the
// other. The state is the deflection, the rotation, the bending moment and the shear force.
type State = [F64; 4]

fn slope(state: State, thickness: F64, omega: F64) -> State {
  stiffness = thickness.powi(3) / 12.0
  [
    state[1] + state[3] * 12.0 / (5.0 / 6.0 * thickness),
    state[2] / stiffness,
    -state[3] - omega * omega * stiffness * state[1],
    -omega * omega * thickness * state[0],
  ]
}

fn advanced(a: State, rate: State, dx: F64) -> State {
  [a[0] + rate[0] * dx, a[1] + rate[1] * dx, a[2] + rate[2] * dx, a[3] + rate[3] * dx]
}

fn far_end(start: State, omega: F64, thickness: fn(F64) -> F64) -> State {
  var state = start
  for at in 0..1000 {
    here = thickness(((F64(at) + 0.5) / 1000.0 - 0.5).abs())
    middle = advanced(state, slope(state, here, omega), 0.0005)
    state = advanced(state, slope(middle, here, omega), 0.001)
  }

  state
}

// This changes sign at each frequency that leaves the far end free too.
fn end_load(frequency: F64, thickness: fn(F64) -> F64) -> F64 {
  a = far_end([1.0, 0.0, 0.0, 0.0], 2.0 * pi * frequency, thickness)
  b = far_end([0.0, 1.0, 0.0, 0.0], 2.0 * pi * frequency, thickness)
  a[2] * b[3] - a[3] * b[2]
}

table Example | center: F64 | curve: F64 | blank: F64 {
  uniform     | 0.05        | 0.0        | 0.05
  stubby      | 0.2         | 0.0        | 0.2
  arched      | 0.015       | 0.4        | 0.05
  deep        | 0.01        | 1.0        | 0.1
}

test "the modes are the three lowest solutions of Timoshenko's equations, within 3 cents" {
  example = each(Example.all)
  modes = beam_of(x => example.thickness(x)).modes()

  // Walk up from far below the fundamental. The sign has to change at each mode, and nowhere else.
  var frequency = modes[0].frequency / 4.0
  var is_positive = end_load(frequency, x => example.thickness(x)) > 0.0
  for mode in modes {
    while frequency < mode.frequency / 1.0017 {
      frequency = min(frequency * 1.1, mode.frequency / 1.0017)
      expect (end_load(frequency, x => example.thickness(x)) > 0.0) == is_positive
    }

    frequency = mode.frequency * 1.0017
    is_positive = not is_positive
    expect (end_load(frequency, x => example.thickness(x)) > 0.0) == is_positive
  }
}

fn Example.thickness(self, x: F64) -> F64 { min(@center + @curve * x * x, @blank) }

test "a sensitivity is what thickening that corner really does" {
  at = each(0, 20, 45, 70, 99, 100)
  beam = beam_of(arch)
  var corners = corners_of(arch)
  corners[at].thickness += 1e-6
  thicker = Beam(corners).modes()
  for number, mode in beam.modes() {
    measured = (thicker[number].frequency / mode.frequency).ln() / 1e-6
    expect (beam.sensitivities(mode)[at] - measured).abs() < 0.002
  }
}

test "an arch moves the still points toward the ends" {
  expect beam_of(arch).still_point() > beam_of(_ => 0.05).still_point() + 0.02
}
