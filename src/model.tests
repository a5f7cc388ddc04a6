import ./pitch { cents }
import ./samples { padauk, parabola }

const blank_tap = Tap { arch: padauk.uncut(), fundamental: 440.0 }

fn is_near(a: F64, b: F64) -> Bool { cents(a, b).abs() < 1e-6 }

test "one tap on the blank gives its overtones and its stiffness" {
  model = Model.fit(padauk, [blank_tap])
  pitches = model.pitches(padauk.uncut())
  expect is_near(pitches[0], 440.0)

  // A slender beam's ratios are 2.757 and 5.404, and shear lowers them.
  expect 2.6 < pitches[1] / pitches[0] < 2.7 and 4.8 < pitches[2] / pitches[0] < 5.0

  // The usual formula, 0.946 ρ f² L⁴ / h², gives 11.6 GPa, and leaves out a few percent for shear.
  expect 11.8 < model.stiffness() < 12.4
}

test "the model gives back what was last heard" {
  tap = Tap { arch: parabola, fundamental: 150.0, overtones: [590.0, 1400.0] }
  pitches = Model.fit(padauk, [blank_tap, tap]).pitches(parabola)
  expect is_near(pitches[0], 150.0) and is_near(pitches[1], 590.0) and is_near(pitches[2], 1400.0)
}

test "an overtone that wasn't heard follows the fundamental" {
  full = Tap { arch: parabola, fundamental: 150.0, overtones: [590.0, 1400.0] }
  partial = Tap { arch: parabola, fundamental: 153.0, overtones: [none, 1410.0] }
  pitches = Model.fit(padauk, [blank_tap, full, partial]).pitches(parabola)
  expect is_near(pitches[1], 590.0 * 1.02) and is_near(pitches[2], 1410.0)
}

test "the rates predict one more step" {
  model = Model.fit(padauk, [blank_tap])
  response = model.response(padauk.thicknesses(parabola))
  var deeper = copy parabola
  deeper[3] += 1
  for at, pitch in model.pitches(deeper) {
    expect (cents(pitch, response.pitches[at]) + 0.1 * response.rates[at][3]).abs() < 0.1
  }
}
