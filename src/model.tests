import ./pitch { cents }
import ./samples { carved, padauk, parabola }

const blank_tap = Tap { shape: padauk.blank(), fundamental: 440.0 }

fn is_near(a: F64, b: F64) -> Bool { cents(a, b).abs() < 1e-6 }

test "one tap on the blank gives its overtones and its stiffness" {
  model = Model.fit(padauk, [blank_tap])
  pitches = model.pitches(padauk.blank())
  expect is_near(pitches[0], 440.0)

  // A slender beam's ratios are 2.757 and 5.404, and shear lowers them.
  expect 2.6 < pitches[1] / pitches[0] < 2.7 and 4.8 < pitches[2] / pitches[0] < 5.0

  // The usual formula, 0.946 ρ f² L⁴ / h², gives 11.6 GPa, and leaves out a few percent for shear.
  expect 11.8 < model.stiffness() < 12.4
}

test "the model gives back what was last heard" {
  tap = Tap { shape: carved, fundamental: 150.0, overtones: [590.0, 1400.0] }
  pitches = Model.fit(padauk, [blank_tap, tap]).pitches(carved)
  expect is_near(pitches[0], 150.0) and is_near(pitches[1], 590.0) and is_near(pitches[2], 1400.0)
}

test "a tap is of the bar as long as it then was" {
  trimmed = Shape { ..carved, trim: 100 }
  before = Model.fit(padauk, [blank_tap])
  heard = before.pitches(trimmed)
  tap = Tap { shape: trimmed, fundamental: heard[0], overtones: [heard[1], heard[2]] }
  after = Model.fit(padauk, [blank_tap, tap])
  for mode, pitch in before.pitches(carved) {
    expect cents(heard[mode], pitch) > 50.0 and is_near(after.pitches(carved)[mode], pitch)
  }
}

test "an overtone that wasn't heard follows the fundamental" {
  full = Tap { shape: carved, fundamental: 150.0, overtones: [590.0, 1400.0] }
  partial = Tap { shape: carved, fundamental: 153.0, overtones: [none, 1410.0] }
  pitches = Model.fit(padauk, [blank_tap, full, partial]).pitches(carved)
  expect is_near(pitches[1], 590.0 * 1.02) and is_near(pitches[2], 1410.0)
}

test "the rates predict one more step" {
  model = Model.fit(padauk, [blank_tap])
  response = model.response(padauk.thicknesses(parabola), trim: 0)
  var deeper = copy parabola
  deeper[3] += 1
  for at, pitch in model.pitches(Shape.even(deeper)) {
    expect (cents(pitch, response.pitches[at]) + 0.1 * response.rates[at][3]).abs() < 0.1
  }
}
