import random
import ./bar { Millimeters, Step }
import ./model { Tap }
import ./samples { padauk }

fn model_of(bar: Bar) -> Model {
  Model.fit(bar, [Tap { shape: bar.blank(), fundamental: 440.0 }])
}

const c3 = Goal { fundamental: 130.81, ratios: [4.0, 10.0], tolerances: [10.0, 10.0, 10.0] }

// Makes an arch of any depth and span, from a V to a flat-topped one.
fn random_arch(edit rng: random.Rng, bar: Bar) -> Arch {
  depth = F64(bar.deepest()) * (0.2 + 0.8 * rng.float())
  span = F64(bar.station_count()) * (0.4 + 0.6 * rng.float())
  power = 1.0 + 5.0 * rng.float()
  List.filled_by(bar.station_count(), at => {
    (depth * (1.0 - (F64(at) / span).pow(power))).to_int_clamped(0, bar.deepest())
  })
}

test "if some arch has the pitches, one is found, even with most of that arch already cut" {
  step: Step = each(0.1, 0.5)
  tenths_cut = each(0, 9)
  var rng = random.new(1)
  for _ in 0..25 {
    model = model_of(Bar { ..padauk, step, length: Millimeters(200 + rng.below(400)) })
    known = random_arch(edit rng, model.bar)
    pitches = model.pitches(Shape { arch: known })
    goal = Goal {
      fundamental: pitches[0],
      ratios: [pitches[1] / pitches[0], pitches[2] / pitches[0]],
      tolerances: [3.0, 3.0, 3.0],
    }

    found = best_arch(model, goal, Shape { arch: known.map(steps => steps * tenths_cut / 10) })
    expect goal.is_met_by(model.pitches(found))
  }
}

test "whole millimeters can tune a bar, though rounding each depth alone doesn't" {
  model = model_of(Bar { ..padauk, step: 1 })
  levels =
    Objective { model, goal: c3, trim: 0, weights: [0.1, 0.1, 0.1] }.smooth_shape(padauk.uncut())
  plain = levels.map(level => (22.0 - level.exp()).round().to_int() else panic("it's a number"))
  expect not c3.is_met_by(model.pitches(Shape { arch: plain }))
  expect c3.is_met_by(model.pitches(best_arch(model, c3, padauk.blank())))
}

test "a bar with no wood to spare stays as it is" {
  model = model_of(Bar { ..padauk, minimum: 22 })
  expect best_arch(model, c3, padauk.blank()) == padauk.blank()
}

// The rule in NOTES.md, by trying every trim.
fn best_of_all_trims(model: Model, goal: Goal, from: Shape) -> Shape {
  var best = copy from, least = F64.infinity()
  for trim in from.trim..=model.bar.most_trim() {
    errors = goal.errors(model.pitches(Shape { ..from, trim }))
    miss = List.filled_by(3, mode => errors[mode].abs() / goal.tolerances[mode]).max() else 0.0
    if miss < least { (best, least) = (Shape { ..from, trim }, miss) }
  }

  best
}

test "the best trim is the one that trying them all finds" {
  step: Step = each(0.1, 0.397, 5, 10)
  var rng = random.new(2)
  for _ in 0..25 {
    model = model_of(Bar { ..padauk, step, length: Millimeters(150 + rng.below(400)) })
    most = model.bar.most_trim()
    from = Shape { arch: random_arch(edit rng, model.bar), trim: rng.below(most / 2 + 1) }

    // The goal is near the pitches of some trim, which may be too little or too much to allow.
    exact = model.pitches(Shape { ..from, trim: rng.below(most + most / 4 + 2) })
    pitches = exact.map(pitch => pitch * (0.99 + 0.02 * rng.float()))
    goal = Goal {
      fundamental: pitches[0],
      ratios: [pitches[1] / pitches[0], pitches[2] / pitches[0]],
      tolerances: per_mode(_ => 1.0 + 30.0 * rng.float()),
    }

    expect best_trim(model, goal, from) == best_of_all_trims(model, goal, from)
  }
}
