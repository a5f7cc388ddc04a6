import random
import ./bar { Millimeters, Step }
import ./goal { Tolerance }
import ./pitch { Hertz }
import ./samples { c3, finished_arch, model_of, padauk }

fn goal_at(pitches: [F64], tolerances: [Tolerance; 3]) -> Goal {
  Goal {
    fundamental: pitches[0],
    ratios: [pitches[1] / pitches[0], pitches[2] / pitches[0]],
    tolerances,
  }
}

// Makes an arch of any depth and span, from a V to a flat-topped one.
fn random_arch(edit rng: random.Rng, bar: Bar) -> Arch {
  depth = F64(bar.deepest()) * (0.2 + 0.8 * rng.float())
  span = F64(bar.station_count()) * (0.4 + 0.6 * rng.float())
  power = 1.0 + 5.0 * rng.float()
  List.filled_by(bar.station_count(), at => {
    (depth * (1.0 - (F64(at) / span).pow(power))).to_int_clamped(0, bar.deepest())
  })
}

test "if some arch has the pitches, one is found, even with most of that arch already cut" {
  step: Step = each(0.1, 0.5)
  tenths_cut = each(0, 9)
  var rng = random.new(1)
  for _ in 0..25 {
    model = model_of(Bar { ..padauk, step, length: Millimeters(200 + rng.below(400)) })
    known = random_arch(edit rng, model.bar)
    goal = goal_at(model.pitches(Shape.even(known)), tolerances: [3.0, 3.0, 3.0])
    found = best_arch(model, goal, Shape.even(known.map(steps => steps * tenths_cut / 10)))
    expect goal.is_met_by(model.pitches(found))
  }
}

test "whole millimeters can tune a bar, though rounding each depth alone doesn't" {
  model = model_of(Bar { ..padauk, step: 1 })
  levels =
    Objective { model, goal: c3, trim: 0, weights: [0.1, 0.1, 0.1] }.smooth_shape(padauk.uncut())
  plain = levels.map(level => (22.0 - level.exp()).round().to_int() else panic("it's a number"))
  expect not c3.is_met_by(model.pitches(Shape.even(plain)))
  expect c3.is_met_by(model.pitches(best_arch(model, c3, padauk.blank())))
}

test "a bar with no wood to spare stays as it is" {
  model = model_of(Bar { ..padauk, minimum: 22 })
  expect best_arch(model, c3, padauk.blank()) == padauk.blank()
}

// Finds the best trim alone, as README.md and NOTES.md define it, by trying every trim.
fn best_of_all_trims(model: Model, goal: Goal, from: Shape) -> Shape {
  var best = copy from, least = F64.infinity()
  for trim in from.trim..=model.bar.most_trim() {
    errors = goal.errors(model.pitches(Shape { ..from, trim }))
    miss = List.filled_by(3, mode => errors[mode].abs() / goal.tolerances[mode]).max() else 0.0
    if miss < least { (best, least) = (Shape { ..from, trim }, miss) }
  }

  best
}

test "the best trim is the one that trying them all finds" {
  step: Step = each(0.1, 0.397, 5, 10)
  var rng = random.new(2)
  for _ in 0..25 {
    model = model_of(Bar { ..padauk, step, length: Millimeters(150 + rng.below(400)) })
    most = model.bar.most_trim()
    from = Shape.even(random_arch(edit rng, model.bar), trim: rng.below(most / 2 + 1))

    // The goal is near the pitches of some trim, which may be too little or too much to allow.
    exact = model.pitches(Shape { ..from, trim: rng.below(most + most / 4 + 2) })
    pitches = exact.map(pitch => pitch * (0.99 + 0.02 * rng.float()))
    goal = goal_at(pitches, tolerances: per_mode(_ => 1.0 + 30.0 * rng.float()))
    expect best_trim(model, goal, from) == best_of_all_trims(model, goal, from)
  }
}

test "if some trim and arch have the pitches, a shape is found with no more trim than that" {
  (step, tenths_cut): (Step, Int) = each((0.1, 0), (0.1, 10), (0.5, 9))
  var rng = random.new(3)
  for _ in 0..5 {
    model = model_of(Bar { ..padauk, step, length: Millimeters(200 + rng.below(400)) })
    known = Shape.even(random_arch(edit rng, model.bar), trim: 1 + rng.below(model.bar.most_trim()))

    goal = goal_at(model.pitches(known), tolerances: [5.0; 3])
    from = Shape.even(known.printed_depths().map(steps => steps * tenths_cut / 10))
    found = least_trim_with_arch(model, goal, from) else panic("none was found")
    expect goal.is_met_by(model.pitches(found)) and found.trim <= known.trim
  }
}

// README.md says how near the least it gets.
test "the trim is at most a step more than the least for which the whole search finds an arch" {
  set_time_limit(120s)
  var gouged = copy finished_arch
  gouged[0] = 155
  (step, fundamental, arch): (Step, Hertz, Arch) =
    each((0.5, 220.0, padauk.uncut()), (1, 207.65, padauk.uncut()), (0.1, 130.81, gouged))

  (model, goal) = (model_of(Bar { ..padauk, step }), Goal { ..c3, fundamental })
  var least = 0
  while not goal.is_met_by(model.pitches(best_arch(model, goal, Shape.even(arch, trim: least)))) {
    least += 1
  }

  found = least_trim_with_arch(model, goal, Shape.even(arch)) else panic("none was found")
  expect least > 0 and least <= found.trim <= least + 1
}

test "no trim is found past the shortest" {
  (shortest, trim): (Millimeters, Int?) = each((427.4, 113), (427.401, none), (450, none))
  model = model_of(Bar { ..padauk, shortest })
  expect least_trim_with_arch(model, Goal { ..c3, fundamental: 220.0 }, padauk.blank())?.trim
    == trim
}
