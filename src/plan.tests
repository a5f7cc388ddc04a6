import ./bar { Bar, Step }
import ./pitch { cents }
import ./samples { c3, model_of, padauk }

// An overtone may rise a little, if a stage only lightens a place where that mode doesn't bend.
test "every stage lowers the fundamental, and none takes a pitch flat" {
  step: Step = each(0.1, 0.5)
  model = model_of(Bar { ..padauk, step })
  plan = Plan(model, c3, padauk.blank())
  expect plan.verdict is :tunable and 4 <= plan.stages.size <= 10

  var before = model.pitches(padauk.blank())
  for stage in plan.stages {
    after = model.pitches(stage)
    expect after[0] < before[0] and c3.errors(after).all(error => error >= -10.0)
    before = after
  }
}

test "a finished bar is left alone" {
  model = model_of(padauk)
  finished = Plan(model, c3, padauk.blank()).finished
  heard = model.pitches(finished)
  expect Plan(model, c3, finished, heard) == Plan { verdict: :in_tune, finished, stages: [] }
  expect Plan(model, c3, finished) == Plan { verdict: :unconfirmed, finished, stages: [] }
}

test "a note that's out of reach gets no cuts" {
  plan = Plan(model_of(padauk), Goal { ..c3, fundamental: each(65.41, 523.25) }, padauk.blank())
  expect plan.verdict is :untunable(_) and plan.stages.is_empty()
}

test "a bar that's been cut too deep can't be tuned without trimming" {
  model = model_of(Bar { ..padauk, shortest: 450 })
  too_deep = Plan(model, c3, padauk.blank()).finished.printed_depths().map(steps => steps + 5)
  expect Plan(model, c3, Shape.even(too_deep)).verdict is :untunable(_)
}

test "a tool that's too coarse makes a tunable bar untunable" {
  expect Plan(model_of(Bar { ..padauk, step: 8 }), c3, padauk.blank()).verdict is :untunable(_)
}

test "the last stage moves no pitch by more than twice its tolerance" {
  tolerance = each(5.0, 10.0, 25.0)
  model = model_of(padauk)
  stages = Plan(model, Goal { ..c3, tolerances: [tolerance; 3] }, padauk.blank()).stages
  before = model.pitches(stages[stages.size - 2])
  for mode, pitch in model.pitches(stages[stages.size - 1]) {
    expect cents(before[mode], pitch).abs() <= 2.0 * tolerance
  }
}

test "a blank that's a little too long is trimmed first, and then cut" {
  (model, a3) = (model_of(padauk), Goal { ..c3, fundamental: 220.0 })
  plan = Plan(model, a3, padauk.blank())
  expect plan.verdict is :tunable and a3.is_met_by(model.pitches(plan.finished))
  expect plan.stages[..5] == [56, 84, 98, 105, 113].map(trim => padauk.blank().trimmed_to(trim))

  // The cuts are the ones that the trimmed blank would get.
  expect plan.stages[5..] == Plan(model, a3, plan.stages[4]).stages
}

test "trimming alone is chosen over a smaller trim that needs a cut too" {
  model = model_of(padauk)
  too_deep =
    Shape.even(Plan(model, c3, padauk.blank()).finished.printed_depths().map(steps => steps + 1))

  finished = Plan(model, c3, too_deep).finished
  with_cut = search.least_trim_with_arch(model, c3, too_deep) else panic("none was found")
  expect finished.printed_depths() == too_deep.printed_depths() and with_cut.trim < finished.trim
}
