// Decides whether a bar can be tuned, and plans the way there.
import ./bar { Shape, can_follow }
import ./goal { Goal }
import ./model { Model }
import ./pitch { PerMode }
import ./search
import ./staging { can_plan, is_cautious, is_small_cut, next_aim, shape_before, stages_toward }

// A bar is unconfirmed if the model puts it in tune as it is, but the maker hasn't heard that.
pub type Verdict = in_tune | unconfirmed | tunable | untunable(Obstacle)

// It's the sides if the means have a plan, which only the deeper sides rule out.
pub type Obstacle = no_arch | uneven_sides

// If the bar is untunable, `finished` is the nearest miss with no more trimming, and there are no
// stages toward it.
pub data Plan { verdict: Verdict, finished: Shape, stages: List<Shape> }

// `heard` has the three pitches, if they've all been tapped since the last cut.
pub fn Plan.new(model: Model, goal: Goal, removed: Shape, heard: PerMode? = none) -> Plan {
  require model.bar.allows_shape(removed)

  // The verdict is about the very depths that the maker is given.
  claim (result.verdict is not :untunable(_)) == goal.is_met_by(model.pitches(result.finished))
  claim (result.verdict is :in_tune | :unconfirmed) == goal.is_met_by(model.pitches(removed))
  claim if result.verdict is :in_tune | :unconfirmed {
    result.finished == removed
      and (result.verdict is :in_tune) == (heard is some(pitches) and goal.is_met_by(pitches))
  }

  // Wood is only cut on the way to a bar that's in tune.
  claim if result.verdict is :tunable {
    result.stages.last() == result.finished
  } else {
    result.stages.is_empty()
  }

  // No wood is put back, on either side. A nearest miss isn't cut to, and goes by the means.
  claim result.finished.sides == removed.sides
    or (result.finished.is_even()
      and can_follow(removed.sides.rounded_means(), result.finished.sides.left))
  claim removed.trim <= result.finished.trim
  claim every stage in result.stages {
    removed.can_become(stage) and stage.can_become(result.finished)
  }

  claim every at in 1..result.stages.size { result.stages[at - 1].can_become(result.stages[at]) }

  // A stage either leaves the arch as it is, or cuts both sides alike.
  claim every stage in result.stages { stage.sides == removed.sides or stage.is_even() }

  // The bar is never too thin or too short.
  claim model.bar.allows_shape(result.finished)
    and result.stages.all(stage => model.bar.allows_shape(stage))
  claim every stage in result.stages {
    every steps in stage.sides.left + stage.sides.right {
      model.bar.thickness.units - steps * model.bar.step.units >= model.bar.minimum.units
    }
  }

  claim model.bar.is_long_enough(result.finished.trim)
    and result.stages.all(stage => model.bar.is_long_enough(stage.trim))

  // The ends are trimmed only to save a bar for which no arch is found as it is.
  claim if result.finished.trim != removed.trim {
    by_means = search.best_arch(model, goal, removed.rounded_up())
    by_deeper = search.best_arch(model, goal, removed.evened_up())
    result.verdict is :tunable
      and not (goal.is_met_by(model.pitches(by_means)) and removed.can_become(by_means))
      and not goal.is_met_by(model.pitches(by_deeper))
  }

  // A bar is neither given up, nor both trimmed and cut, if trimming it as it is would do.
  claim if result.verdict is :untunable(_)
      or (result.finished.trim != removed.trim and result.finished.sides != removed.sides) {
    not goal.is_met_by(model.pitches(search.best_trim(model, goal, removed)))
  }

  // Sides that match are never blamed.
  claim if result.verdict is :untunable(:uneven_sides) { not removed.is_even() }

  claim every at, stage in result.stages {
    before = shape_before(removed, result.stages, at)
    aim = next_aim(before, result.finished)
    is_cautious(before, stage, aim, is_small_cut(model, goal, before, aim))
  }

  // Every stage cuts something, so following stage 1 again and again can't go on for ever.
  claim every at, stage in result.stages { stage != shape_before(removed, result.stages, at) }

  if goal.is_met_by(model.pitches(removed)) {
    is_confirmed = heard is some(pitches) and goal.is_met_by(pitches)
    verdict: Verdict = if is_confirmed { :in_tune } else { :unconfirmed }
    return Plan { verdict, finished: removed, stages: [] }
  }

  (verdict, finished) = find_shape(model, goal, removed)
  if verdict is :untunable(_) { return Plan { verdict, finished, stages: [] } }

  stages = stages_toward(model, goal, removed, finished)
  prove model.bar.allows_shape(finished)
  prove every stage in stages { model.bar.allows(stage.sides.left) }
  prove every stage in stages { model.bar.allows(stage.sides.right) }
  Plan { verdict, finished, stages }
}

// Tries a cut alone, then a trim alone, and then both. A cut is the means' own, if that reaches
// both sides.
fn find_shape(model: Model, goal: Goal, removed: Shape) -> (Verdict, Shape) {
  require model.bar.allows_shape(removed)
  proved require not goal.is_met_by(model.pitches(removed))
  spec shape = result.1
  claim result.0 is :tunable | :untunable(_)
  claim (result.0 is :tunable) == goal.is_met_by(model.pitches(shape))
  claim model.bar.allows_shape(shape)
  claim if result.0 is :tunable { can_plan(removed, shape) } else { shape.trim == removed.trim }
  claim shape.sides == removed.sides
    or (shape.is_even() and can_follow(removed.sides.rounded_means(), shape.sides.left))

  claim if shape.trim != removed.trim {
    by_means = search.best_arch(model, goal, removed.rounded_up())
    by_deeper = search.best_arch(model, goal, removed.evened_up())
    not (goal.is_met_by(model.pitches(by_means)) and removed.can_become(by_means))
      and not goal.is_met_by(model.pitches(by_deeper))
  }

  claim if result.0 is not :tunable
      or (shape.trim != removed.trim and shape.sides != removed.sides) {
    not goal.is_met_by(model.pitches(search.best_trim(model, goal, removed)))
  }

  claim if result.0 is :untunable(:uneven_sides) { not removed.is_even() }

  (means, evened) = (removed.rounded_up(), removed.evened_up())
  prove means.sides.left == removed.sides.rounded_means()
  prove can_follow(means.sides.left, evened.sides.left)
  prove if removed.is_even() { means.sides.left == removed.sides.left }
  by_means = search.best_arch(model, goal, means)
  if is_tuned(model, goal, by_means) and removed.can_become(by_means) {
    return (:tunable, by_means)
  }

  by_deeper = if evened == means { by_means } else { search.best_arch(model, goal, evened) }
  if is_tuned(model, goal, by_deeper) { return (:tunable, by_deeper) }

  trimmed = search.best_trim(model, goal, removed)
  if is_tuned(model, goal, trimmed) { return (:tunable, trimmed) }

  if not is_tuned(model, goal, by_means) {
    trimmed_means = search.least_trim_with_arch(model, goal, means)
      else return (:untunable(:no_arch), search.nearer(model, goal, removed, by_means))
    if removed.can_become(trimmed_means) { return (:tunable, trimmed_means) }
  }

  // The means have a plan, but it's shallower than a side.
  trimmed_evened = search.best_trim(model, goal, evened)
  if is_tuned(model, goal, trimmed_evened) { return (:tunable, trimmed_evened) }
  trimmed_deeper = search.least_trim_with_arch(model, goal, evened)
    else return (:untunable(:uneven_sides), by_deeper)
  (:tunable, trimmed_deeper)
}

fn is_tuned(model: Model, goal: Goal, shape: Shape) -> Bool { goal.is_met_by(model.pitches(shape)) }
