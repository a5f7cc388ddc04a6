// Decides whether a bar can be tuned, and chooses its finished shape. staging.stet splits the way
// there into stages.
import ./bar { Shape, can_follow }
import ./goal { Goal }
import ./model { Model }
import ./pitch { PerMode }
import ./search { is_tuned }
import ./staging { can_plan, is_cautious, is_small_cut, next_aim, shape_before, stages_toward }

// A bar is unconfirmed if the model puts it in tune as it is, but the maker hasn't heard that.
pub type Verdict = in_tune | unconfirmed | tunable | untunable(Obstacle)

// It's the sides if the means have a plan, which only the deeper sides rule out.
pub type Obstacle = no_arch | uneven_sides

// If the bar is untunable, `finished` is the nearest miss with no more trimming, and there are no
// stages toward it.
pub data Plan { verdict: Verdict, finished: Shape, stages: List<Shape> }

// `heard` has the three pitches, if they've all been tapped since the last cut.
pub fn Plan.new(model: Model, goal: Goal, removed: Shape, heard: PerMode? = none) -> Plan {
  require model.bar.allows_shape(removed)

  // The verdict is about the very depths that the maker is given.
  claim (result.verdict is not :untunable(_)) == goal.is_met_by(model.pitches(result.finished))
  claim (result.verdict is :in_tune | :unconfirmed) == goal.is_met_by(model.pitches(removed))
  claim if result.verdict is :in_tune | :unconfirmed {
    result.finished == removed
      and (result.verdict is :in_tune) == (heard is some(pitches) and goal.is_met_by(pitches))
  }

  // Wood is only cut on the way to a bar that's in tune.
  claim if result.verdict is :tunable {
    result.stages.last() == result.finished
  } else {
    result.stages.is_empty()
  }

  // No wood is put back, on either side. A nearest miss isn't cut to, and goes by the means.
  claim result.finished.sides == removed.sides
    or (result.finished.is_even()
      and can_follow(removed.sides.rounded_means(), result.finished.sides.left))
  claim removed.trim <= result.finished.trim
  claim every stage in result.stages {
    removed.can_become(stage) and stage.can_become(result.finished)
  }

  claim every at in 1..result.stages.size { result.stages[at - 1].can_become(result.stages[at]) }

  // A stage either leaves the arch as it is, or cuts both sides alike.
  claim every stage in result.stages { stage.sides == removed.sides or stage.is_even() }

  // The bar is never too thin or too short.
  claim model.bar.allows_shape(result.finished)
    and result.stages.all(stage => model.bar.allows_shape(stage))
  claim every stage in result.stages {
    every steps in stage.sides.left + stage.sides.right {
      model.bar.thickness.units - steps * model.bar.step.units >= model.bar.minimum.units
    }
  }

  claim model.bar.is_long_enough(result.finished.trim)
    and result.stages.all(stage => model.bar.is_long_enough(stage.trim))

  // The ends are trimmed only to save a bar for which no arch is found as it is.
  claim if result.finished.trim != removed.trim {
    means_cut = search.best_arch(model, goal, removed.rounded_up())
    deeper_cut = search.best_arch(model, goal, removed.evened_up())
    result.verdict is :tunable
      and not (goal.is_met_by(model.pitches(means_cut)) and removed.can_become(means_cut))
      and not goal.is_met_by(model.pitches(deeper_cut))
  }

  // A bar is neither given up, nor both trimmed and cut, if trimming it as it is would do.
  claim if result.verdict is :untunable(_)
      or (result.finished.trim != removed.trim and result.finished.sides != removed.sides) {
    not goal.is_met_by(model.pitches(search.best_trim(model, goal, removed)))
  }

  // Sides that match are never blamed.
  claim if result.verdict is :untunable(:uneven_sides) { not removed.is_even() }

  claim every at, stage in result.stages {
    before = shape_before(removed, result.stages, at)
    aim = next_aim(before, result.finished)
    is_cautious(before, stage, aim, is_small_cut(model, goal, before, aim))
  }

  // Every stage cuts something, so following stage 1 again and again can't go on for ever.
  claim every at, stage in result.stages { stage != shape_before(removed, result.stages, at) }

  if is_tuned(model, goal, removed) {
    is_confirmed = heard is some(pitches) and goal.is_met_by(pitches)
    verdict: Verdict = if is_confirmed { :in_tune } else { :unconfirmed }
    return Plan { verdict, finished: removed, stages: [] }
  }

  (verdict, finished) = find_shape(model, goal, removed)
  if verdict is :untunable(_) { return Plan { verdict, finished, stages: [] } }

  stages = stages_toward(model, goal, removed, finished)

  // Each side of a stage lies between two that the bar allows.
  prove every stage in stages {
    model.bar.allows(stage.sides.left) and model.bar.allows(stage.sides.right)
  }

  Plan { verdict, finished, stages }
}

// Takes the first of three ways that tunes the bar: a cut alone, a trim alone, or a trim and then a
// cut. If none does, the shape is the nearest miss with no more trimming.
fn find_shape(model: Model, goal: Goal, removed: Shape) -> (Verdict, Shape) {
  require model.bar.allows_shape(removed)
  proved require not goal.is_met_by(model.pitches(removed))
  spec shape = result.1
  claim result.0 is :tunable | :untunable(_)
  claim (result.0 is :tunable) == goal.is_met_by(model.pitches(shape))
  claim model.bar.allows_shape(shape)
  claim if result.0 is :tunable { can_plan(removed, shape) } else { shape.trim == removed.trim }
  claim shape.sides == removed.sides
    or (shape.is_even() and can_follow(removed.sides.rounded_means(), shape.sides.left))

  claim if shape.trim != removed.trim {
    means_cut = search.best_arch(model, goal, removed.rounded_up())
    deeper_cut = search.best_arch(model, goal, removed.evened_up())
    not (goal.is_met_by(model.pitches(means_cut)) and removed.can_become(means_cut))
      and not goal.is_met_by(model.pitches(deeper_cut))
  }

  claim if result.0 is not :tunable
      or (shape.trim != removed.trim and shape.sides != removed.sides) {
    not goal.is_met_by(model.pitches(search.best_trim(model, goal, removed)))
  }

  claim if result.0 is :untunable(:uneven_sides) { not removed.is_even() }

  (rounded, evened) = (removed.rounded_up(), removed.evened_up())
  prove rounded.sides.left == removed.sides.rounded_means()
  prove can_follow(rounded.sides.left, evened.sides.left)
  prove if removed.is_even() { rounded.sides.left == removed.sides.left }

  // The first way is a cut alone. The search starts from the means, so that a bar with pairs gets
  // the plan that an even one would, wherever that puts back no wood.
  means_cut = search.best_arch(model, goal, rounded)
  if removed.can_become(means_cut) and is_tuned(model, goal, means_cut) {
    return (:tunable, means_cut)
  }

  // A cut from the deeper sides never puts back wood. The same depths aren't searched twice.
  deeper_cut = if evened == rounded { means_cut } else { search.best_arch(model, goal, evened) }
  if is_tuned(model, goal, deeper_cut) { return (:tunable, deeper_cut) }

  // The second way leaves the arch as it is, even if its sides differ.
  if trim_alone(model, goal, removed) is some(trimmed) { return (:tunable, trimmed) }

  // The third way takes wood from both the ends and the arch, so it comes last.
  trim_and_cut(model, goal, removed, means_cut, deeper_cut)
}

// Returns the best trim that leaves the arch as it is, if that's in tune.
fn trim_alone(model: Model, goal: Goal, from: Shape) -> Shape? {
  trimmed = search.best_trim(model, goal, from)
  if is_tuned(model, goal, trimmed) { trimmed } else { none }
}

// Finds a trim and a cut that tune the bar, or else says why it's untunable. The two cuts that it's
// given are the best with no more trimming, from the means and from the deeper sides.
fn trim_and_cut(
  model: Model,
  goal: Goal,
  removed: Shape,
  means_cut: Shape,
  deeper_cut: Shape,
) -> (Verdict, Shape) {
  proved require model.bar.allows_shape(removed) and model.bar.allows_shape(means_cut)
  proved require means_cut.is_even() and means_cut.trim == removed.trim
  proved require can_follow(removed.sides.rounded_means(), means_cut.sides.left)
  spec shape = result.1
  claim match result.0 {
    :tunable => goal.is_met_by(model.pitches(shape))
      and model.bar.allows_shape(shape)
      and can_plan(removed, shape)
      and shape.is_even()
      and can_follow(removed.sides.rounded_means(), shape.sides.left)
    :untunable(:no_arch) => not goal.is_met_by(model.pitches(means_cut))
      and (identical(shape, removed) or identical(shape, means_cut))
    :untunable(:uneven_sides) => identical(shape, deeper_cut) and not removed.is_even()
    :in_tune | :unconfirmed => false
  }

  // If the means' cut is in tune, and only a side ruled it out, the means need no trim.
  means_plan: Shape? = if is_tuned(model, goal, means_cut) {
    copy means_cut
  } else {
    search.least_trim_with_arch(model, goal, removed.rounded_up())
  }

  match means_plan {
    // The deeper sides have no more wood to work with than the means, so they aren't tried.
    none => (:untunable(:no_arch), search.nearer(model, goal, removed, means_cut))
    some(trimmed) if removed.can_become(trimmed) => (:tunable, trimmed)

    // The means have a plan, but it's shallower than a side.
    some(_) => match trim_for_deeper_sides(model, goal, removed) {
      some(trimmed) => (:tunable, trimmed)
      none => (:untunable(:uneven_sides), deeper_cut)
    }
  }
}

// The sides have to be evened up in any case. As with an even bar, a trim that needs no other cut
// comes before one that needs a new arch.
fn trim_for_deeper_sides(model: Model, goal: Goal, removed: Shape) -> Shape? {
  evened = removed.evened_up()
  trim_alone(model, goal, evened) else search.least_trim_with_arch(model, goal, evened)
}
