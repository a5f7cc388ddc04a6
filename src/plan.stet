// Decides whether a bar can be tuned, and splits the carving into cautious stages.
import ./bar { Arch, Shape, Sides, can_follow }
import ./goal { Goal }
import ./model { Model }
import ./pitch { PerMode, cents }
import ./search

// The last trim or cut may move each pitch by this many tolerances. The model could then be wrong
// by half about that stage, and the pitch would still be no more than a tolerance from where it was
// aimed.
const last_stage_tolerances = 2.0

// A bar is unconfirmed if the model puts it in tune as it is, but the maker hasn't heard that.
pub type Verdict = in_tune | unconfirmed | tunable | untunable

// If the bar is untunable, `finished` is the nearest miss with no more trimming, and there are no
// stages toward it. It `is_too_uneven` if its means have a plan, which only its deeper sides rule
// out.
pub data Plan {
  verdict: Verdict,
  finished: Shape,
  stages: List<Shape>,
  is_too_uneven: Bool = false,
}

// A shape that's in tune, or else the nearest miss with no more trimming.
type Finding = tuned(Shape) | missed(Shape) | too_uneven(Shape)

// `heard` has the three pitches, if they've all been tapped since the last cut.
pub fn Plan.new(model: Model, goal: Goal, removed: Shape, heard: PerMode? = none) -> Plan {
  require model.bar.allows_shape(removed)

  // The verdict is about the very depths that the maker is given.
  claim (result.verdict is not :untunable) == goal.is_met_by(model.pitches(result.finished))
  claim (result.verdict is :in_tune | :unconfirmed) == goal.is_met_by(model.pitches(removed))
  claim if result.verdict is :in_tune | :unconfirmed {
    result.finished == removed
      and (result.verdict is :in_tune) == (heard is some(pitches) and goal.is_met_by(pitches))
  }

  // Wood is only cut on the way to a bar that's in tune.
  claim if result.verdict is :tunable {
    result.stages.last() == result.finished
  } else {
    result.stages.is_empty()
  }

  // No wood is put back, on either side. A nearest miss isn't cut to, and goes by the means.
  claim result.finished.sides == removed.sides
    or (result.finished.is_even()
      and can_follow(removed.sides.rounded_means(), result.finished.sides.left))
  claim removed.trim <= result.finished.trim
  claim every stage in result.stages {
    removed.can_become(stage) and stage.can_become(result.finished)
  }

  claim every at in 1..result.stages.size { result.stages[at - 1].can_become(result.stages[at]) }

  // A stage either leaves the arch as it is, or cuts both sides alike.
  claim every stage in result.stages { stage.sides == removed.sides or stage.is_even() }

  // The bar is never too thin or too short.
  claim model.bar.allows_shape(result.finished)
    and result.stages.all(stage => model.bar.allows_shape(stage))
  claim every stage in result.stages {
    every steps in stage.sides.left + stage.sides.right {
      model.bar.thickness.units - steps * model.bar.step.units >= model.bar.minimum.units
    }
  }

  claim model.bar.is_long_enough(result.finished.trim)
    and result.stages.all(stage => model.bar.is_long_enough(stage.trim))

  // The ends are trimmed only to save a bar for which no arch is found as it is.
  claim if result.finished.trim != removed.trim {
    by_means = search.best_arch(model, goal, removed.rounded_up())
    by_deeper = search.best_arch(model, goal, removed.evened_up())
    result.verdict is :tunable
      and not (goal.is_met_by(model.pitches(by_means)) and removed.can_become(by_means))
      and not goal.is_met_by(model.pitches(by_deeper))
  }

  // A bar is neither given up, nor both trimmed and cut, if trimming it as it is would do.
  claim if result.verdict is :untunable
      or (result.finished.trim != removed.trim and result.finished.sides != removed.sides) {
    not goal.is_met_by(model.pitches(search.best_trim(model, goal, removed)))
  }

  // Sides that match are never blamed.
  claim if result.is_too_uneven { result.verdict is :untunable and not removed.is_even() }

  claim every at, stage in result.stages {
    before = shape_before(removed, result.stages, at)
    aim = next_aim(before, result.finished)
    is_cautious(before, stage, aim, is_small_cut(model, goal, before, aim))
  }

  // Every stage cuts something, so following stage 1 again and again can't go on for ever.
  claim every at, stage in result.stages { stage != shape_before(removed, result.stages, at) }

  if goal.is_met_by(model.pitches(removed)) {
    is_confirmed = heard is some(pitches) and goal.is_met_by(pitches)
    verdict: Verdict = if is_confirmed { :in_tune } else { :unconfirmed }
    return Plan { verdict, finished: removed, stages: [] }
  }

  match find_shape(model, goal, removed) {
    :tuned(finished) => {
      stages = stages_toward(model, goal, removed, finished)
      prove model.bar.allows_shape(finished)
      prove every stage in stages { model.bar.allows(stage.sides.left) }
      prove every stage in stages { model.bar.allows(stage.sides.right) }
      Plan { verdict: :tunable, finished, stages }
    }
    :missed(finished) => Plan { verdict: :untunable, finished, stages: [] }
    :too_uneven(finished) => Plan { verdict: :untunable, finished, stages: [], is_too_uneven: true }
  }
}

// Says whether `to` needs no wood that's gone, and either leaves the arch alone or cuts it evenly.
fn can_plan(from: Shape, to: Shape) -> Bool {
  from.can_become(to) and (to.sides == from.sides or to.is_even())
}

spec fn Finding.shape(self) -> Shape {
  match self {
    :tuned(shape) | :missed(shape) | :too_uneven(shape) => shape
  }
}

// Tries a cut alone, then a trim alone, and then both. A cut is the means' own, if that reaches
// both sides.
fn find_shape(model: Model, goal: Goal, removed: Shape) -> Finding {
  require model.bar.allows_shape(removed)
  proved require not goal.is_met_by(model.pitches(removed))
  spec shape = result.shape()
  claim (result is :tuned(_)) == goal.is_met_by(model.pitches(shape))
  claim model.bar.allows_shape(shape)
  claim if result is :tuned(_) { can_plan(removed, shape) } else { shape.trim == removed.trim }
  claim shape.sides == removed.sides
    or (shape.is_even() and can_follow(removed.sides.rounded_means(), shape.sides.left))

  claim if shape.trim != removed.trim {
    by_means = search.best_arch(model, goal, removed.rounded_up())
    by_deeper = search.best_arch(model, goal, removed.evened_up())
    not (goal.is_met_by(model.pitches(by_means)) and removed.can_become(by_means))
      and not goal.is_met_by(model.pitches(by_deeper))
  }

  claim if result is not :tuned(_)
      or (shape.trim != removed.trim and shape.sides != removed.sides) {
    not goal.is_met_by(model.pitches(search.best_trim(model, goal, removed)))
  }

  claim if result is :too_uneven(_) { not removed.is_even() }

  (means, evened) = (removed.rounded_up(), removed.evened_up())
  prove means.sides.left == removed.sides.rounded_means()
  prove can_follow(means.sides.left, evened.sides.left)
  prove if removed.is_even() { means.sides.left == removed.sides.left }
  by_means = search.best_arch(model, goal, means)
  if is_tuned(model, goal, by_means) and removed.can_become(by_means) { return :tuned(by_means) }
  by_deeper = if evened == means { by_means } else { search.best_arch(model, goal, evened) }
  if is_tuned(model, goal, by_deeper) { return :tuned(by_deeper) }

  trimmed = search.best_trim(model, goal, removed)
  if is_tuned(model, goal, trimmed) { return :tuned(trimmed) }

  if not is_tuned(model, goal, by_means) {
    trimmed_means = search.least_trim_with_arch(model, goal, means)
      else return :missed(search.nearer(model, goal, removed, by_means))
    if removed.can_become(trimmed_means) { return :tuned(trimmed_means) }
  }

  // The means have a plan, but it's shallower than a side.
  trimmed_evened = search.best_trim(model, goal, evened)
  if is_tuned(model, goal, trimmed_evened) { return :tuned(trimmed_evened) }
  :tuned(search.least_trim_with_arch(model, goal, evened) else return :too_uneven(by_deeper))
}

fn is_tuned(model: Model, goal: Goal, shape: Shape) -> Bool { goal.is_met_by(model.pitches(shape)) }

spec fn shape_before(removed: Shape, stages: [Shape], at: Int) -> Shape {
  if at == 0 { removed } else { stages[at - 1] }
}

// Trims come first, in stages of their own, so a stage heads for the finished trim or else the
// arch.
spec fn next_aim(before: Shape, finished: Shape) -> Shape {
  if before.trim < finished.trim { Shape { ..before, trim: finished.trim } } else { finished }
}

// A stage takes all the steps that are left if they're few enough, and otherwise half, rounded
// down. It takes more only if that's needed to even up the sides, and then does nothing else.
spec fn is_cautious(before: Shape, stage: Shape, aim: Shape, is_small: Bool) -> Bool {
  if is_small { return stage == aim }
  (taken, half) = (steps_between(before, stage), steps_between(before, aim) / 2)
  before.can_become(stage)
    and stage.can_become(aim)
    and stage.trim - before.trim == (aim.trim - before.trim) / 2
    and (taken == half or (taken > half and only_evens_up(before.sides, stage.sides)))
}

// The arch's steps are counted from its means, rounded up.
spec fn steps_between(from: Shape, to: Shape) -> Int {
  to.sides.rounded_means().sum() - from.sides.rounded_means().sum()
}

spec fn only_evens_up(before: Sides, after: Sides) -> Bool {
  after.left == after.right
    and after.left.size == before.left.size == before.right.size
    and every at, steps in after.left { steps == max(before.left[at], before.right[at]) }
}

// It's a single step, or moves each pitch by at most twice its tolerance.
spec fn is_gentle(model: Model, goal: Goal, from: Shape, to: Shape) -> Bool {
  steps_between(from, to) + to.trim - from.trim <= 1 or every mode in 0..3 {
    cents(model.pitches(from)[mode], model.pitches(to)[mode]).abs() <= 2.0 * goal.tolerances[mode]
  }
}

fn stages_toward(model: Model, goal: Goal, removed: Shape, finished: Shape) -> List<Shape> {
  require can_plan(removed, finished)
  claim every stage in result { stage.sides == removed.sides or stage.is_even() }
  claim if removed != finished { result.last() == finished }
  claim every stage in result { removed.can_become(stage) and stage.can_become(finished) }
  claim every at in 1..result.size { result[at - 1].can_become(result[at]) }
  claim every at, stage in result {
    before = shape_before(removed, result, at)
    aim = next_aim(before, finished)
    is_cautious(before, stage, aim, is_small_cut(model, goal, before, aim))
  }

  claim every at, stage in result { stage != shape_before(removed, result, at) }

  var stages = List<Shape>(), current = copy removed
  while current != finished {
    invariant current == shape_before(removed, stages, stages.size)

    current = next_stage(model, goal, current, finished)
    stages.push(current)
  }

  stages
}

fn next_stage(model: Model, goal: Goal, from: Shape, finished: Shape) -> Shape {
  require can_plan(from, finished)
  claim result.sides == from.sides or result.is_even()
  claim from.can_become(result) and result.can_become(finished)
  spec aim = next_aim(from, finished)
  claim is_cautious(from, result, aim, is_small_cut(model, goal, from, aim))
  claim if from != finished { result != from }

  to = if from.trim < finished.trim { from.trimmed_to(finished.trim) } else { finished }
  if is_small_cut(model, goal, from, to) { return to }
  if from.trim < to.trim {
    return from.trimmed_to(from.trim + (to.trim - from.trim) / 2)
  }

  (half, deeper) = (halfway(from.printed_depths(), to.printed_depths()), from.sides.deeper())
  arch = if can_follow(deeper, half) {
    half
  } else {
    halfway_from_deeper(from.printed_depths(), deeper, to.printed_depths())
  }

  stage = Shape.even(arch, from.trim)
  prove stage.sides.rounded_means() == arch
  stage
}

fn is_small_cut(model: Model, goal: Goal, from: Shape, to: Shape) -> Bool {
  claim result == is_gentle(model, goal, from, to)

  if to.printed_depths().sum() - from.printed_depths().sum() + to.trim - from.trim <= 1 {
    return true
  }

  (before, after) = (model.pitches(from), model.pitches(to))
  every mode in 0..3 {
    cents(before[mode], after[mode]).abs() <= last_stage_tolerances * goal.tolerances[mode]
  }
}

// Takes half of the steps that are left.
fn halfway(from: [Int], to: [Int]) -> Arch { part_way(from, to, 1, out_of: 2) }

// Takes as many steps as `halfway`, but first those that bring each side down to the deeper. If
// those are already more, it takes just them, since no cut that's alike on both sides takes fewer.
fn halfway_from_deeper(from: [Int], deeper: [Int], to: [Int]) -> Arch {
  require can_follow(from, deeper) and can_follow(deeper, to)
  claim can_follow(deeper, result) and can_follow(result, to)
  spec half = (to.sum() - from.sum()) / 2
  claim if deeper.sum() - from.sum() > half {
    result == deeper
  } else {
    result.sum() - from.sum() == half
  }

  spare = (to.sum() - from.sum()) / 2 - (deeper.sum() - from.sum())
  if spare <= 0 { return copy deeper }
  part_way(deeper, to, spare, out_of: to.sum() - deeper.sum())
}

// Takes this share of the steps that are left. Part of a step is carried to the next station, so
// that when only one is left at each, they aren't all saved up for the last stage.
fn part_way(from: [Int], to: [Int], share: Int, out_of: Int) -> Arch {
  require can_follow(from, to) and 0 <= share < out_of
  claim can_follow(from, result) and can_follow(result, to)
  claim result.sum() - from.sum() == (to.sum() - from.sum()) * share / out_of

  var arch = Arch(), carried = 0
  for at, depth in from {
    invariant 0 <= carried < out_of and can_follow(from[..at], arch) and can_follow(arch, to[..at])
    invariant out_of * (arch.sum() - from[..at].sum()) + carried
      == share * (to[..at].sum() - from[..at].sum())

    due = (to[at] - depth) * share + carried
    arch.push(depth + due / out_of)
    carried = due % out_of
  }

  arch
}
