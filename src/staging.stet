// Splits the way from the wood as it is to its finished shape into cautious stages.
import ./bar { Arch, Shape, Sides, can_follow }
import ./goal { Goal }
import ./model { Model }
import ./pitch { cents }

// The last trim or cut may move each pitch by this many tolerances. The model could then be wrong
// by half about that stage, and the pitch would still be no more than a tolerance from where it was
// aimed.
const last_stage_tolerances = 2.0

// Says whether `to` needs no wood that's gone, and either leaves the arch alone or cuts it evenly.
pub fn can_plan(from: Shape, to: Shape) -> Bool {
  from.can_become(to) and (to.sides == from.sides or to.is_even())
}

pub spec fn shape_before(removed: Shape, stages: [Shape], at: Int) -> Shape {
  if at == 0 { removed } else { stages[at - 1] }
}

// Trims come first, in stages of their own, so a stage heads for the finished trim or else the
// arch.
pub spec fn next_aim(before: Shape, finished: Shape) -> Shape {
  if before.trim < finished.trim { Shape { ..before, trim: finished.trim } } else { finished }
}

// A stage takes all the steps that are left if they're few enough, and otherwise half, rounded
// down. It takes more only if that's needed to even up the sides, and then does nothing else.
pub spec fn is_cautious(before: Shape, stage: Shape, aim: Shape, is_small: Bool) -> Bool {
  if is_small { return stage == aim }
  (taken, half) = (steps_between(before, stage), steps_between(before, aim) / 2)
  before.can_become(stage)
    and stage.can_become(aim)
    and stage.trim - before.trim == (aim.trim - before.trim) / 2
    and (taken == half or (taken > half and only_evens_up(before.sides, stage.sides)))
}

// The arch's steps are counted from its means, rounded up.
spec fn steps_between(from: Shape, to: Shape) -> Int {
  to.sides.rounded_means().sum() - from.sides.rounded_means().sum()
}

spec fn only_evens_up(before: Sides, after: Sides) -> Bool {
  after.left == after.right
    and after.left.size == before.left.size == before.right.size
    and every at, steps in after.left { steps == max(before.left[at], before.right[at]) }
}

// It's a single step, or moves each pitch by at most twice its tolerance.
spec fn is_gentle(model: Model, goal: Goal, from: Shape, to: Shape) -> Bool {
  steps_between(from, to) + to.trim - from.trim <= 1 or every mode in 0..3 {
    cents(model.pitches(from)[mode], model.pitches(to)[mode]).abs() <= 2.0 * goal.tolerances[mode]
  }
}

pub fn stages_toward(model: Model, goal: Goal, removed: Shape, finished: Shape) -> List<Shape> {
  require can_plan(removed, finished)
  claim every stage in result { stage.sides == removed.sides or stage.is_even() }
  claim if removed != finished { result.last() == finished }
  claim every stage in result { removed.can_become(stage) and stage.can_become(finished) }
  claim every at in 1..result.size { result[at - 1].can_become(result[at]) }
  claim every at, stage in result {
    before = shape_before(removed, result, at)
    aim = next_aim(before, finished)
    is_cautious(before, stage, aim, is_small_cut(model, goal, before, aim))
  }

  claim every at, stage in result { stage != shape_before(removed, result, at) }

  var stages = List<Shape>(), current = copy removed
  while current != finished {
    invariant current == shape_before(removed, stages, stages.size)

    current = next_stage(model, goal, current, finished)
    stages.push(current)
  }

  stages
}

fn next_stage(model: Model, goal: Goal, from: Shape, finished: Shape) -> Shape {
  require can_plan(from, finished)
  claim result.sides == from.sides or result.is_even()
  claim from.can_become(result) and result.can_become(finished)
  spec aim = next_aim(from, finished)
  claim is_cautious(from, result, aim, is_small_cut(model, goal, from, aim))
  claim if from != finished { result != from }

  to = if from.trim < finished.trim { from.trimmed_to(finished.trim) } else { finished }
  if is_small_cut(model, goal, from, to) { return to }
  if from.trim < to.trim {
    return from.trimmed_to(from.trim + (to.trim - from.trim) / 2)
  }

  (half, deeper) = (halfway(from.printed_depths(), to.printed_depths()), from.sides.deeper())
  arch = if can_follow(deeper, half) {
    half
  } else {
    halfway_from_deeper(from.printed_depths(), deeper, to.printed_depths())
  }

  stage = Shape.even(arch, from.trim)
  prove stage.sides.rounded_means() == arch
  stage
}

pub fn is_small_cut(model: Model, goal: Goal, from: Shape, to: Shape) -> Bool {
  claim result == is_gentle(model, goal, from, to)

  if to.printed_depths().sum() - from.printed_depths().sum() + to.trim - from.trim <= 1 {
    return true
  }

  (before, after) = (model.pitches(from), model.pitches(to))
  every mode in 0..3 {
    cents(before[mode], after[mode]).abs() <= last_stage_tolerances * goal.tolerances[mode]
  }
}

// Takes half of the steps that are left.
fn halfway(from: [Int], to: [Int]) -> Arch { part_way(from, to, 1, out_of: 2) }

// Takes as many steps as `halfway`, but first those that bring each side down to the deeper. If
// those are already more, it takes just them, since no cut that's alike on both sides takes fewer.
fn halfway_from_deeper(from: [Int], deeper: [Int], to: [Int]) -> Arch {
  require can_follow(from, deeper) and can_follow(deeper, to)
  claim can_follow(deeper, result) and can_follow(result, to)
  spec half = (to.sum() - from.sum()) / 2
  claim if deeper.sum() - from.sum() > half {
    result == deeper
  } else {
    result.sum() - from.sum() == half
  }

  spare = (to.sum() - from.sum()) / 2 - (deeper.sum() - from.sum())
  if spare <= 0 { return copy deeper }
  part_way(deeper, to, spare, out_of: to.sum() - deeper.sum())
}

// Takes this share of the steps that are left. Part of a step is carried to the next station, so
// that when only one is left at each, they aren't all saved up for the last stage.
fn part_way(from: [Int], to: [Int], share: Int, out_of: Int) -> Arch {
  require can_follow(from, to) and 0 <= share < out_of
  claim can_follow(from, result) and can_follow(result, to)
  claim result.sum() - from.sum() == (to.sum() - from.sum()) * share / out_of

  var arch = Arch(), carried = 0
  for at, depth in from {
    invariant 0 <= carried < out_of and can_follow(from[..at], arch) and can_follow(arch, to[..at])
    invariant out_of * (arch.sum() - from[..at].sum()) + carried
      == share * (to[..at].sum() - from[..at].sum())

    due = (to[at] - depth) * share + carried
    arch.push(depth + due / out_of)
    carried = due % out_of
  }

  arch
}
