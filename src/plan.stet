// Decides whether a bar can be tuned, and splits the carving into cautious stages.
import ./bar { Arch, Shape, can_follow }
import ./goal { Goal }
import ./model { Model }
import ./pitch { PerMode, cents }
import ./search

// The last stage may move each pitch by this many tolerances. The model could then be wrong by half
// about that stage, and the pitch would still be no more than a tolerance from where it was aimed.
const last_stage_tolerances = 2.0

// A bar is unconfirmed if the model puts it in tune as it is, but the maker hasn't heard that.
pub type Verdict = in_tune | unconfirmed | tunable | untunable

// If the bar is untunable, `finished` is the nearest miss, and there are no stages toward it.
pub data Plan { verdict: Verdict, finished: Shape, stages: List<Shape> }

// `heard` has the three pitches, if they've all been tapped with `removed` cut.
pub fn Plan.new(model: Model, goal: Goal, removed: Shape, heard: PerMode? = none) -> Plan {
  require model.bar.allows_shape(removed)

  // The verdict is about the very depths that the maker is given.
  claim (result.verdict is not :untunable) == goal.is_met_by(model.pitches(result.finished))
  claim (result.verdict is :in_tune | :unconfirmed) == goal.is_met_by(model.pitches(removed))
  claim if result.verdict is :in_tune | :unconfirmed {
    result.finished == removed
      and (result.verdict is :in_tune) == (heard is some(pitches) and goal.is_met_by(pitches))
  }

  // Wood is only cut on the way to a bar that's in tune.
  claim if result.verdict is :tunable {
    result.stages.last() == result.finished
  } else {
    result.stages.is_empty()
  }

  // No wood is put back.
  claim removed.can_become(result.finished)
  claim every stage in result.stages {
    removed.can_become(stage) and stage.can_become(result.finished)
  }

  claim every at in 1..result.stages.size { result.stages[at - 1].can_become(result.stages[at]) }

  // The bar is never too thin or too short.
  claim model.bar.allows_shape(result.finished)
    and result.stages.all(stage => model.bar.allows_shape(stage))
  claim every stage in result.stages {
    every steps in stage.arch {
      model.bar.thickness.units - steps * model.bar.step.units >= model.bar.minimum.units
    }
  }

  claim is_cautious(removed, result.stages, result.finished)
  claim if result.verdict is :tunable { ends_gently(model, goal, removed, result.stages) }

  // Every stage cuts something, so following stage 1 again and again can't go on for ever.
  claim every at, stage in result.stages { stage != shape_before(removed, result.stages, at) }

  if goal.is_met_by(model.pitches(removed)) {
    is_confirmed = heard is some(pitches) and goal.is_met_by(pitches)
    verdict: Verdict = if is_confirmed { :in_tune } else { :unconfirmed }
    return Plan { verdict, finished: removed, stages: [] }
  }

  finished = Shape { ..removed, arch: search.best_arch(model, goal, removed) }
  if not goal.is_met_by(model.pitches(finished)) {
    return Plan { verdict: :untunable, finished, stages: [] }
  }

  Plan { verdict: :tunable, finished, stages: stages_toward(model, goal, removed, finished) }
}

// Each stage but the last takes at most half of the steps that were left before it.
spec fn is_cautious(removed: Shape, stages: [Shape], finished: Shape) -> Bool {
  every at in 0..stages.size - 1 {
    before = if at == 0 { removed.arch.sum() } else { stages[at - 1].arch.sum() }
    2 * (stages[at].arch.sum() - before) <= finished.arch.sum() - before
  }
}

spec fn shape_before(removed: Shape, stages: [Shape], at: Int) -> Shape {
  if at == 0 { removed } else { stages[at - 1] }
}

// The last stage is a single step, or moves each pitch by at most twice its tolerance.
spec fn ends_gently(model: Model, goal: Goal, removed: Shape, stages: [Shape]) -> Bool {
  last = stages.last() else return false
  if stages.size == 1 { return is_gentle(model, goal, removed, last) }
  is_gentle(model, goal, stages[stages.size - 2], last)
}

spec fn is_gentle(model: Model, goal: Goal, from: Shape, to: Shape) -> Bool {
  to.arch.sum() - from.arch.sum() <= 1 or every mode in 0..3 {
    cents(model.pitches(from)[mode], model.pitches(to)[mode]).abs() <= 2.0 * goal.tolerances[mode]
  }
}

fn stages_toward(model: Model, goal: Goal, removed: Shape, finished: Shape) -> List<Shape> {
  require removed.can_become(finished)
  claim result.last() == finished
  claim every stage in result { removed.can_become(stage) and stage.can_become(finished) }
  claim every at in 1..result.size { result[at - 1].can_become(result[at]) }
  claim is_cautious(removed, result, finished) and ends_gently(model, goal, removed, result)
  claim if removed != finished {
    every at, stage in result { stage != shape_before(removed, result, at) }
  }

  var stages = List<Shape>(), current = copy removed
  while not is_small_cut(model, goal, current, finished) {
    invariant current == if stages.is_empty() { removed } else { stages[stages.size - 1] }
    invariant every at in 1..stages.size { stages[at - 1].can_become(stages[at]) }
    invariant if removed != finished { current != finished }
    invariant every at, stage in stages { stage != shape_before(removed, stages, at) }

    current.arch = halfway(current.arch, finished.arch)
    stages.push(current)
  }

  stages.push(finished)
  stages
}

fn is_small_cut(model: Model, goal: Goal, from: Shape, to: Shape) -> Bool {
  claim if result { is_gentle(model, goal, from, to) }

  if to.arch.sum() - from.arch.sum() <= 1 { return true }
  (before, after) = (model.pitches(from), model.pitches(to))
  every mode in 0..3 {
    cents(before[mode], after[mode]).abs() <= last_stage_tolerances * goal.tolerances[mode]
  }
}

// Takes half of the steps that are left. An odd step is carried to the next station, so that when
// only one is left at each, they aren't all saved up for the last stage.
fn halfway(from: [Int], to: [Int]) -> Arch {
  require can_follow(from, to)
  claim can_follow(from, result) and can_follow(result, to)
  claim result.sum() - from.sum() == (to.sum() - from.sum()) / 2

  var arch = Arch(), carried = 0
  for at, depth in from {
    invariant 0 <= carried <= 1 and can_follow(from[..at], arch) and can_follow(arch, to[..at])
    invariant 2 * (arch.sum() - from[..at].sum()) + carried == to[..at].sum() - from[..at].sum()

    left = to[at] - depth + carried
    arch.push(depth + left / 2)
    carried = left % 2
  }

  arch
}
