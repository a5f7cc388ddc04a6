// Finds an arch of whole tool steps whose pitches are as near to the goal as it can get them.
//
// Rounding each depth by itself would spoil the tuning, since one step can be worth many cents. So
// the stations are rounded one at a time, with the rest making up for each, and then nudged. If
// that doesn't tune the bar, the search roams among the arches nearby.
part search_roaming, search_trimming

import ./bar { Arch, Bar, Shape, can_follow }
import ./goal { Goal }
import ./least_squares { Bounds, Residual, dot }
import ./model { Model }
import ./pitch { PerMode, per_mode }
import ./shaping { Objective }

const max_attempts = 8
const max_nudges = 100

// After a failed attempt, each mode's cost is multiplied by this plus its miss over the average.
// Without it, a mode that happened to be exact would count for nothing in the next attempt.
const least_cost_factor = 0.25

// A new depth for a station, one step from its old one.
data Nudge { station: Int, steps: Int }

// Returns an even shape that reaches both sides of `from`. The search is local, so it may miss one
// that's in tune, and its caller has to judge the result. `moves` limits the roaming.
pub fn best_arch(model: Model, goal: Goal, from: Shape, moves: Int = max_moves) -> Shape {
  require model.bar.allows_shape(from)
  claim model.bar.allows_shape(result) and from.can_become(result)
  claim result.is_even() and result.trim == from.trim

  deeper_sides = from.sides.deeper()
  var best = copy deeper_sides, best_miss = worst(misses(model, goal, from.evened_up()))
  var emphasis: PerMode = [1.0, 1.0, 1.0]
  for _ in 0..max_attempts {
    weights: PerMode = per_mode(mode => emphasis[mode] / goal.tolerances[mode])
    objective = Objective { model, goal, trim: from.trim, weights }
    arch = nudged(objective, deeper_sides, rounded(objective, deeper_sides))
    missed = misses(model, goal, Shape.even(arch, from.trim)).map(miss => miss.abs())
    if worst(missed) < best_miss {
      best = arch
      best_miss = worst(missed)
    }

    if best_miss <= 1.0 { return Shape.even(best, from.trim) }

    // Least squares can leave one mode out of tolerance while the others have room to spare. So the
    // next attempt gives more weight to the modes that missed by most. A cost goes by the square of
    // its weight.
    average = missed.sum() / 3.0
    for mode, edit weight in emphasis {
      weight *= (least_cost_factor + missed[mode] / average).sqrt()
    }
  }

  Shape.even(roamed(in_tolerances(model, goal, from.trim), deeper_sides, best, moves), from.trim)
}

pub fn is_tuned(model: Model, goal: Goal, shape: Shape) -> Bool {
  goal.is_met_by(model.pitches(shape))
}

// Returns the shape whose worst pitch is fewer tolerances from its target, or the first in a tie.
pub fn nearer(model: Model, goal: Goal, first: Shape, second: Shape) -> Shape {
  claim identical(result, first) or identical(result, second)

  if worst(misses(model, goal, second)) < worst(misses(model, goal, first)) {
    second
  } else {
    first
  }
}

// Returns how many tolerances sharp each pitch is.
fn misses(model: Model, goal: Goal, shape: Shape) -> PerMode {
  errors = goal.errors(model.pitches(shape))
  per_mode(mode => errors[mode] / goal.tolerances[mode])
}

fn worst(errors: [F64]) -> F64 { max(errors[0].abs(), max(errors[1].abs(), errors[2].abs())) }

// With these weights, each error is measured in tolerances.
fn in_tolerances(model: Model, goal: Goal, trim: Int) -> Objective {
  Objective { model, goal, trim, weights: per_mode(mode => 1.0 / goal.tolerances[mode]) }
}

// Says whether the best unrounded shape still misses. Three errors that are each within one
// tolerance can't cost more than 3.
fn is_out_of_reach(objective: Objective, nearest: [F64]) -> Bool {
  least_squares.cost(objective.tuning(nearest)) > 3.0
}

// The thinnest stations go first, since a step matters most there.
fn rounded(objective: Objective, deeper_sides: [Int]) -> Arch {
  require objective.model.bar.allows(deeper_sides)
  claim objective.model.bar.allows(result) and can_follow(deeper_sides, result)

  bar = objective.model.bar
  var arch = copy deeper_sides
  var levels = objective.smooth_shape(deeper_sides), bounds = objective.bounds(deeper_sides)
  for station in List.filled_by(arch.size, at => at).sorted_by(at => levels[at]) {
    steps = (F64(bar.thickness) - levels[station].exp()) / F64(bar.step)
    arch[station] = steps.round().to_int_clamped(deeper_sides[station], bar.deepest())
    level = objective.levels(arch)[station]
    bounds[station] = Bounds { low: level, high: level }
    levels = objective.improve(levels, bounds)
  }

  arch
}

// Keeps making the most promising small change, for as long as that really helps.
fn nudged(objective: Objective, deeper_sides: [Int], start: [Int]) -> Arch {
  require objective.model.bar.allows(start) and can_follow(deeper_sides, start)
  claim objective.model.bar.allows(result) and can_follow(deeper_sides, result)

  bar = objective.model.bar
  var arch = copy start, residuals = objective.residuals(objective.levels(start))
  for _ in 0..max_nudges {
    invariant bar.allows(arch) and can_follow(deeper_sides, arch)

    nudges = possible_nudges(bar, deeper_sides, arch)
    chosen = most_promising(nudges, effects(objective, arch, residuals, nudges), residuals)
    next = with_nudges(arch, nudges, chosen)
    next_residuals = objective.residuals(objective.levels(next))
    if not (least_squares.cost(next_residuals) < least_squares.cost(residuals)) { break }
    arch = next
    residuals = next_residuals
  }

  arch
}

fn possible_nudges(bar: Bar, deeper_sides: [Int], arch: [Int]) -> List<Nudge> {
  claim every nudge in result {
    0 <= nudge.station < deeper_sides.size
      and deeper_sides[nudge.station] <= nudge.steps <= bar.deepest()
  }

  var nudges = List<Nudge>()
  for station, depth in arch {
    for steps in [depth - 1, depth + 1] {
      if deeper_sides[station] <= steps <= bar.deepest() { nudges.push(Nudge { station, steps }) }
    }
  }

  nudges
}

// Makes the nudges that are at these positions.
fn with_nudges(arch: [Int], nudges: [Nudge], positions: [Int]) -> Arch {
  claim result.size == arch.size
  claim every station, steps in result {
    steps == arch[station] or nudges.has(Nudge { station, steps })
  }

  var next = copy arch
  for at in positions { next[nudges[at].station] = nudges[at].steps }
  next
}

// Returns what each nudge would add to each residual, if they were linear.
fn effects(
  objective: Objective,
  arch: [Int],
  residuals: [Residual],
  nudges: [Nudge],
) -> List<List<F64>> {
  nudges.map(nudge => {
    levels = objective.levels([arch[nudge.station], nudge.steps])
    residuals.map(residual => residual.slopes[nudge.station] * (levels[1] - levels[0]))
  })
}

// Returns the positions of up to three nudges, at different stations, that lower the cost most.
fn most_promising(nudges: [Nudge], effects: [List<F64>], residuals: [Residual]) -> List<Int> {
  values = residuals.map(residual => residual.value)

  // The cost is a sum of squares, so it changes by a term for each nudge and one for each two.
  alone = effects.map(effect => 2.0 * dot(values, effect) + dot(effect, effect))
  together = List.filled_by(nudges.size, a => List.filled_by(a, b => {
    is_clash = nudges[a].station == nudges[b].station
    if is_clash { F64.infinity() } else { 2.0 * dot(effects[a], effects[b]) }
  }))

  var best = Choice { positions: [], added_cost: 0.0 }
  for a in 0..nudges.size {
    best.consider([a], alone[a])
    for b in 0..a {
      pair = alone[a] + alone[b] + together[a][b]
      best.consider([a, b], pair)
      for c in 0..b {
        best.consider([a, b, c], pair + alone[c] + together[a][c] + together[b][c])
      }
    }
  }

  best.positions
}

type Choice { positions: List<Int>, added_cost: F64 }

fn Choice.consider(edit self, positions: [Int], added_cost: F64) {
  if added_cost < @added_cost { self = Choice { positions, added_cost } }
}
