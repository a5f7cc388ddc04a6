// Finds how much to trim off the ends of a bar that no arch tunes as it is.
part of search

// A few dozen trims may be tried, so the search at each is a short one.
const max_moves_per_trim = 200

// Returns the shape, with no more cut, whose worst pitch is the fewest tolerances from its target.
//
// A shorter bar is higher in every mode. So the worst error falls for as long as it's a flat one,
// and rises from then on.
pub fn best_trim(model: Model, goal: Goal, from: Shape) -> Shape {
  require model.bar.allows_shape(from)
  claim model.bar.allows_shape(result) and from.can_become(result) and result.sides == from.sides

  var low = from.trim, high = model.bar.most_trim()
  while high - low > 1 {
    invariant from.trim <= low <= high <= model.bar.most_trim()

    trim = low + (high - low) / 2
    is_too_sharp = is_worst_sharp(misses(model, goal, from.trimmed_to(trim)))
    if is_too_sharp { high = trim } else { low = trim }
  }

  nearer(model, goal, from.trimmed_to(low), from.trimmed_to(high))
}

// Says whether the sharpest pitch is at least as far from its target as the flattest.
fn is_worst_sharp(errors: PerMode) -> Bool {
  sharpest = max(errors[0], max(errors[1], errors[2]))
  flattest = min(errors[0], min(errors[1], errors[2]))
  sharpest >= -flattest
}

// Returns a shape that's in tune, with about the least trim for which an arch is found. The caller
// has already searched the bar as it is.
pub fn least_trim_with_arch(model: Model, goal: Goal, from: Shape) -> Shape? {
  require model.bar.allows_shape(from)
  claim if result is some(shape) {
    model.bar.allows_shape(shape)
      and from.can_become(shape)
      and shape.is_even()
      and goal.is_met_by(model.pitches(shape))
  }

  // The trims that work may be few, or scattered, so the strides start small and grow slowly.
  // Each is one step, and a quarter of the way that it has come from the first.
  (first, most) = (first_promising_trim(model, goal, from), model.bar.most_trim())
  var missed = from.trim, trim = first
  while missed < most {
    trimmed = from.trimmed_to(trim)
    if tuned_arch(model, goal, trimmed) is some(shape) {
      return with_less_trim(model, goal, from, missed, shape)
    }

    if prospect(model, goal, trimmed) is :too_short { break }
    missed = trim
    trim = min(trim + 1 + (trim - first) / 4, most)
  }

  none
}

// Closes the gap between a trim for which no arch was found and a shape that's in tune.
fn with_less_trim(model: Model, goal: Goal, from: Shape, missed: Int, tuned: Shape) -> Shape {
  require model.bar.allows_shape(from) and from.trim <= missed
  require model.bar.allows_shape(tuned) and from.can_become(tuned)
  claim model.bar.allows_shape(result) and from.can_become(result)
  claim if tuned.is_even() { result.is_even() }
  claim if goal.is_met_by(model.pitches(tuned)) { goal.is_met_by(model.pitches(result)) }

  var low = missed, best = copy tuned
  while best.trim - low > 1 {
    trim = low + (best.trim - low) / 2
    if tuned_arch(model, goal, from.trimmed_to(trim)) is some(shape) {
      best = shape
    } else {
      low = trim
    }
  }

  best
}

// This is how the whole search begins, so that will find the same arch once the bar is trimmed.
fn tuned_arch(model: Model, goal: Goal, from: Shape) -> Shape? {
  shape = best_arch(model, goal, from, moves: max_moves_per_trim)
  if is_tuned(model, goal, shape) { shape } else { none }
}

// Returns the least further trim that doesn't leave the bar too long, or else the most that's
// allowed.
fn first_promising_trim(model: Model, goal: Goal, from: Shape) -> Int {
  require model.bar.allows_shape(from)
  claim from.trim <= result <= model.bar.most_trim()

  var low = from.trim, high = model.bar.most_trim()
  while high - low > 1 {
    trim = low + (high - low) / 2
    if prospect(model, goal, from.trimmed_to(trim)) is :too_long { low = trim } else { high = trim }
  }

  high
}

type Prospect = too_long | in_reach | too_short

// Judges a trim above 0 by depths that needn't be whole steps, which is far quicker than a search.
fn prospect(model: Model, goal: Goal, from: Shape) -> Prospect {
  objective = in_tolerances(model, goal, from.trim)
  deeper_sides = from.sides.deeper()
  nearest = objective.nearest_shape(objective.smooth_shape(deeper_sides), deeper_sides)
  if is_out_of_reach(objective, nearest) {
    // The bar is too long if the way that trimming moves the errors is one that lowers their cost.
    errors = objective.tuning(nearest).map(error => error.value)
    longer = in_tolerances(model, goal, from.trim - 1).tuning(nearest).map(error => error.value)
    return if dot(errors, errors) < dot(errors, longer) { :too_long } else { :too_short }
  }

  :in_reach
}
