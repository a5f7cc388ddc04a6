// Finds how much to trim off the ends of a bar that no arch tunes as it is.
part of search

// Returns the shape, with no more cut, whose worst pitch is the fewest tolerances from its target.
//
// A shorter bar is higher in every mode. So the worst error falls for as long as it's a flat one,
// and rises from then on.
pub fn best_trim(model: Model, goal: Goal, from: Shape) -> Shape {
  require model.bar.allows_shape(from)
  claim model.bar.allows_shape(result) and from.can_become(result) and result.arch == from.arch

  var low = from.trim, high = model.bar.most_trim()
  while high - low > 1 {
    trim = low + (high - low) / 2
    errors = misses(model, goal, from.trimmed_to(trim))
    is_too_sharp = errors.has(worst(errors))
    if is_too_sharp { high = trim } else { low = trim }
  }

  (less, more) = (from.trimmed_to(low), from.trimmed_to(high))
  if worst(misses(model, goal, more)) < worst(misses(model, goal, less)) { more } else { less }
}
