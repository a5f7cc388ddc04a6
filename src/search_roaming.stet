// The search's last resort. Where one step is worth more than the tolerance, the few arches that
// are in tune lie scattered, and no run of nudges that all help may lead to one.
part of search

const max_moves = 5000

// A bar that seems out of reach still gets a short try, since that judgment can be wrong.
const max_doubtful_moves = 200

// Keeps moving to the most promising arch nearby that it hasn't tried, even if that one is worse,
// and returns the best that it met.
fn roamed(objective: Objective, deeper_sides: [Int], start: [Int], allowed_moves: Int) -> Arch {
  require objective.model.bar.allows(start) and can_follow(deeper_sides, start)
  claim objective.model.bar.allows(result) and can_follow(deeper_sides, result)

  bar = objective.model.bar
  is_doubtful =
    is_out_of_reach(objective, objective.nearest_shape(objective.levels(start), deeper_sides))
  moves = if is_doubtful { min(allowed_moves, max_doubtful_moves) } else { allowed_moves }
  var arch = copy start, best = copy start, best_miss = F64.infinity(), tried = Set<Arch>()
  for _ in 0..moves {
    invariant bar.allows(arch) and can_follow(deeper_sides, arch)
    invariant bar.allows(best) and can_follow(deeper_sides, best)

    tuning = objective.tuning(objective.levels(arch))
    errors: PerMode = per_mode(mode => tuning[mode].value)
    if worst(errors) < best_miss {
      best = arch
      best_miss = worst(errors)
    }

    if best_miss <= 1.0 { break }

    tried.add(arch)
    nudges = possible_nudges(bar, deeper_sides, arch)
    shifts = effects(objective, arch, tuning, nudges).map(effect => per_mode(mode => effect[mode]))
    chosen = least_missing(
      nudges,
      shifts,
      errors,
      positions => not tried.has(with_nudges(arch, nudges, positions)),
    )

    arch = with_nudges(arch, nudges, chosen else break)
  }

  best
}

// Returns the positions of up to three nudges, at different stations, that leave the worst error
// smallest. Each nudge adds its shift to the errors.
fn least_missing(
  nudges: [Nudge],
  shifts: [PerMode],
  errors: PerMode,
  is_wanted: fn([Int]) -> Bool,
) -> List<Int>? {
  var best: List<Int>? = none, least = F64.infinity()
  for a in 0..nudges.size {
    single = shifted(errors, shifts[a])
    if worst(single) < least and is_wanted([a]) { (best, least) = ([a], worst(single)) }
    for b in 0..a {
      if nudges[b].station == nudges[a].station { continue }
      pair = shifted(single, shifts[b])
      if worst(pair) < least and is_wanted([a, b]) { (best, least) = ([a, b], worst(pair)) }

      // The nudges are in order of station, so c can't clash with a.
      for c in 0..b {
        if nudges[c].station == nudges[b].station { continue }
        miss = worst(shifted(pair, shifts[c]))
        if miss < least and is_wanted([a, b, c]) { (best, least) = ([a, b, c], miss) }
      }
    }
  }

  best
}

fn shifted(errors: PerMode, shift: PerMode) -> PerMode {
  per_mode(mode => errors[mode] + shift[mode])
}
