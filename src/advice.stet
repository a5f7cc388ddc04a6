// What the maker should know beside the plan: doubtful measurements, and why a bar can't be tuned.
import ./model { Model, Tap }
import ./notebook { Notebook }
import ./pitch { PerMode, cents, mode_names }
import ./plan { Plan }

// Uneven wood moves a pitch by less than this many cents. A wrong mode or octave moves it by more.
const surprising_cents = 200.0

pub fn cautions(notebook: Notebook, model: Model) -> List<Text> {
  // A fundamental that has just jumped would make misfits of both overtones.
  var cautions = changes(notebook)
  if cautions.is_empty() { cautions = misfits(notebook, model) }

  // These ranges run from spruce to the densest ebony, with room to spare.
  if not (300.0 <= notebook.bar.density() <= 1400.0) {
    cautions.push("That density is unusual for wood. Check the size, in mm, and the weight, in g.")
  } else if not (5.0 <= model.stiffness() <= 35.0) {
    cautions.push("That stiffness is unusual for wood. Check the size, and the pitch's octave.")
  }

  latest = notebook.taps[notebook.taps.size - 1]
  if latest.arch != notebook.removed {
    cautions.push("The last cut hasn't been tapped. Tap it before you cut any more.")
  } else if latest.overtones.has(none) {
    cautions.push("An overtone is missing from the last tap, so its pitch is only an estimate.")
  }

  cautions
}

// Compares the last tap with what the earlier ones predicted.
fn changes(notebook: Notebook) -> List<Text> {
  (earlier, latest) =
    (notebook.taps[..notebook.taps.size - 1], notebook.taps[notebook.taps.size - 1])
  if earlier.is_empty() { return [] }
  surprises(
    [latest.fundamental, latest.overtones[0], latest.overtones[1]],
    expected: Model.fit(notebook.bar, earlier).pitches(latest.arch),
  )
}

// Compares the overtones that the plan rests on with what the last fundamental alone predicts. That
// catches a mistake that was made twice, or that's carried over from an earlier tap.
fn misfits(notebook: Notebook, model: Model) -> List<Text> {
  latest = notebook.taps[notebook.taps.size - 1]
  plain = Model.fit(notebook.bar, [Tap { ..latest, overtones: [none, none] }])
  pitches = model.pitches(latest.arch)
  surprises([none, pitches[1], pitches[2]], expected: plain.pitches(latest.arch))
}

fn surprises(pitches: [F64?; 3], expected: PerMode) -> List<Text> {
  var surprises = List<Text>()
  for mode, name in mode_names {
    if pitches[mode] is some(frequency)
        and cents(frequency, expected[mode]).abs() > surprising_cents {
      surprises.push(
        "The {name} was expected near {expected[mode].to_fixed(0)} Hz, not {frequency.to_fixed(0)}. Tap it again before you cut."
      )
    }
  }

  surprises
}

// Suggests what to change when the plan's verdict is untunable.
pub fn remedy(notebook: Notebook, model: Model, plan: Plan) -> Text {
  goal = notebook.goal
  now = goal.errors(model.pitches(notebook.removed))
  nearest = goal.errors(model.pitches(plan.finished))
  for mode, name in mode_names {
    if now[mode] < -goal.limits()[mode] {
      return "The {name} is already flat. Aim lower, or use a shorter or thicker blank."
    }
  }

  if plan.finished.has(notebook.bar.deepest()) and nearest[0] > goal.limits()[0] {
    return "It's still sharp at the minimum thickness. Use a longer blank, or a lower minimum."
  }

  // Another tolerance starts another search, which may not find the same arch again.
  "Try other ratios, a finer step or another blank, or a tolerance well above the nearest's errors."
}
