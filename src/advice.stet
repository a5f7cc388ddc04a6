// What the maker should know beside the plan: doubtful measurements, and why a bar can't be tuned.
import ./bar { Millimeters }
import ./model { Model, Tap }
import ./notebook { Notebook }
import ./pitch { PerMode, cents, mode_names, per_mode, rounding_allowance }
import ./plan { Plan }

// Uneven wood moves a pitch by less than this many cents. A wrong mode or octave moves it by more.
const surprising_cents = 200.0

// The same wood gives the same pitch again, to within this many cents. A misread letter doesn't.
const repeated_cents = 50.0

// If whole steps stop farther than this from the minimum, it's the step that stops them.
const near_minimum: Millimeters = 1

pub type Caution =
  | surprise(mode: Int, expected: F64, found: F64)
  | odd_density
  | odd_stiffness
  | untapped_cut
  | missing_overtone
  | strange_arch

pub fn Caution.message(self) -> Text {
  match self {
    :surprise(mode, expected, found) => "The {mode_names[mode]} was expected near {expected.to_fixed(0)} Hz, not {found.to_fixed(0)}. Tap it again before you cut."
    :odd_density => "That density is unusual for wood. Check the size, in mm, and the weight, in g."
    :odd_stiffness => "That stiffness is unusual for wood. Check the size, and the pitch's octave."
    :untapped_cut => "The last cut hasn't been tapped. Tap it before you cut any more."
    :missing_overtone =>
      "An overtone is missing from the last tap, so its pitch is only an estimate."
    :strange_arch => "This arch is steep or wavy, so its pitches are less certain. Another length of blank may avoid it."
  }
}

pub fn Caution.says_to_tap(self) -> Bool {
  match self {
    :surprise(_, _, _) | :untapped_cut => true
    :odd_density | :odd_stiffness | :missing_overtone | :strange_arch => false
  }
}

pub fn cautions(notebook: Notebook, model: Model, plan: Plan) -> List<Caution> {
  // A fundamental that has just jumped would make misfits of both overtones.
  var cautions = changes(notebook)
  if cautions.is_empty() { cautions = misfits(notebook, model) }

  // These ranges run from spruce to the densest ebony, with room to spare.
  if not (300.0 <= notebook.bar.density() <= 1400.0) {
    cautions.push(:odd_density)
  } else if not (5.0 <= model.stiffness() <= 35.0) {
    cautions.push(:odd_stiffness)
  }

  latest = notebook.last_tap()
  if latest.shape != notebook.removed {
    cautions.push(:untapped_cut)
  } else if latest.overtones.has(none) {
    cautions.push(:missing_overtone)
  }

  bar = notebook.bar
  if plan.verdict is :tunable
      and (bar.is_steep(plan.finished.printed_depths())
        or bar.is_wavy(plan.finished.printed_depths())) {
    cautions.push(:strange_arch)
  }

  cautions
}

// Compares the last tap with what the earlier ones predicted.
fn changes(notebook: Notebook) -> List<Caution> {
  (earlier, latest) = (notebook.taps[..notebook.taps.size - 1], notebook.last_tap())
  previous = earlier.last() else return []
  surprises(
    latest.pitches(),
    expected: Model.fit(notebook.bar, earlier).pitches(latest.shape),
    limits: per_mode(mode => {
      is_repeated = previous.shape == latest.shape and previous.pitches()[mode] is not none
      if is_repeated { repeated_cents } else { surprising_cents }
    }),
  )
}

// Compares the overtones that the plan rests on with what the last fundamental alone predicts. That
// catches a mistake that was made twice, or that's carried over from an earlier tap.
fn misfits(notebook: Notebook, model: Model) -> List<Caution> {
  latest = notebook.last_tap()
  plain = Model.fit(notebook.bar, [Tap { ..latest, overtones: [none, none] }])
  pitches = model.pitches(latest.shape)
  surprises([none, pitches[1], pitches[2]], expected: plain.pitches(latest.shape))
}

fn surprises(
  pitches: [F64?; 3],
  expected: PerMode,
  limits: PerMode = [surprising_cents; 3],
) -> List<Caution> {
  var surprises = List<Caution>()
  for mode, pitch in pitches {
    if pitch is some(found)
        and cents(found, expected[mode]).abs() > limits[mode] + rounding_allowance {
      surprises.push(:surprise(mode, expected[mode], found))
    }
  }

  surprises
}

// Suggests what to change when the plan's verdict is untunable.
pub fn remedy(notebook: Notebook, model: Model, plan: Plan) -> Text {
  if plan.verdict is :untunable(:uneven_sides) {
    return "The sides are too uneven to match. Allow more trimming with a smaller shortest, or widen the tolerance."
  }

  (bar, goal) = (notebook.bar, notebook.goal)
  now = goal.errors(model.pitches(notebook.removed))
  nearest = goal.errors(model.pitches(plan.finished))
  for mode, name in mode_names {
    if now[mode] < -goal.limits()[mode] {
      return "The {name} is already flat. Aim lower, or use a shorter or thicker blank."
    }
  }

  is_at_minimum = plan.finished.printed_depths().has(bar.deepest())
    and bar.thickness - bar.depth(bar.deepest()) - bar.minimum <= near_minimum
  if is_at_minimum and nearest[0] > goal.limits()[0] {
    return "It's still sharp at the minimum thickness. Use a longer blank, or a lower minimum."
  }

  // Another tolerance starts another search, which may not find the same arch again.
  "Try other ratios, a finer step or another blank, or a tolerance well above the nearest's errors."
}
