// Carves whole bars by following the plans, in wood that doesn't match the model.
import random
import ./bar { Bar, size_text }
import ./notebook
import ./pitch { PerMode, per_mode }
import ./report { Report }

// Three blanks of about the same wood, for the bottom of a five-octave marimba and upward.
table Blank | note: Str | length: Int | width: Int | thickness: Int | weight: Int {
  c2        | "C2"      | 620         | 80         | 24             | 893
  a2        | "A2"      | 490         | 65         | 22             | 526
  e3        | "E3"      | 410         | 55         | 20             | 338
}

// `softness` thins the wood in effect, at each station. `drift` bends each mode by up to that
// share as the bar is carved, as an unexpected shear modulus would.
data Wood { bar: Bar, softness: List<F64>, drift: PerMode }

fn spread(edit rng: random.Rng, limit: F64) -> F64 { limit * (2.0 * rng.float() - 1.0) }

fn Wood.pitches(self, arch: [Int]) -> PerMode {
  thicknesses = @bar.thicknesses(arch)
  effective = List.filled_by(arch.size, at => thicknesses[at] * (1.0 - @softness[at]))
  modes = @bar.beam(effective).modes()
  carved = 1.0 - thicknesses[0] / F64(@bar.thickness)
  per_mode(at => modes[at].frequency * 4.1e6 * (1.0 + @drift[at] * carved))
}

const tuner_error = 1.0  // in cents

fn Wood.tap(self, arch: [Int], edit rng: random.Rng) -> Text {
  var line = "tapped"
  for pitch in @pitches(arch) {
    line.add(" {pitch * (spread(edit rng, tuner_error) / 1200.0).exp2()}")
  }

  line + "\n"
}

fn Blank.notes(self) -> Text {
  "length {@length}\nwidth {@width}\nthickness {@thickness}\nweight {@weight}\nnote {@note}\n"
}

// The pitches that the wood really ends with, and those that the first template would have given.
data Outcome { report: Report, cuts: Int, pitches: PerMode, unrevised: PerMode }

fn carve(settings: Str, edit rng: random.Rng) -> Outcome {
  bar = notebook.parse("{settings}tapped 100").bar
  var wood = Wood { bar, softness: [], drift: [0.0; 3] }
  for _ in 0..bar.station_count() { wood.softness.push(spread(edit rng, 0.04)) }
  for edit drift in wood.drift { drift = spread(edit rng, 0.03) }

  var arch = bar.uncut(), cuts = 0, notes = "{settings}{wood.tap(arch, edit rng)}"
  var report = Report(notebook.parse(notes))
  unrevised = wood.pitches(report.plan.finished)
  while report.plan.verdict is :tunable {
    arch = report.plan.stages[0]
    cuts += 1
    notes.add("cut {arch.map(steps => size_text(bar.depth(steps))).join(" ")}\n")
    notes.add(wood.tap(arch, edit rng))
    report = Report(notebook.parse(notes))
  }

  Outcome { report, cuts, pitches: wood.pitches(arch), unrevised }
}

test "following the revised plans tunes uneven wood, which the first template seldom would" {
  settings = "{each(Blank.all).notes()}step {each("0.1", "0.25", "0.5")}\n"
  var saved_by_revising = 0
  for seed in 1..=10 {
    var rng = random.new(u64(seed))
    outcome = carve(settings, edit rng)
    goal = outcome.report.notebook.goal
    expect outcome.report.plan.verdict is :in_tune and outcome.cuts <= 12
    expect goal.errors(outcome.pitches).all(error => error.abs() <= 10.0 + tuner_error)
    if not goal.is_met_by(outcome.unrevised) { saved_by_revising += 1 }
  }

  expect saved_by_revising >= 8
}
