// Carves whole bars by following the plans, in wood that doesn't match the model.
import random
import ./bar { Bar, size_text }
import ./notebook
import ./pitch { PerMode, per_mode }
import ./report { Report }
import ./samples { report_on, speed_of_sound }

// Three blanks of about the same wood, for the bottom of a five-octave marimba and upward.
table Blank | note: Str | length: Int | width: Int | thickness: Int | weight: Int {
  c2        | "C2"      | 620         | 80         | 24             | 893
  a2        | "A2"      | 490         | 65         | 22             | 526
  e3        | "E3"      | 410         | 55         | 20             | 338
}

// `softness` thins the wood in effect, at each station. `drift` bends each mode by up to that
// share as the bar is carved, as an unexpected shear modulus would.
data Wood { bar: Bar, softness: List<F64>, drift: PerMode }

fn spread(edit rng: random.Rng, limit: F64) -> F64 { limit * (2.0 * rng.float() - 1.0) }

// Each station has its left depth and its right. These and the trim are in millimeters, and needn't
// be whole steps.
data Carving { depths: List<[F64; 2]>, trim: F64 = 0.0 }

fn Carving.exact(bar: Bar, arch: [Int]) -> Carving {
  Carving { depths: arch.map(steps => [F64(bar.depth(steps)); 2]) }
}

// The wood sounds as the mean of its sides does.
fn Wood.pitches(self, carving: Carving) -> PerMode {
  thicknesses = carving.depths.map(pair => F64(@bar.thickness) - pair.sum() / 2.0)
  effective = List.filled_by(thicknesses.size, at => thicknesses[at] * (1.0 - @softness[at]))

  // A beam's trim is in whole steps and a slip isn't, so it's counted in the finest step there is.
  fine = Bar { ..@bar, step: 0.01 }
  trim = (carving.trim / F64(fine.step)).round().to_int() else panic("a trim is a number")
  modes = fine.beam(effective, trim).modes()
  carved = 1.0 - thicknesses[0] / F64(@bar.thickness)
  per_mode(at => modes[at].frequency * speed_of_sound * (1.0 + @drift[at] * carved))
}

const tuner_error = 1.0  // in cents

// A depth of whole steps can be out by a hair as a float, which mustn't count as another step.
const float_error = 1e-9

fn Wood.tap(self, carving: Carving, modes_heard: Int, edit rng: random.Rng) -> Text {
  var line = "tapped"
  for pitch in @pitches(carving)[..modes_heard] {
    line.add(" {pitch * (spread(edit rng, tuner_error) / 1200.0).exp2()}")
  }

  line + "\n"
}

fn Blank.notes(self) -> Text {
  "length {@length}\nwidth {@width}\nthickness {@thickness}\nweight {@weight}\nnote {@note}\n"
}

// A notebook is refused until it has a tap, and any pitch will do for reading its bar.
fn bar_in(settings: Str) -> Bar { notebook.parse("{settings}tapped 100").bar }

// Each depth or trim that this maker cuts may be `too_shallow` or `too_deep` by up to that many mm.
// A tap has the lowest `modes_heard` pitches, unless the page asks for all three. A maker who
// `hurries` cuts from the table of stages even if the page says not to cut yet. One who
// `is_uneven` slips on each side of the center separately, and writes down both. If that
// maker `lags`, the left side is also aimed a step shallow, until the last cut.
data Maker {
  too_shallow: F64 = 0.0,
  too_deep: F64 = 0.0,
  modes_heard: Int = 3,
  hurries: Bool = false,
  is_uneven: Bool = false,
  lags: Bool = false,
}

fn Maker.slip(self, edit rng: random.Rng) -> F64 {
  range = @too_shallow + @too_deep
  if range == 0.0 { 0.0 } else { range * rng.float() - @too_shallow }
}

// Returns one side's new depth. It's left alone unless it's a step or more short of its aim.
fn Maker.deepened(self, bar: Bar, depth: F64, steps: Int, edit rng: random.Rng) -> F64 {
  aim = F64(bar.step * steps)
  if depth <= aim - F64(bar.step) + float_error { max(depth, aim + @slip(edit rng)) } else { depth }
}

// Cuts toward the arch, and returns the `cut` line.
fn Maker.cut(
  self,
  bar: Bar,
  arch: [Int],
  is_last: Bool,
  edit carving: Carving,
  edit rng: random.Rng,
) -> Text {
  var line = "cut"
  for station, edit pair in carving.depths {
    lag = if @lags and station > 0 and not is_last { 1 } else { 0 }
    left = @deepened(bar, pair[0], arch[station] - lag, edit rng)
    right = if @is_uneven { @deepened(bar, pair[1], arch[station], edit rng) } else { left }

    // The two sides meet at the center, which has only one depth.
    is_pair = @is_uneven and station > 0
    pair = [left, if is_pair { right } else { left }]
    line.add(" {rounded_up(bar, left)}")
    if is_pair { line.add("/{rounded_up(bar, right)}") }
  }

  line + "\n"
}

// The pitches that the wood really ends with, and those that the first template would have given.
data Outcome { report: Report, cuts: Int, pitches: PerMode, unrevised: PerMode }

fn Maker.carve(self, settings: Str, edit rng: random.Rng) -> Outcome {
  bar = bar_in(settings)
  var wood = Wood { bar, softness: [], drift: [0.0; 3] }
  for _ in 0..bar.station_count() { wood.softness.push(spread(edit rng, 0.04)) }
  for edit drift in wood.drift { drift = spread(edit rng, 0.03) }

  var carving = Carving.exact(bar, bar.uncut()), cuts = 0
  var notes = "{settings}{wood.tap(carving, @modes_heard, edit rng)}"
  var report = report_on(notes)
  unrevised = wood.pitches(Carving.exact(bar, report.plan.finished.printed_depths()))
  while report.plan.verdict is :tunable | :unconfirmed {
    is_waiting = not @hurries and report.text().contains("NEXT, don't cut yet")
    if report.plan.stages.first() is some(stage) and not is_waiting {
      cuts += 1
      if stage.trim > report.notebook.removed.trim {
        carving.trim = max(carving.trim, F64(bar.step * stage.trim) + @slip(edit rng))
        notes.add("trim {rounded_up(bar, carving.trim)}\n")
      } else {
        is_last = report.plan.stages.size == 1
        notes.add(@cut(bar, stage.printed_depths(), is_last, edit carving, edit rng))
      }

      notes.add(wood.tap(carving, @modes_heard, edit rng))
    } else {
      notes.add(wood.tap(carving, 3, edit rng))
    }

    report = report_on(notes)
  }

  Outcome { report, cuts, pitches: wood.pitches(carving), unrevised }
}

// README.md has the maker round each depth up to a whole step.
fn rounded_up(bar: Bar, depth: F64) -> Text {
  steps = (depth / F64(bar.step) - float_error).ceil().to_int() else panic("a depth is a number")
  size_text(bar.step * steps)
}

test "following the revised plans tunes uneven wood, which the first template seldom would" {
  settings = "{each(Blank.all).notes()}step {each("0.1", "0.25", "0.5")}\n"
  var saved_by_revising = 0
  for seed in 1..=10 {
    var rng = random.new(u64(seed))
    outcome = Maker {}.carve(settings, edit rng)
    goal = outcome.report.notebook.goal
    expect outcome.report.plan.verdict is :in_tune and outcome.cuts <= 12
    expect goal.errors(outcome.pitches).all(error => error.abs() <= 10.0 + tuner_error)
    if not goal.is_met_by(outcome.unrevised) { saved_by_revising += 1 }
  }

  expect saved_by_revising >= 8
}

fn Outcome.expect_in_tune(self) {
  expect @report.plan.verdict is :in_tune
  expect @report.notebook.goal.errors(@pitches).all(error => error.abs() <= 10.0 + tuner_error)
}

// README.md gives the counts in this test and the next five.
test "trimming saves every bar that a slip leaves flat" {
  set_time_limit(120s)
  (blank, slip) = (each(Blank.all), each(0.15, 0.3))
  var trimmed = 0
  for seed in 1..=20 {
    var rng = random.new(u64(seed))
    outcome = Maker { too_shallow: slip, too_deep: slip }.carve(blank.notes(), edit rng)
    outcome.expect_in_tune()
    if outcome.report.notebook.removed.trim > 0 { trimmed += 1 }
  }

  expect trimmed > 0
}

test "a maker who never matches the sides can follow every page, and ends in tune" {
  set_time_limit(120s)
  var rng = random.new(u64(each(1..=10)))
  slip = each(0.15, 0.3)
  maker = Maker { too_shallow: slip, too_deep: slip, is_uneven: true }
  maker.carve(each(Blank.all).notes(), edit rng).expect_in_tune()
}

test "a maker who leaves one side a step shallow until the last cut needs no trim" {
  var rng = random.new(u64(each(1..=10)))
  blank = each(Blank.all)
  maker = Maker { is_uneven: true, lags: true }
  maker.carve("{blank.notes()}shortest {blank.length}\n", edit rng).expect_in_tune()
}

test "trimming saves a maker who cuts without hearing the overtones" {
  set_time_limit(120s)
  var rng = random.new(u64(each(1..=4)))
  maker = Maker { modes_heard: each(1, 2), hurries: true }
  maker.carve(each(Blank.all).notes(), edit rng).expect_in_tune()
}

test "a blank that's too long is trimmed and cut until it's in tune" {
  set_time_limit(120s)
  var rng = random.new(u64(each(1..=4)))
  (blank, note) = each((Blank.c2, "C#3"), (:a2, "G3"), (:e3, "B3"))
  outcome = Maker {}.carve(blank.notes().replace(blank.note, note), edit rng)
  outcome.expect_in_tune()
  expect outcome.report.notebook.removed.trim > 0
}

test "with no length to spare, a maker may spoil a bar, but is told the truth about it" {
  set_time_limit(120s)
  (maker, least_in_tune) = each(
    (Maker { too_shallow: 0.15 }, 60),
    (Maker { too_shallow: 0.15, too_deep: 0.15 }, 50),
    (Maker { too_shallow: 0.3, too_deep: 0.3 }, 45),
    (Maker { modes_heard: 2 }, 60),
    (Maker { modes_heard: 1 }, 60),
    (Maker { modes_heard: 2, hurries: true }, 39),
    (Maker { modes_heard: 1, hurries: true }, 26),
  )

  var in_tune = 0
  for blank in Blank.all {
    for seed in 1..=20 {
      var rng = random.new(u64(seed))
      outcome = maker.carve("{blank.notes()}shortest {blank.length}\n", edit rng)
      errors = outcome.report.notebook.goal.errors(outcome.pitches)
      if outcome.report.plan.verdict is :in_tune {
        expect errors.all(error => error.abs() <= 10.0 + tuner_error)
        in_tune += 1
      } else {
        // It only gives up on a bar that really has been cut flat, or whose second mode went
        // unheard and is still sharp, with no room left in the fundamental.
        is_flat = errors.any(error => error < -10.0 + tuner_error)
        is_stranded = maker.modes_heard == 1 and errors[0] <= 10.0 and errors[1] > 40.0
        expect is_flat or is_stranded
      }
    }
  }

  expect in_tune >= least_in_tune
}

// The wood is just what the model says, so only the search could lose this bar.
test "a blank that's called tunable stays so, for as long as it's cut as planned" {
  set_time_limit(120s)
  (blank, step) = (each(Blank.all), each("0.5", "0.794", "1", "1.588"))
  var finished = 0
  for tolerance in ["10", "5", "3", "2 5 10"] {
    for speed in [3.9e6, 4.0e6, 4.1e6, 4.2e6, 4.3e6] {
      var notes = "{blank.notes()}step {step}\ntolerance {tolerance}\n"
      bar = bar_in(notes)
      notes.add("tapped {bar.frequencies(bar.blank())[0] * speed}\n")
      var plan = report_on(notes).plan
      while plan.stages.first() is some(stage) {
        notes.add("trim {bar.step * stage.trim}\n")
        notes.add(
          "cut {stage.printed_depths().map(steps => size_text(bar.depth(steps))).join(" ")}\n"
        )
        plan = report_on(notes).plan
        expect plan.verdict is not :untunable(_)
      }

      if plan.verdict is :unconfirmed { finished += 1 }
    }
  }

  // A search that turned down every blank would never lose one.
  expect finished >= 10
}
