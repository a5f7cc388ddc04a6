// Checks the pages of bars whose two sides weren't cut alike.
import random
import ./bar { Bar, Shape, Sides }
import ./notebook
import ./pitch { PerMode, cents, mode_names, per_mode }
import ./reading { depth_rows, number, size, stage_depths, stage_row }
import ./reference
import ./report { Report }
import ./samples {
  cut_flat, finished_cut, first_cut, fully_tapped, left_shallow, nearly_done, padauk, page_for,
  report_on, tapped_line, wood_in,
}

// The three pitches that `note C3` asks for, in hertz.
const c3_targets = per_mode(mode => 130.8128 * [1.0, 4.0, 10.0][mode])

const far_off = "{fully_tapped}{first_cut}tapped D4-34 890 1825\n"
const in_tune = cut_flat.replace("C3-18 C5-12 E6-21", "C3 C5 E6-14")

test "a template is never shallower than a side, and the bar still sounds as its means do" {
  means = report_on(nearly_done)
  report = report_on(nearly_done.replace("13.5", each("13.0/14.0", "14.0/13.0")))
  expect means.plan.finished.printed_depths()[5] == 139 and report.model == means.model
  expect report.plan.verdict is :tunable and report.plan.finished.trim == 0
  expect report.plan.finished.printed_depths()[5] >= 140
}

test "the means' template is kept if it's just as deep as the deeper side" {
  expect report_on(nearly_done.replace("13.5", "13.1/13.9")).plan.finished
    == report_on(nearly_done).plan.finished
}

test "a side that's too deep for any arch needs a trim, or else the bar is untunable" {
  notes = nearly_done.replace("14.5 14.4", "12.5/16.5 14.4")
  plan = report_on(notes).plan
  expect plan.verdict is :tunable
    and plan.finished.trim > 0
    and plan.finished.printed_depths()[2] >= 165
  expect report_on(notes + "shortest 450").plan.verdict is :untunable(_)
}

test "a page that asks for no cut is the means' page, however far apart the sides are" {
  (notes, part): (Text, Text) = each(
    (in_tune, "\nIN TUNE"),
    (cut_flat.replace("C3-18 C5-12 E6-21", "C3 C5"), "\nUNCONFIRMED"),
    (cut_flat, "\n  trim 1.2\n"),
    (cut_flat + "shortest 450", "\nNOT TUNABLE"),
  )

  page = page_for(notes.replace("13.9", "13.4/14.4"))
  expect page == page_for(notes) and page.contains(part)
}

// Here the means' first stage has 13.7, and takes 23 of the 47 steps that are left.
test "a stage that would be shallower than a side reaches it, and still takes half" {
  means = report_on(nearly_done)
  report = report_on(nearly_done.replace("13.5", "13.1/13.9"))
  (stage, means_stage) = (report.plan.stages[0], means.plan.stages[0])
  expect means_stage.printed_depths()[5] == 137 and stage.printed_depths()[5] == 139
  expect stage.printed_depths().sum() == means_stage.printed_depths().sum()
  expect page_for(nearly_done.replace("13.5", "13.3/13.7")) == means.text()
}

test "if evening up the sides takes more than half of what's left, stage 1 does no more" {
  notes = nearly_done.replace(
    "14.5 14.5 14.4 14.0 13.5 12.8 11.9 10.7",
    "14.1/14.9 14.9/14.1 14/14.8 13.6/14.4 13.1/13.9 12.4/13.2 11.5/12.3 10.7",
  )

  expect page_for(notes)
    .contains("\n  cut 14.5 14.9 14.9 14.8 14.4 13.9 13.2 12.3 10.7 9.1 7.2 5.0 2.6\n")
}

// Cuts this percentage of a finished arch, with each side up to about `gap` steps off. Unless
// `is_whole`, about half of the means are between two steps.
fn random_sides(edit rng: random.Rng, percent: Int, gap: Int, is_whole: Bool = false) -> Sides {
  var sides = Sides { left: [], right: [] }
  for station, finished in notebook.parse(cut_flat).removed.printed_depths() {
    mean = finished * percent / 100
    off = if station == 0 { 0 } else { rng.below(2 * gap + 1) - gap }
    sides.left.push(mean + off)
    sides.right.push(mean - off - if station == 0 or is_whole { 0 } else { rng.below(2) })
  }

  sides
}

// The bar sounds just as the blank's tap predicts.
fn notes_with(sides: Sides) -> Text {
  tapped_with(sides, wood_in(fully_tapped).pitches(Shape { sides }))
}

fn tapped_with(sides: Sides, pitches: PerMode) -> Text {
  depths = List.filled_by(sides.left.size, at => {
    (first, second) = (padauk.depth(sides.left[at]), padauk.depth(sides.right[at]))
    if first == second { "{first}" } else { "{first}/{second}" }
  })

  "{fully_tapped}cut {depths.join(" ")}\n{tapped_line(pitches)}"
}

// Returns a `cut` line for each column in the page's table of stages that cuts something.
fn printed_cuts(page: Str) -> List<Text> {
  if not page.contains("STAGED CUTS") { return [] }
  columns = depth_rows(page)[0][1..].size
  lines = List.filled_by(columns, stage => "cut {stage_depths(page, stage).join(" ")}\n")
  lines.filter(line => line != lines[0])
}

test "no page puts back wood on either side, or changes when the sides are swapped" {
  set_time_limit(120s)
  var rng = random.new(u64(each(1..=2)))
  for percent in [50, 85, 95, 98, 100, 102] {
    for gap in [0, 1, 3, 8] {
      sides = random_sides(edit rng, percent, gap)
      page = page_for(notes_with(sides))
      expect page_for(notes_with(Sides { left: sides.right, right: sides.left })) == page

      // A line that puts back wood on either side is refused.
      expect is_accepted(notes_with(sides) + printed_cuts(page).join(""))
    }
  }
}

test "if the means are whole steps, the page is theirs unless that puts back wood" {
  set_time_limit(120s)
  var rng = random.new(u64(each(1..=2))), kept = 0, changed = 0
  for percent in [50, 70, 85, 95, 98, 100, 102] {
    for gap in [1, 2, 3, 8] {
      sides = random_sides(edit rng, percent, gap, is_whole: true)
      means = List.filled_by(13, at => (sides.left[at] + sides.right[at]) / 2)
      page = page_for(notes_with(sides))
      means_page = page_for(notes_with(Sides { left: means, right: means }))
      expect (page == means_page)
        == is_accepted(notes_with(sides) + printed_cuts(means_page).join(""))
      if page == means_page { kept += 1 } else { changed += 1 }
    }
  }

  expect kept >= 6 and changed >= 6
}

fn is_accepted(notes: Str) -> Bool {
  _ = notebook.parse(notes) catch _ { return false }
  true
}

// Solves the bar directly, at the exact mean of its sides, and scales it to the blank's tap.
fn true_pitches(wood: Shape) -> PerMode {
  // A mean is a whole number of half steps, so the solver is given a tool with half the step.
  half_steps = List.filled_by(13, at => wood.sides.left[at] + wood.sides.right[at])
  outline =
    reference.outline(Bar { ..padauk, step: padauk.step.div(2, :down) }, half_steps, 2 * wood.trim)
  carved = reference.frequencies(outline)
  blank = reference.frequencies(reference.outline(padauk, padauk.uncut()))
  per_mode(mode => [440.0, 1155.0, 2120.0][mode] * carved[mode] / blank[mode])
}

fn steps_in(word: Str) -> Int { size(word).units / padauk.step.units }

// Makes this stage of the page's table exactly. It's a trim if its trim is new, and else a cut.
fn after_stage(wood: Shape, page: Str, stage: Int) -> Shape {
  trim = if stage_row(page, "trim each end") is some(trims) { steps_in(trims[stage]) } else { 0 }
  if trim != wood.trim { return Shape { ..wood, trim } }
  arch = List.filled_by(13, at => {
    steps_in((stage_row(page, "{at * padauk.spacing()}") else panic("a mark has no row"))[stage])
  })

  expect every at, steps in arch { steps >= max(wood.sides.left[at], wood.sides.right[at]) }
  Shape.even(arch, trim)
}

test "each stage that's made exactly sounds as the page says, and the last is within tolerance" {
  set_time_limit(120s)
  var rng = random.new(u64(each(1..=3)))
  var wood = Shape { sides: random_sides(edit rng, each(90, 97, 98, 101, 102), each(0, 1, 4)) }
  page = page_for(tapped_with(wood.sides, true_pitches(wood)))
  expect page.contains("\nTUNABLE")
  rows = mode_names.map(name => stage_row(page, "{name} Hz") else panic("no pitches"))
  for stage in 0..rows[0].size {
    if stage > 0 { wood = after_stage(wood, page, stage) }
    for mode, real in true_pitches(wood) {
      // The page rounds these to a tenth.
      printed = number(rows[mode][stage])
      expect (printed - real).abs() <= 0.05 + 1e-5 * real
    }
  }

  for mode, real in true_pitches(wood) { expect cents(real, c3_targets[mode]).abs() <= 10.01 }
}

// Each of these notebooks ends with a cut and a tap of all three pitches. Its `depth` is the mean,
// rounded up, of both `tapped` and `later`, and `part` is on its page.
table Ending | notes: Text | depth: Str | tapped: Str | later: Str | part: Str {
  far_off    | far_off     | "7.3"      | "7.1/7.4"   | "7.2/7.4"  | "\n  cut "
  near       | nearly_done | "13.5"     | "13.4/13.5" | "13.5"     | "\n  cut "
  flat       | cut_flat    | "13.9"     | "13.8/13.9" | "13.9"     | "\n  trim "
  tuned      | in_tune     | "13.9"     | "13.9/13.8" | "13.9"     | "\nIN TUNE"
}

fn Ending.with_depth(self, depth: Str) -> Text { @notes.replace(@depth, depth) }

fn last_line(notes: Str, key: Str) -> Text {
  notes.lines().last_where(line => line.starts_with(key)) else panic("no {key} line")
}

// Returns the notebook with `tapped`, and then one more `cut` line that has `depth` in its place.
fn Ending.cut_again(self, depth: Str) -> Text {
  "{@with_depth(@tapped)}{last_line(@with_depth(depth), "cut")}\n"
}

test "any cut that changes a side needs a tap, even if it changes no printed depth" {
  ending = each(Ending.all)
  notes = ending.cut_again(ending.later)
  page = page_for(notes)
  expect not page.contains(ending.part) and page.contains("The last cut hasn't been tapped")
  expect page.contains(if ending is :tuned { "\nUNCONFIRMED" } else { "NEXT, don't cut yet" })
  expect page_for(notes + last_line(ending.notes, "tapped"))
    == page_for(ending.with_depth(ending.later))
}

test "such a cut is mentioned even if the tap before it was partial or doubtful" {
  tap = each("140.6 549.9", "160 549.9 1349.4")
  notes = Ending.near.cut_again(Ending.near.later).replace("140.6 549.9 1349.4", tap)
  expect page_for(notes).contains("The last cut hasn't been tapped")
}

test "a cut that repeats both sides needs no new tap" {
  ending = each(Ending.all)
  page = page_for(ending.cut_again(ending.tapped))
  expect page == page_for(ending.with_depth(ending.tapped)) and page.contains(ending.part)
}

test "evening up the sides may be the whole plan, though it changes no printed depth" {
  report = report_on("{left_shallow}tapped 131.76 526.53 1313.5")
  expect report.plan.stages == [report.notebook.removed.evened_up()]
  expect report.text().contains("\n  {finished_cut}")
}

test "a flat bar's nearest pitches are those of the wood as it is, and not of its printed depths" {
  notes = "{left_shallow}tapped C3-18 C5-12 E6-21\nshortest 450"
  expect page_for(notes).contains("129.5  -18.0       129.5  -18.0")
}

// The third mode is just flat, so a small cut, a small trim or both may be what the bar needs.
test "if the bar isn't tuned by a cut and some allowed trim alone would do, that's the plan" {
  set_time_limit(120s)
  var rng = random.new(u64(each(1..=2))), trimmed_alone = 0
  is_whole = each(true, false)
  for _ in 0..20 {
    sides = random_sides(edit rng, 100, gap: 1 + rng.below(4), is_whole)
    errors = [10.0 * rng.float() - 2.0, 10.0 * rng.float() - 2.0, -10.01 - 0.3 * rng.float()]
    heard = per_mode(mode => c3_targets[mode] * (errors[mode] / 1200.0).exp2())
    Report { notebook: read, model, plan } =
      report_on("{tapped_with(sides, heard)}shortest {448 + rng.below(3)}")
    if plan.verdict is :tunable and plan.finished.trim == 0 { continue }

    is_enough = any trim in 0..=read.bar.most_trim() {
      read.goal.is_met_by(model.pitches(Shape { sides, trim }))
    }

    expect (plan.verdict is :tunable and plan.finished.sides == sides) == is_enough
    if is_enough { trimmed_alone += 1 }
  }

  expect trimmed_alone >= 3
}

test "the sides are blamed just when the bar is untunable and its means aren't" {
  set_time_limit(120s)
  var rng = random.new(u64(each(1..=2))), blamed = 0, spared = 0
  for percent in [98, 99, 100, 101, 103] {
    for gap in [2, 6] {
      for frame in ["shortest 450", "shortest 447"] {
        sides = random_sides(edit rng, percent, gap, is_whole: true)
        means = List.filled_by(13, at => (sides.left[at] + sides.right[at]) / 2)
        page = page_for(notes_with(sides) + frame)
        means_page = page_for(notes_with(Sides { left: means, right: means }) + frame)
        if not page.contains("NOT TUNABLE") { continue }
        if means_page.contains("NOT TUNABLE") {
          expect page == means_page and not page.contains("uneven")
          spared += 1
        } else {
          expect page.lines().last() == too_uneven
          blamed += 1
        }
      }
    }
  }

  expect blamed >= 3 and spared >= 3
}

const too_uneven = "The sides are too uneven to match. Allow more trimming with a smaller shortest, or widen the tolerance."
