// Checks the rules in NOTES.md on the printed page alone, as the maker would read it.
import random
import ./bar { Arch, Bar, Millimeters, Shape }
import ./figures { Distance }
import ./goal { Goal }
import ./pitch { PerMode, cents, per_mode }
import ./reading { depth_rows, number, size, stage_depths, stage_row, template_rows, words_under }
import ./reference { Corner }
import ./samples { page_for, report_on, speed_of_sound, tapped_line }

// The blank was tapped, and then `arch` was cut on both sides, and `trimmed` steps were taken off
// each end.
data Job { bar: Bar, goal: Goal, tapped: List<F64>, arch: Arch, trimmed: Int = 0 }

fn Job.notes(self) -> Text {
  (ratios, tolerances) = (@goal.ratios, @goal.tolerances)
  """
    length {@bar.length}
    width {@bar.width}
    thickness {@bar.thickness}
    weight {@bar.weight}
    step {@bar.step}
    minimum {@bar.minimum}
    note {@goal.fundamental}
    ratios {ratios[0]} {ratios[1]}
    tolerance {tolerances[0]} {tolerances[1]} {tolerances[2]}
    tapped {@tapped.map(pitch => "{pitch}").join(" ")}
    cut {@arch.map(steps => "{@bar.step * steps}").join(" ")}
    trim {@bar.step * @trimmed}
    """
}

fn distance(word: Str) -> Distance { Distance.read(word) else panic("not a distance") }

// Returns the finished trim that's in the heading, and checks it by rules 1, 8 and 9.
fn Job.fair_trim(self, page: Str) -> Millimeters {
  heading = words_under(page, "Bar:")
  if heading.size == 2 {
    expect @trimmed == 0 and not page.lower_ascii().contains("trim")
    return 0
  }

  ["Trim:", trim_word, .., length_word, "mm"] = heading[2] else panic("no Trim line")
  (trim, length) = (size(trim_word), size(length_word))
  expect trim > 0 and trim >= @bar.step * @trimmed and trim % @bar.step == 0
  expect length + trim * 2 == @bar.length
  expect length * 10 >= @bar.length * 9 and length >= @bar.thickness * 5
  trim
}

// Rules 2, 3 and 4.
fn Job.expect_fair_template(self, rows: [List<Text>], trim: Millimeters) {
  length = distance((@bar.length - trim * 2).text())
  expect rows.size == 2 * @arch.size + 1 and size(rows[0][2]) == 0
  for at, row in rows {
    mirror = rows[rows.size - 1 - at]
    expect row[1..] == mirror[1..] and distance(row[0]) + distance(mirror[0]) == length
    expect (distance(row[0]) * 2 - length).abs() == distance(row[1]) * 2
    expect at == 0 or distance(row[0]) > distance(rows[at - 1][0])
    expect size(row[2]) % @bar.step == 0
    expect size(row[2]) + size(row[3]) == @bar.thickness and size(row[3]) >= @bar.minimum
  }
}

// Rules 1, 2, 3, 6 and 8. `half` is the template from its center to its right edge.
fn Job.expect_fair_stages(self, page: Str, half: [List<Text>], trim: Millimeters) {
  rows = depth_rows(page)
  expect rows.size == @arch.size
  for station, row in rows {
    depths = row[1..].map(size)
    expect row[0] == half[station][1]
    expect depths[0] == @bar.step * @arch[station] and depths.last() == size(half[station][2])
    expect depths.is_sorted() and depths.all(depth => depth % @bar.step == 0)
  }

  totals = List.filled_by(rows[0].size - 1, stage => rows.sum(row => size(row[stage + 1]).units))
  trims = stage_row(page, "trim each end")?.map(size) else List.filled(totals.size, Millimeters(0))
  expect trims[0] == @bar.step * @trimmed and trims.all(each => each % @bar.step == 0)

  // The trims come first, and nothing is cut until they're done.
  last_trim = trims.find(trim) else panic("no stage has the finished trim")
  expect trims[last_trim..].all(each => each == trim)
    and totals[..=last_trim].all(each => each == totals[0])
  expect_cautious(trims[..=last_trim].map(each => each.units))
  expect_cautious(totals[last_trim..])
}

fn expect_cautious(totals: [Int]) {
  for stage in 1..totals.size {
    (taken, left) = (totals[stage] - totals[stage - 1], totals[totals.size - 1] - totals[stage - 1])
    expect taken > 0 and (2 * taken <= left or stage == totals.size - 1)
  }
}

// The page may wait for a tap, and once it has had one, it offers stage 1 of its table.
fn Job.expect_cut_after_tap(self, pitches: PerMode) {
  page = page_for("{@notes()}\n{tapped_line(pitches)}")
  offered = words_under(page, "NEXT")[1]
  if stage_row(page, "trim each end") is some(trims) and trims[1] != trims[0] {
    expect offered == ["trim", trims[1]]
  } else {
    expect offered == ["cut"] + stage_depths(page, 1)
  }
}

// Rule 5, and the cord holes, by solving the printed template directly.
fn Job.expect_true_pitches(self, page: Str, half: [List<Text>], trim: Millimeters) {
  end = F64(@bar.length) / 2.0 - F64(trim)
  var corners = half.map(row => Corner { distance: number(row[1]), thickness: number(row[3]) })
  corners.push(Corner { distance: end, thickness: F64(@bar.thickness) })
  blank = reference.frequencies(reference.outline(@bar, @bar.uncut()))
  finished = reference.frequencies(corners)

  // The table of pitches has no title, so it's found by its column names.
  for mode, row in words_under(page, "             target Hz") {
    fitted = if mode < @tapped.size { mode } else { 0 }
    pitch = finished[mode] * @tapped[fitted] / blank[fitted]
    error = cents(pitch, @goal.fundamental * if mode == 0 { 1.0 } else { @goal.ratios[mode - 1] })
    expect error.abs() <= @goal.tolerances[mode] + 0.01

    // The page rounds these to a tenth.
    expect (number(row[row.size - 3]) - pitch).abs() <= 0.05 + 1e-5 * pitch
    expect (number(row[row.size - 2]) - error).abs() <= 0.06
  }

  ["They", "are", from_end, "mm", "from", "each", "end", "and", apart, ..] =
    words_under(page, "CORD HOLES")[0] else panic("no cord holes")
  still_point = reference.still_point(corners)
  expect (number(from_end) - (end - still_point)).abs() <= 0.1
  expect (number(apart) - 2.0 * still_point).abs() <= 0.1
}

// The caution about a steep or wavy arch, by the printed template's own figures.
fn expect_fair_warning(page: Str, half: [List<Text>]) {
  depths = half.map(row => size(row[2]))
  var is_strange = false
  for at in 1..half.size {
    run = size(half[at][1]) - size(half[at - 1][1])
    rim = min(depths[..at].max() else 0, depths[at + 1..].max() else 0)
    if (depths[at] - depths[at - 1]).abs() > run or rim - depths[at] > 2 { is_strange = true }
  }

  expect page.contains("CAUTION: This arch is steep or wavy") == is_strange
}

fn Job.expect_fair_page(self) {
  report = report_on(@notes())
  page = report.text()
  expect page.contains("\nTUNABLE")
  template = template_rows(page)
  trim = @fair_trim(page)
  @expect_fair_template(template, trim)
  @expect_fair_stages(page, template[@arch.size..], trim)
  @expect_true_pitches(page, template[@arch.size..], trim)
  expect_fair_warning(page, template[@arch.size..])
  @expect_cut_after_tap(report.model.pitches(Shape.even(@arch, trim: @trimmed)))
}

test "a jagged template that's called tunable really is" {
  bar = Bar { length: 608, width: 84, thickness: 19.05, weight: 639.0, step: 0.397, minimum: 4 }
  goal = Goal { fundamental: 45.38, ratios: [4.0, 10.0], tolerances: [5.0, 5.0, 5.0] }
  Job { bar, goal, tapped: [246.1, 657.2], arch: bar.uncut() }.expect_fair_page()
}

// Returns a size in whole millimeters, or with up to three places.
fn random_size(edit rng: random.Rng, low: Int, high: Int) -> Millimeters {
  grain = 10.pow(rng.below(4))
  Millimeters.units(1000 * low + rng.below(1000 * (high - low)) / grain * grain)
}

const tool_steps: List<Millimeters> = [0.01, 0.05, 0.1, 0.25, 0.397, 0.5]

// The goal is what some shape sounds like, and part of that shape may be carved already.
fn random_job(edit rng: random.Rng, is_jagged: Bool, is_trimmed: Bool = false) -> Job {
  bar = Bar {
    length: random_size(edit rng, 200, 700),
    width: 60,
    thickness: random_size(edit rng, 15, 30),
    weight: 500.0,
    step: tool_steps[rng.below(tool_steps.size)],
    minimum: random_size(edit rng, 3, 8),
  }

  var known = bar.uncut()
  for station, edit depth in known {
    smooth = bar.deepest() - bar.deepest() * station.pow(3) / bar.station_count().pow(3)
    depth = if is_jagged { rng.below(bar.deepest() + 1) } else { smooth }
  }

  trim = if is_trimmed { 1 + rng.below(bar.most_trim()) } else { 0 }
  (blank, carved) = (bar.frequencies(bar.blank()), bar.frequencies(Shape.even(known, trim)))
  tolerances: PerMode = [2.0, 5.0, 10.0]
  tenths_cut = if is_trimmed { 9 + rng.below(2) } else { rng.below(10) }
  Job {
    bar,
    goal: Goal {
      fundamental: carved[0] * speed_of_sound,
      ratios: [carved[1] / carved[0], carved[2] / carved[0]],
      tolerances: per_mode(mode => tolerances[mode]),
    },
    tapped: blank[..=rng.below(3)].map(frequency => frequency * speed_of_sound),
    arch: known.map(depth => depth * tenths_cut / 10),
    trimmed: trim / 4,
  }
}

test "the page keeps every rule, whatever the blank, the tool and the cuts so far" {
  var rng = random.new(u64(each(1..=40)))
  random_job(edit rng, is_jagged: each(false, true)).expect_fair_page()
}

test "the page keeps every rule for a bar that's trimmed" {
  set_time_limit(120s)
  var rng = random.new(u64(each(1..=15)))
  random_job(edit rng, is_jagged: each(false, true), is_trimmed: true).expect_fair_page()
}
