// Checks rule 7, on what the page says to do next, after any run of good, partial and mistaken
// entries.
import ./report { Report }
import ./samples {
  cut_flat, cut_line, finished_arch, fully_tapped, padauk, page_for, report_on, wood_in,
}

// What the maker can add to the notebook.
type Entry =
  | cuts
  | trims
  | hears_all
  | misses_second
  | misses_third
  | hears_one
  | mishears_one
  | skips_mode

// A true tap may lack a pitch, but has none that's wrong.
const true_taps: List<Entry> = [:hears_all, :misses_second, :misses_third, :hears_one]
const all_taps = true_taps + [Entry.mishears_one, :skips_mode]
const cut_or_any_tap = [Entry.cuts] + all_taps

// This is 212 cents, which is just too far for uneven wood to explain.
const misheard_ratio = 1.13

// Returns the line that records this entry, once the bar has this shape.
fn Entry.line(self, wood: Model, shape: Shape) -> Text {
  [first, second, third] = wood.pitches(shape)
  match self {
    :cuts => cut_line(shape.printed_depths())
    :trims => "trim {padauk.step * shape.trim}\n"
    :hears_all => "tapped {first} {second} {third}\n"
    :misses_second => "tapped {first} - {third}\n"
    :misses_third => "tapped {first} {second}\n"
    :hears_one => "tapped {first}\n"
    :mishears_one => "tapped {first * misheard_ratio} {second} {third}\n"
    :skips_mode => "tapped {first} {third}\n"
  }
}

// The first cut takes this much of the finished arch, and each later one takes 1% more.
fn report_after(entries: [Entry], first_percent: Int) -> Report {
  wood = wood_in(fully_tapped)
  var notes = Text(fully_tapped), arch = padauk.uncut(), percent = first_percent
  for entry in entries {
    if entry is :cuts {
      arch = finished_arch.map(steps => steps * percent / 100)
      percent += 1
    }

    notes.add(entry.line(wood, Shape.even(arch)))
  }

  report_on(notes)
}

fn offers_cut(page: Str) -> Bool { page.contains("\n  cut ") or page.contains("NEXT, cut") }

fn says_to_tap(page: Str) -> Bool {
  page.lines().any(line => line.starts_with("CAUTION") and line.contains("Tap it"))
}

test "a page never offers a cut while one of its cautions says to tap first" {
  page = report_after([:cuts, each(cut_or_any_tap), each(cut_or_any_tap)], each(20, 60)).text()
  if page.contains("\nTUNABLE") {
    expect offers_cut(page) == not says_to_tap(page)
    expect page.contains("NEXT, don't cut yet") == says_to_tap(page)
  } else {
    expect not offers_cut(page)
  }
}

// No arch brings this blank down to C2.
test "an untunable page ends by asking for a tap just when one of its cautions does" {
  wood = wood_in(fully_tapped)
  var notes = fully_tapped.replace("C3", "C2") + "shortest 450\n", arch = padauk.uncut()
  for entry in [each(cut_or_any_tap), each(cut_or_any_tap)] {
    if entry is :cuts { arch = arch.map(steps => steps + 10) }
    notes.add(entry.line(wood, Shape.even(arch)))
  }

  page = page_for(notes)
  ending = page.split_text("\n\n").last() else panic("a page has a section")
  expect page.contains("\nNOT TUNABLE") and not offers_cut(page)
  expect ending.starts_with("NEXT, don't cut yet") == says_to_tap(page)
}

// The third mode is the nearest to its target, and stage 1 takes it within a semitone from about
// 87%.
test "a cut to within a semitone of a target is offered only after all three pitches are heard" {
  (earlier, latest) = (each(Entry.hears_all, :hears_one), each([Entry.cuts] + true_taps))
  (targets, semitone) = ([130.8128, 523.2511, 1308.128], 1.059463)
  var pages_near = 0, pages_far = 0
  for percent in [70, 84, 85, 86, 87, 88, 89, 90, 97] {
    report = report_after([:cuts, earlier, latest], percent)
    pitches = report.model.pitches(report.plan.stages[0])
    is_near = any mode in 0..3 { pitches[mode] < targets[mode] * semitone }
    if is_near { pages_near += 1 } else { pages_far += 1 }
    expect offers_cut(report.text())
      == (latest is :hears_all or (latest is not :cuts and not is_near))
  }

  expect pages_near >= 3 and pages_far >= 3
}

// The bar starts far flat. Each trim takes 0.1 mm more off each end.
test "a trim is offered just when all three pitches have been heard since, and none is in doubt" {
  var notes = cut_flat.replace("C3-18 C5-12 E6-21", "C3-78 C5-62 E6-61")
  wood = wood_in(notes)
  var shape = notebook.parse(notes).removed
  entries = [each([Entry.trims] + true_taps), each([Entry.trims] + all_taps)]
  for entry in entries {
    if entry is :trims { shape.trim += 1 }
    notes.add(entry.line(wood, shape))
  }

  page = page_for(notes)
  is_offered = entries[1] is :hears_all
  expect page.contains("\n  trim ") == is_offered and not offers_cut(page)
  expect page.contains("NEXT, don't cut yet")
    == if page.contains("\nTUNABLE") { not is_offered } else { says_to_tap(page) }
}

test "a tap with all three pitches doesn't get a trim if it's a surprise" {
  notes = cut_flat.replace("tapped C3-18", "tapped E3 E5 G6\ntapped C3-18")
  page = page_for(notes)
  expect page.contains("\nTrim: 1.2 mm") and says_to_tap(page)
  expect page.contains("NEXT, don't cut yet") and not page.contains("\n  trim ")
}
