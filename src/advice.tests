import ./bar { Step }
import ./samples { blank_notes, first_cut, fully_tapped, page_for, report_on, tapped_line, wood_in }

fn cautions_on(notes: Str) -> List<Text> {
  page_for(notes).lines().filter_map(line => line.strip_prefix("CAUTION: ").map(rest => Text(rest)))
}

fn is_only_caution(notes: Str, start: Str) -> Bool {
  cautions_on(notes) is [caution] and caution.starts_with(start)
}

test "ordinary measurements get no caution" {
  expect cautions_on(fully_tapped).is_empty()
  expect cautions_on("{fully_tapped}{first_cut}tapped 290 880 1850").is_empty()
}

test "a wrong unit, octave or mode is noticed" {
  expect is_only_caution(fully_tapped.replace("445.5", "15.7"), "That density")
  expect is_only_caution(blank_notes.replace("440", "880 2310 4240"), "That stiffness")
  expect cautions_on(fully_tapped.replace("1155", "1500"))
    == ["The second mode was expected near 1155 Hz, not 1500. Tap it again before you cut."]
  expect is_only_caution("{fully_tapped}{first_cut}tapped 285 894 2900", "The third mode")
}

test "what hasn't been heard is pointed out" {
  expect is_only_caution(blank_notes, "An overtone is missing")
  expect is_only_caution(fully_tapped + first_cut, "The last cut hasn't been tapped")
  expect is_only_caution(fully_tapped + "trim 1", "The last cut hasn't been tapped")
}

test "a trim that repeats the last needs no new tap" {
  expect cautions_on(fully_tapped + each("trim 0", "trim 1\ntapped 444 1165 2137\ntrim 1.0"))
    .is_empty()
}

// This trim raises the fundamental by over 300 cents.
test "a tap after a trim is compared with what the shorter bar should give" {
  notes = "{fully_tapped}shortest 400\ntrim 25\n"
  expect not cautions_on(notes + "tapped 553 1435 2600")
    .any(caution => caution.contains("expected"))
  expect cautions_on(notes + "tapped 440 1155 2120")[0].starts_with("The fundamental was expected")
}

test "an untunable bar gets the remedy that fits" {
  (lines, remedy) = each(
    ("C5", "The fundamental is already flat"),
    ("C4", "The third mode is already flat"),
    ("C2", "It's still sharp at the minimum"),
    ("C3\nstep 8", "Try other ratios"),
  )

  expect page_for(blank_notes.replace("C3", lines)).contains(remedy)
}

// No arch brings this blank down to C1, so the nearest is as deep as the tool can go.
test "the minimum is blamed just when whole steps come within 1 mm of it" {
  step: Step = each(0.1, 0.7, 1.5, 2, 3, 4, 5, 10)
  for minimum in ["4.999", "5", "6", "7.5"] {
    notes = "{blank_notes.replace("C3", "C1")}step {step}\nminimum {minimum}\nshortest 450"
    report = report_on(notes)
    blank = report.notebook.bar
    spare = (blank.thickness - blank.minimum) % step
    expect report.text()
      .ends_with(if spare <= 1 { "or a lower minimum.\n" } else { "the nearest's errors.\n" })
  }
}

// A tap at the center doesn't sound the second mode, so the next pitch that's heard is the third.
test "the third mode is still noticed in the second's place after another tap" {
  notes = "{blank_notes.replace("440", "440 2120")}tapped {each("440 2120", "440")}"
  expect cautions_on(notes)
    .has("The second mode was expected near 1155 Hz, not 2120. Tap it again before you cut.")
}

// The maker mishears the blank's second or third mode, and then goes on in any of these ways.
table Sequel   | cut: Str  | taps: Int | modes_heard: Int {
  repeats      | ""        | 2         | 3
  hears_less   | ""        | 2         | 1
  cuts         | first_cut | 0         | 3
  cuts_repeats | first_cut | 2         | 3
  cuts_less    | first_cut | 2         | 1
}

test "no plan rests on an overtone that's far from the wood's own without a caution that names it" {
  (mode, sequel) = (each(1, 2), each(Sequel.all))
  error = each(-700.0, -250.0, -150.0, 150.0, 250.0, 700.0)
  real = wood_in(blank_notes)
  var misheard = copy real
  misheard.scales[mode] *= (error / 1200.0).exp2()

  var notes = blank_notes + tapped_line(misheard.pitches(real.bar.blank())) + sequel.cut
  removed = notebook.parse(notes).removed
  notes.add(tapped_line(misheard.pitches(removed)[..sequel.modes_heard]).repeat(sequel.taps))

  warning = "The {mode_names[mode]} was expected near"
  expect cautions_on(notes).any(caution => caution.starts_with(warning)) == (error.abs() > 200.0)

  // Hearing it right, twice, puts an end to the caution.
  expect cautions_on(notes + tapped_line(real.pitches(removed)).repeat(2)).is_empty()
}

// What's written between the last two taps, and whether it removes any wood.
table Between | line: Text                          | removes_wood: Bool {
  nothing     | ""                                  | false
  same_cut    | first_cut                           | false
  same_pair   | first_cut.replace("7.3", "7.3/7.3") | false
  no_trim     | "trim 0\n"                          | false
  cut         | first_cut.replace("7.3", "7.4")     | true
  one_side    | first_cut.replace("7.3", "7.3/7.4") | true
  trim        | "trim 0.1\n"                        | true
}

test "a pitch may move 50 cents if both taps have it and no wood was removed, and else 200" {
  (mode, between, had_overtones) = (each(0..3), each(Between.all), each(true, false))
  (wood, cut) = (wood_in(blank_notes), notebook.parse(blank_notes + first_cut).removed)
  earlier = tapped_line(wood.pitches(cut)[..if had_overtones { 3 } else { 1 }])
  notes = blank_notes + first_cut + earlier + between.line
  limit = if between.removes_wood or (mode > 0 and not had_overtones) { 200.0 } else { 50.0 }
  for move in [-201.0, -199.0, -51.0, -49.0, 49.0, 51.0, 199.0, 201.0] {
    var pitches = wood.pitches(notebook.parse(notes).removed)
    pitches[mode] *= (move / 1200.0).exp2()
    warning = "The {mode_names[mode]} was expected near"
    expect cautions_on(notes + tapped_line(pitches)).any(caution => caution.starts_with(warning))
      == (move.abs() > limit)
  }
}

test "a pitch that the tuner shows to have moved by just 50 cents gets no caution" {
  (note, sign) = (each("G4", "G#4", "A4", "Bb4", "B4"), each("+", "-"))
  for cents in ["50", "50.01"] {
    notes = "{blank_notes.replace("440", note)}tapped {note}{sign}{cents}"
    expect cautions_on(notes).any(caution => caution.contains("expected")) == (cents != "50")
  }
}

const strange_arch = "This arch is steep or wavy, so its pitches are less certain. Another length of blank may avoid it."

const three_hollows =
  "length 460\nwidth 60\nthickness 24\nweight 497\nnote E2\nratios 4 9.8\ntapped 505.5\n"

test "a strange arch gets the last caution, and is still offered" {
  expect cautions_on(three_hollows) is [_, last] and last == strange_arch
  expect page_for(three_hollows)
    .contains("\n  cut 9.5 9.5 9.5 9.5 9.5 9.5 7.6 0.0 0.0 3.2 8.0 9.5 8.0\n")

  cautions = cautions_on(blank_notes.replace("440", "440 2120"))
  expect cautions is [_, _, third] and third == strange_arch
}

test "only a tunable page cautions about its arch" {
  (lines, verdict) = each(
    ("", plan.Verdict.unconfirmed),
    ("tapped 82.4 329.6 807.6", :in_tune),
    ("tapped 80 329.6 807.6\nshortest 460", :untunable(:no_arch)),
  )

  notes = "{three_hollows}cut 19 19 19 19 19 19 15.2 0 0 6.5 16 18.9 16.1\n{lines}"
  expect report_on(notes).plan.verdict == verdict
  expect not cautions_on(notes).has(strange_arch)
}
