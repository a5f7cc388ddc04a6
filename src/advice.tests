import ./report { Report }
import ./samples { blank_notes }

const fully_tapped = blank_notes.replace("440", "440 1155 2120")
const first_cut = "cut 7.4 7.4 7.4 7.4 7.3 7 6.6 6.2 5.4 4.6 3.5 2.4 1.2\n"

fn cautions_on(notes: Str) -> List<Text> {
  Report(notebook.parse(notes))
    .text()
    .lines()
    .filter_map(line => line.strip_prefix("CAUTION: ").map(rest => Text(rest)))
}

fn is_only_caution(notes: Str, start: Str) -> Bool {
  cautions_on(notes) is [caution] and caution.starts_with(start)
}

test "ordinary measurements get no caution" {
  expect cautions_on(fully_tapped).is_empty()
  expect cautions_on("{fully_tapped}{first_cut}tapped 290 880 1850").is_empty()
}

test "a wrong unit, octave or mode is noticed" {
  expect is_only_caution(fully_tapped.replace("445.5", "15.7"), "That density")
  expect is_only_caution(blank_notes.replace("440", "880 2310 4240"), "That stiffness")
  expect cautions_on(fully_tapped.replace("1155", "1500"))
    == ["The second mode was expected near 1155 Hz, not 1500. Tap it again before you cut."]
  expect is_only_caution("{fully_tapped}{first_cut}tapped 285 894 2900", "The third mode")
}

test "what hasn't been heard is pointed out" {
  expect is_only_caution(blank_notes, "An overtone is missing")
  expect is_only_caution(fully_tapped + first_cut, "The last cut hasn't been tapped")
}

test "an untunable bar gets the remedy that fits" {
  (lines, remedy) = each(
    ("C5", "The fundamental is already flat"),
    ("C4", "The third mode is already flat"),
    ("C2", "It's still sharp at the minimum"),
    ("C3\nstep 8", "Try other ratios"),
  )

  expect Report(notebook.parse(blank_notes.replace("C3", lines))).text().contains(remedy)
}

// A tap at the center doesn't sound the second mode, so the next pitch that's heard is the third.
test "the third mode is still noticed in the second's place after another tap" {
  notes = "{blank_notes.replace("440", "440 2120")}tapped {each("440 2120", "440")}"
  expect cautions_on(notes)
    .has("The second mode was expected near 1155 Hz, not 2120. Tap it again before you cut.")
}
