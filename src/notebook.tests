import ./samples { blank_notes, padauk }

// Only the sixth mark has 6.5, and only the last has 0.1, so a test can replace either.
const plain_cut = "cut 7 7 7 7 7 6.5 6 6 5 4 3 2 0.1"

fn complaint(text: Str) -> Text {
  _ = parse(text) catch e { return "{e.line else 0}: {e.message}" }
  "accepted"
}

test "a blank needs six lines, and the rest have defaults" {
  notebook = parse(blank_notes)
  expect notebook.bar == padauk and notebook.removed == padauk.blank()
  expect notebook.goal.fundamental.to_fixed(2) == "130.81"
  expect notebook.goal.ratios == [4.0, 10.0] and notebook.goal.tolerances == [10.0, 10.0, 10.0]
  expect notebook.taps == [Tap { shape: padauk.blank(), fundamental: 440.0 }]
}

test "each setting is read, among comments and Windows line endings" {
  notebook = parse(
    "\u{feff}# Low A\r\n\r\nRatios 3 6.5 # or C#\r\ntolerance 5 10 20\r\n  step\t0.25\r\n"
      + "minimum 6.5\r\na4 442\r\n{blank_notes.replace("C3", "A2")}"
  )

  expect notebook.bar == Bar { ..padauk, step: 0.25, minimum: 6.5 }
  expect notebook.goal
    == Goal { fundamental: 110.5, ratios: [3.0, 6.5], tolerances: [5.0, 10.0, 20.0] }
  expect parse(blank_notes.replace("C3", "C#3")).goal.fundamental.to_fixed(2) == "138.59"
}

test "a tap belongs to the cut above it" {
  notebook = parse("{blank_notes}{plain_cut}\ntapped 300 - A6\n{plain_cut.replace("0.1", "1")}")
  tapped: List<Int> = [70, 70, 70, 70, 70, 65, 60, 60, 50, 40, 30, 20, 1]
  expect notebook.taps[1]
    == Tap { shape: Shape.even(tapped), fundamental: 300.0, overtones: [none, 1760.0] }
  expect notebook.removed == Shape.even(tapped[..12] + [10])
}

test "a cut that breaks a rule is refused" {
  expect complaint("{blank_notes}{plain_cut}\n{plain_cut.replace("6.5", "6.4")}")
    == "8: 6.4 mm, at 55 mm from the center, is shallower than before, and wood can't be put back"
  expect complaint(blank_notes + plain_cut.replace("6.5", "17.1"))
    == "7: 17.1 mm, at 55 mm from the center, leaves less than the minimum of 5 mm"
  expect complaint(blank_notes + plain_cut.replace("6.5", "17")) == "accepted"
  expect complaint(blank_notes + plain_cut.replace("6.5", "6.55"))
    == "7: 6.55 mm, at 55 mm from the center, isn't a whole number of 0.1 mm steps"
  expect complaint(blank_notes + plain_cut.replace("6.5", "-1")).contains("can't be put back")
  expect complaint(blank_notes + "cut 7 7")
    == "7: cut takes 13 depths in mm, from the center outward, 11 mm apart"
  expect complaint("{plain_cut}\n{blank_notes}")
    == "1: the blank's tapped line has to come before any cut"
}

// Returns a notebook with a `cut` line for each of these depths, which are at the sixth mark.
fn cut_to(depths: Str) -> Text {
  blank_notes + depths.words().map(depth => plain_cut.replace("6.5", depth)).join("\n")
}

test "a pair's printed depth is its mean, rounded up to a whole step" {
  (pair, printed) = each(
    ("7.3/7.5", 74),
    ("7.2/7.5", 74),
    ("7.5/7.2", 74),
    ("7.4/7.4", 74),
    ("0/0.1", 1),
    ("17/0", 85),
    ("16.9/17", 170),
  )

  expect parse(cut_to(pair)).removed.printed_depths()[5] == printed
  expect parse("{blank_notes}step 0.25\ncut 0 7.75/7{" 0".repeat(11)}").removed.printed_depths()[1]
    == 30
}

test "each side of a pair is checked as a depth is, and either form may follow the other" {
  (place, shallower) =
    ("mm, at 55 mm from the center,", "is shallower than before, and wood can't be put back")
  (depths, message): (Text, Text) = each(
    ("7.3 7.3/7.5 7.3/7.5 7.6/7.5 7.6", "accepted"),
    ("7.35/7.45", "7: 7.35 {place} isn't a whole number of 0.1 mm steps"),
    ("7.3/7.45", "7: 7.45 {place} isn't a whole number of 0.1 mm steps"),
    ("7.3/7.5001", "7: sizes have at most three decimal places, but 7.5001 has more"),
    ("17.1/1", "7: 17.1 {place} leaves less than the minimum of 5 mm"),
    ("1/17.1", "7: 17.1 {place} leaves less than the minimum of 5 mm"),
    ("-1/3", "7: -1 {place} {shallower}"),
    ("7.3/7.5 7.8/7.4", "8: 7.4 {place} {shallower}"),
    ("7.3/7.5 7.5/7.3", "8: 7.3 {place} {shallower}"),
    ("7.3/7.5 7.4", "8: 7.4 {place} {shallower}"),
    ("7.5/7.3 7.4", "8: 7.4 {place} {shallower}"),
    ("7.4 7.3/7.9", "8: 7.3 {place} {shallower}"),
  )

  expect complaint(cut_to(depths)) == message
}

test "a pair is exactly two numbers, and isn't at the center" {
  word = each("7.3/7.4/7.5", "7.3/", "/7.5", "/", "7.3//7.5", "7.3/7.5/")
  expect complaint(cut_to(word)) == "7: a pair is two depths, such as 7.3/7.5, but {word} isn't"
  expect complaint(cut_to(each("7.3/x", "-/7.5"))).starts_with("7: cut takes depths")
  expect complaint(blank_notes + plain_cut.replace("6.5", "6.4 / 6.6")).starts_with("7: cut takes")
  expect complaint(blank_notes + plain_cut.replace("cut 7", "cut 7/7"))
    == "7: the center takes one depth, but 7/7 is a pair"
}

test "a tap belongs to the trim above it" {
  notebook = parse("{blank_notes}trim 1.2\ntapped 445\n{plain_cut}\ntrim 1.2\ntapped 300\nTrim 3")
  expect notebook.taps.map(tap => tap.shape.trim) == [0, 12, 12]
  expect notebook.removed == Shape.even(notebook.taps[2].shape.printed_depths(), trim: 30)
}

test "a trim that breaks a rule is refused" {
  (lines, message) = each(
    ("trim 0", "accepted"),
    ("trim 22.5", "accepted"),
    ("trim 22.6", "7: 22.6 mm off each end leaves less than the shortest length of 405 mm"),
    ("trim 9e15", "7: 9e15 mm off each end leaves less than the shortest length of 405 mm"),
    ("trim 5\nshortest 440", "accepted"),
    (
      "trim 5.1\nshortest 440",
      "7: 5.1 mm off each end leaves less than the shortest length of 440 mm",
    ),
    ("trim 1.25", "7: 1.25 mm off each end isn't a whole number of 0.1 mm steps"),
    ("trim -0.1", "7: a trim can't be negative"),
    (
      "trim 1.2\ntrim 1.1",
      "8: 1.1 mm off each end is less than before, and wood can't be put back",
    ),
  )

  expect complaint(blank_notes + lines) == message
}

test "a trim needs a tapped blank, and has to leave a beam" {
  expect complaint("trim 0\n{blank_notes}")
    == "1: the blank's tapped line has to come before any trim"
  stubby = blank_notes.replace("22", "88")
  expect complaint(stubby + "trim 5") == "accepted"
  expect complaint(stubby + "trim 5.1")
    == "7: 5.1 mm off each end leaves the bar less than 5 times as long as it's thick"
}

test "the shortest is from 80% to 100% of the length" {
  shortest: Millimeters = each(360, 440.5, 450)
  expect parse("{blank_notes}shortest {shortest}").bar == Bar { ..padauk, shortest }
  expect complaint(
    "{blank_notes}shortest {each("359.999", "450.001", "-400", "9e15", "", "400 400")}"
  ) == "7: shortest takes a size from 80% to 100% of the length"
  expect complaint("shortest 400\n{blank_notes}shortest 400")
    == "8: shortest was already given on line 1"
}

test "a malformed line is told what it takes" {
  line = each(
    "ratios 10 4",
    "ratios 1 4",
    "ratios 4",
    "tolerance 0",
    "tolerance 5 5",
    "tolerance nan",
    "step 0",
    "step 0.1 mm",
    "minimum 0",
    "a4 44",
    "tapped",
    "tapped - 400",
    "tapped 400 300",
    "tapped 400 1200 1100",
    "tapped 1 2 3 4",
    "tapped H4",
    "trim",
    "trim 1 1",
    "trim 1mm",
    "trim 1/1",
  )

  expect complaint(blank_notes + line).starts_with("7: {line.cut(' ').0} takes ")
}

// Each way to give a size or a depth, with @ in place of its decimals.
const sized_notes: List<Text> = [
  blank_notes.replace("450", "450@"),
  blank_notes.replace("60", "60@"),
  blank_notes.replace("22", "22@"),
  "{blank_notes}minimum 5@",
  "{blank_notes}shortest 440@",
  "{blank_notes}step 1@",
  "{blank_notes}trim 1@",
  blank_notes + plain_cut.replace("cut 7", "cut 7@"),
  blank_notes + plain_cut.replace("0.1", "1@"),
  cut_to("6@/7"),
  cut_to("6/7@"),
]

test "any size or depth is refused for its places just when it has a digit past the third" (
  decimals: [u8; 6],
  count: u8,
) {
  digits = decimals[..Int(count) % 7].map(digit => "{digit % 10}").join("")
  has_too_many = any at in 3..digits.size { digits[at] != '0' }
  for notes in sized_notes {
    message = complaint(notes.replace("@", ".{digits}"))
    expect message.contains("sizes have at most three decimal places") == has_too_many
    expect not message.contains(" takes ")
  }
}

test "places are counted in the number, however it's written" {
  expect complaint("{blank_notes}step {each(".79375", "79375e-5", "7.9375E-1", "0.0001", "1e-4")}")
    .contains("three decimal places")
  expect complaint("{blank_notes}step {each("0.7940000", "7.9400e-1", "0.0794e1")}") == "accepted"

  // These have some other fault.
  huge = "9".repeat(30)
  word = each("0.001", "11.00000", "1.2345e30", huge, "{huge}.00000", "nan", "inf", "0.1234mm")
  expect complaint("{blank_notes}step {word}") == "7: step takes a size from 0.01 to 10 mm"
}

test "a missing, repeated, unknown or impossible setting is refused" {
  for key in ["length", "width", "thickness", "weight", "note", "tapped"] {
    expect complaint(blank_notes.replace(key, "#")).starts_with("0: there's no {key} line")
  }

  expect complaint(blank_notes + "width 50") == "7: width was already given on line 2"
  expect complaint(blank_notes + "height 5")
    .starts_with("7: a line has to begin with one of length, ")
  expect complaint(blank_notes.replace("450", "18")) == "1: length takes a size from 50 to 3000 mm"
  expect complaint(blank_notes + "minimum 23")
    == "3: the blank is thinner than the minimum of 23 mm"
  expect complaint(blank_notes.replace("450", "109"))
    == "3: a blank has to be at least 5 times as long as it's thick"
}

test "a damaged notebook is refused, or still gives a bar that keeps its minimum" (
  position: u16,
  new_byte: u8?,
) {
  var text =
    copy "{blank_notes}ratios 4 10\ntolerance 9\n{plain_cut}\ntrim 2\ntapped C#4+8 - 1800".bytes
  at = Int(position) % text.size
  if new_byte is some(byte) { text[at] = byte } else { text.truncate(at) }
  notebook = parse(text.utf8_lossy()) catch _ { return }
  expect notebook.bar.thicknesses(notebook.removed.printed_depths())
    .all(thickness => thickness >= 5.0)
  expect not notebook.taps.is_empty()
}
