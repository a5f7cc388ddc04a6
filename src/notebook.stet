// Reads the maker's notebook for one bar: its settings, and then each cut, trim and tap in order.
part notebook_meaning

import ./bar {
  Bar, Breadth, Grams, Length, Millimeters, Shape, Sides, Step, min_slenderness, size_text,
  suits_as_shortest,
}
import ./goal { Goal, Ratio, Tolerance }
import ./model { Tap }
import ./pitch { Hertz, PerMode }

pub type Notebook {
  pub readonly bar: Bar,
  pub readonly goal: Goal,
  pub readonly a4: Hertz,
  pub readonly removed: Shape,
  pub readonly taps: List<Tap> = [],
}
  claim @bar.allows_shape(@removed)

pub data Mistake { line: Int?, message: Text }

// The word that begins a line, and what has to follow it.
table Key   | takes: Str {
  length    | "a size from 50 to 3000 mm"
  width     | "a size from 1 to 300 mm"
  thickness | "a size from 1 to 300 mm"
  weight    | "a weight from 1 to 100000 g"
  note      | "a pitch, such as C3, F#2+5 or 130.8"
  ratios    | "two rising numbers above 1 and up to 100, such as 4 10"
  tolerance | "one number of cents from 0.1 to 1200, or one for each of the three pitches"
  step      | "a size from 0.01 to 10 mm"
  minimum   | "a size from 1 to 300 mm"
  shortest  | "a size from 80% to 100% of the length"
  a4        | "a frequency from 220 to 880 Hz"
  tapped    | "one to three rising pitches, such as 131.5 C5+20 1330, with - for a missed overtone"
  cut       | "depths in mm, from the center outward"
  trim      | "the total that's been taken off each end, in mm"
}

data Line { number: Int, key: Key, values: List<Text> }

pub fn parse(text: Str) -> Notebook {
  claim if succeeds { result.is_written_in(text) }

  read_lines(split_lines(text))
}

pub fn Notebook.last_tap(self) -> read Tap {
  @taps.last() else panic("a notebook with no tap is refused")
}

// Returns the last tap's pitches, if it has all three and nothing has been cut or trimmed since.
pub fn Notebook.heard(self) -> PerMode? {
  tap = try @taps.last()
  if tap.shape != @removed { return none }
  [tap.fundamental, try tap.overtones[0], try tap.overtones[1]]
}

fn read_lines(lines: [Line]) -> Notebook {
  claim if succeeds { result.records(lines) }

  bar = read_bar(lines)
  a4: Hertz = if setting(lines, :a4) is some(line) { line.a4() } else { 440.0 }
  goal = read_goal(lines, a4)
  var notebook = Notebook { bar, goal, a4, removed: bar.blank() }
  for at, line in lines {
    invariant identical(notebook.bar, bar)
      and identical(notebook.a4, a4)
      and identical(notebook.goal, goal)
    invariant are_taps(bar, a4, notebook.taps, lines[..at])
    invariant are_last_sides(bar, notebook.removed.sides, lines[..at])
    invariant covers_every_cut(bar, notebook.removed.sides, lines[..at])
    invariant is_last_trim(bar, notebook.removed.trim, lines[..at])
    invariant covers_every_trim(bar, notebook.removed.trim, lines[..at])

    if line.key is :cut { notebook.add_cut(line) }
    if line.key is :trim { notebook.add_trim(line) }
    if line.key is :tapped { notebook.add_tap(line) }
  }

  if notebook.taps.is_empty() { fail missing(:tapped) }
  notebook
}

fn split_lines(text: Str) -> List<Line> {
  claim if succeeds { are_lines(result, text.lines()) }

  var lines = List<Line>()
  rows = text.lines()
  for index, row in rows {
    words = words_of(row)
    first = words.first() else continue
    key = Key.from_name(first.lower_ascii()) else fail Mistake {
      line: index + 1,
      message: "a line has to begin with one of {Key.all.map(key => key.name).join(", ")}",
    }

    lines.push(Line { number: index + 1, key, values: words[1..] })
  }

  lines
}

// A comment begins with a word that starts with #, so the one in C#3 doesn't count.
fn words_of(row: Str) -> List<Text> {
  claim result == uncommented_words(row)

  var words = row.words().map(word => Text(word))
  if words.find_where(word => word.starts_with("#")) is some(at) { words.truncate(at) }
  words
}

fn setting(lines: [Line], key: Key) -> Line? {
  claim fails == (lines.count(line => line.key == key) > 1)
  claim if succeeds { (result is not none) == has_line(lines, key) }
  claim if succeeds {
    every line in lines {
      if line.key == key { result == line }
    }
  }

  found = lines.filter(line => line.key == key)
  if found.size > 1 {
    fail found[1].mistake("{key.name} was already given on line {found[0].number}")
  }

  found.first()
}

fn required(lines: [Line], key: Key) -> Line { setting(lines, key) else fail missing(key) }

fn missing(key: Key) -> Mistake {
  Mistake { line: none, message: "there's no {key.name} line, which takes {key.takes}" }
}

fn read_bar(lines: [Line]) -> Bar {
  claim if succeeds { is_written_bar(result, lines) }

  length = required(lines, :length).length()
  width = required(lines, :width).breadth()
  thickness_line = required(lines, :thickness)
  thickness = thickness_line.breadth()
  weight = required(lines, :weight).grams()
  step: Step = if setting(lines, :step) is some(line) { line.step() } else { 0.1 }
  minimum: Breadth = if setting(lines, :minimum) is some(line) { line.breadth() } else { 5 }
  if minimum > thickness {
    fail thickness_line.mistake("the blank is thinner than the minimum of {size_text(minimum)} mm")
  }

  if thickness * min_slenderness > length {
    fail thickness_line.mistake(
      "a blank has to be at least {min_slenderness} times as long as it's thick"
    )
  }

  shortest: Millimeters? = if setting(lines, :shortest) is some(line) {
    line.shortest(length)
  } else {
    none
  }

  Bar { length, width, thickness, weight, step, minimum, shortest }
}

fn read_goal(lines: [Line], a4: Hertz) -> Goal {
  claim if succeeds { is_written_goal(result, a4, lines) }

  note = required(lines, :note)
  Goal {
    fundamental: pitch.parse(note.value(), a4) else fail note.malformed(),
    ratios: if setting(lines, :ratios) is some(line) { line.ratios() } else { [4.0, 10.0] },
    tolerances: if setting(lines, :tolerance) is some(line) {
      line.tolerances()
    } else {
      [10.0; 3]
    },
  }
}

fn Notebook.add_cut(edit self, line: Line) {
  // No later line can make the plan forget wood that's gone.
  claim (old @removed).can_become(@removed) and @removed.trim == (old @removed).trim
  claim if succeeds { are_written_sides(@bar, @removed.sides, line) }

  // Once the blank has been tapped, a cut is refused just when it breaks a rule.
  claim succeeds == (not @taps.is_empty() and is_fair_cut(@bar, (old @removed).sides, line))

  if @taps.is_empty() {
    fail line.mistake("the blank's tapped line has to come before any cut")
  }

  before = @removed.sides
  if line.values.size != before.left.size {
    fail line.mistake("cut takes {before.left.size} {line.key.takes}, {@bar.spacing()} mm apart")
  }

  var sides = Sides { left: [], right: [] }
  for station, word in line.values {
    if station == 0 and word.has('/') {
      fail line.mistake("the center takes one depth, but {word} is a pair")
    }

    (left, right) = line.sides(word)
    sides.left.push(line.depth(left, @bar, station, before: before.left[station]))
    sides.right.push(line.depth(right, @bar, station, before: before.right[station]))
  }

  @removed.sides = sides
}

// Returns the left and right depths at a mark. A single number stands for both.
fn Line.sides(self, word: Str) -> (Str, Str) {
  (left, some(right)) = word.cut('/') else return (word, word)
  if left.is_empty() or right.is_empty() or right.has('/') {
    fail @mistake("a pair is two depths, such as 7.3/7.5, but {word} isn't")
  }

  (left, right)
}

// Reads one side's depth, in steps. That side was already `before` steps deep.
fn Line.depth(self, word: Str, bar: Bar, station: Int, before: Int) -> Int {
  claim succeeds == is_fair_depth(bar, before, Millimeters.read(word))
  claim if succeeds {
    before <= result <= bar.deepest()
      and Millimeters.read(word) is some(written)
      and written.units == result * bar.step.units
  }

  depth = @size(word)
  steps = depth.units / bar.step.units
  place = "{word} mm, at {station * bar.spacing()} mm from the center,"
  if depth.units % bar.step.units != 0 {
    fail @mistake("{place} isn't a whole number of {size_text(bar.step)} mm steps")
  }

  if steps < before {
    fail @mistake("{place} is shallower than before, and wood can't be put back")
  }

  if steps > bar.deepest() {
    fail @mistake("{place} leaves less than the minimum of {size_text(bar.minimum)} mm")
  }

  steps
}

fn Notebook.add_trim(edit self, line: Line) {
  claim @removed.trim >= (old @removed).trim and @removed.sides == (old @removed).sides
  claim if succeeds { is_written_trim(@bar, @removed.trim, line) }

  // Once the blank has been tapped, a trim is refused just when it breaks a rule.
  claim succeeds == (not @taps.is_empty() and is_fair_trim(@bar, (old @removed).trim, line))

  if @taps.is_empty() {
    fail line.mistake("the blank's tapped line has to come before any trim")
  }

  word = line.value()
  trim = line.size(word)
  steps = trim.units / @bar.step.units
  place = "{word} mm off each end"
  if trim < 0 { fail line.mistake("a trim can't be negative") }
  if trim.units % @bar.step.units != 0 {
    fail line.mistake("{place} isn't a whole number of {size_text(@bar.step)} mm steps")
  }

  if steps < @removed.trim {
    fail line.mistake("{place} is less than before, and wood can't be put back")
  }

  if steps > @bar.most_trim() {
    fail line.mistake(
      if @bar.frame_length() >= @bar.thickness * min_slenderness {
        "{place} leaves less than the shortest length of {size_text(@bar.frame_length())} mm"
      } else {
        "{place} leaves the bar less than {min_slenderness} times as long as it's thick"
      }
    )
  }

  @removed.trim = steps
}

fn Notebook.add_tap(edit self, line: Line) {
  claim @removed == old @removed
  claim if succeeds {
    @taps.last() is some(tap)
      and identical(@taps, old @taps + [tap])
      and tap.shape == @removed
      and is_written_tap(@a4, tap, line)
  }

  if not (1 <= line.values.size <= 3) { fail line.malformed() }
  fundamental = pitch.parse(line.values[0], @a4) else fail line.malformed()
  var tap = Tap { shape: @removed, fundamental }, highest = fundamental
  for at, word in line.values[1..] {
    if word == "-" { continue }
    overtone = pitch.parse(word, @a4) else fail line.malformed()
    if overtone <= highest { fail line.malformed() }
    tap.overtones[at] = overtone
    highest = overtone
  }

  @taps.push(tap)
}

fn Line.mistake(self, message: Str) -> Mistake { Mistake { line: @number, message } }
fn Line.malformed(self) -> Mistake { @mistake("{@key.name} takes {@key.takes}") }

fn Line.value(self) -> Str {
  if @values.size != 1 { fail @malformed() }
  @values[0]
}

fn Line.size(self, word: Str) -> Millimeters {
  if Millimeters.read(word) is some(size) { return size }
  if not has_too_many_places(word) { fail @malformed() }
  fail @mistake("sizes have at most three decimal places, but {word} has more")
}

// An exponent moves the point, as in 79375e-5.
fn has_too_many_places(word: Str) -> Bool {
  if word.to_float() is none { return false }
  number = word.lower_ascii()
  (digits, exponent) = number.cut('e')
  places = (digits.cut('.').1 else "").trim_end_chars("0").size
  (exponent else "0").to_int() is some(shift) and shift < places - Millimeters.places
}

fn Line.length(self) -> Length { Length.of(@size(@value())) else fail @malformed() }
fn Line.breadth(self) -> Breadth { Breadth.of(@size(@value())) else fail @malformed() }
fn Line.step(self) -> Step { Step.of(@size(@value())) else fail @malformed() }

fn Line.shortest(self, length: Length) -> Millimeters {
  shortest = @size(@value())
  if not suits_as_shortest(length, shortest) { fail @malformed() }
  shortest
}

fn Line.float(self, word: Str) -> F64 { word.to_float() else fail @malformed() }
fn Line.grams(self) -> Grams { Grams.of(@float(@value())) else fail @malformed() }
fn Line.ratio(self, at: Int) -> Ratio { Ratio.of(@float(@values[at])) else fail @malformed() }

fn Line.a4(self) -> Hertz {
  frequency = @float(@value())
  if not (220.0 <= frequency <= 880.0) { fail @malformed() }
  frequency
}

fn Line.ratios(self) -> [Ratio; 2] {
  if @values.size != 2 or @ratio(0) >= @ratio(1) { fail @malformed() }
  [@ratio(0), @ratio(1)]
}

fn Line.tolerance(self, at: Int) -> Tolerance {
  Tolerance.of(@float(@values[at])) else fail @malformed()
}

fn Line.tolerances(self) -> [Tolerance; 3] {
  match @values.size {
    1 => [@tolerance(0); 3]
    3 => [@tolerance(0), @tolerance(1), @tolerance(2)]
    else => fail @malformed()
  }
}
