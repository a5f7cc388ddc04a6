// What a notebook's lines mean, for the claims on reading one. It follows README.md, and has to
// stay apart from the code that reads them.
part of notebook

// Says whether this is the notebook that the maker wrote.
pub spec fn Notebook.is_written_in(self, text: Str) -> Bool {
  split_lines(text) returns lines and are_lines(lines, text.lines()) and @records(lines)
}

// There's one line for each row that has words, in order.
spec fn are_lines(lines: [Line], rows: [Str]) -> Bool {
  row = rows.last() else return lines.is_empty()
  words = uncommented_words(row)
  if words.is_empty() { return are_lines(lines, rows[..rows.size - 1]) }
  line = lines.last() else return false
  line.number == rows.size
    and line.key.name == words[0].lower_ascii()
    and line.values == words[1..]
    and are_lines(lines[..lines.size - 1], rows[..rows.size - 1])
}

spec fn uncommented_words(row: [u8]) -> [[u8]] {
  words = row.word_list()
  words[..words.find_where(word => word.starts_with("#")) else words.size]
}

spec fn Notebook.records(self, lines: [Line]) -> Bool {
  is_written_bar(@bar, lines)
    and is_written_a4(@a4, lines)
    and is_written_goal(@goal, @a4, lines)
    and are_last_sides(@bar, @removed.sides, lines)
    and covers_every_cut(@bar, @removed.sides, lines)
    and is_last_trim(@bar, @removed.trim, lines)
    and covers_every_trim(@bar, @removed.trim, lines)
    and are_taps(@bar, @a4, @taps, lines)
}

spec fn has_line(lines: [Line], key: Key) -> Bool { lines.any(line => line.key == key) }

spec fn is_written_bar(bar: Bar, lines: [Line]) -> Bool {
  is_written_size(bar.length, lines, :length)
    and is_written_size(bar.width, lines, :width)
    and is_written_size(bar.thickness, lines, :thickness)
    and (if has_line(lines, :step) {
      is_written_size(bar.step, lines, :step)
    } else {
      bar.step == 0.1
    })
    and (if has_line(lines, :minimum) {
      is_written_size(bar.minimum, lines, :minimum)
    } else {
      bar.minimum == 5
    })
    and (if bar.shortest is some(shortest) {
      is_written_size(shortest, lines, :shortest)
    } else {
      not has_line(lines, :shortest)
    })
    and is_written_numbers([bar.weight], lines, :weight)
}

spec fn is_written_a4(a4: Hertz, lines: [Line]) -> Bool {
  if has_line(lines, :a4) { is_written_numbers([a4], lines, :a4) } else { a4 == 440.0 }
}

spec fn is_written_goal(goal: Goal, a4: Hertz, lines: [Line]) -> Bool {
  is_written_note(goal.fundamental, a4, lines)
    and is_written_ratios(goal.ratios, lines)
    and is_written_tolerances(goal.tolerances, lines)
}

spec fn is_written_size(size: Millimeters, lines: [Line], key: Key) -> Bool {
  has_line(lines, key) and every line in lines {
    if line.key == key { line.values is [word] and Millimeters.read(word) == size }
  }
}

spec fn is_written_numbers(numbers: [F64], lines: [Line], key: Key) -> Bool {
  has_line(lines, key) and every line in lines {
    if line.key == key {
      line.values.size == numbers.size
        and every at in 0..numbers.size { line.values[at].to_float() == numbers[at] }
    }
  }
}

spec fn is_written_note(fundamental: Hertz, a4: Hertz, lines: [Line]) -> Bool {
  has_line(lines, :note) and every line in lines {
    if line.key is :note {
      line.values is [word] and is_written_pitch(a4, fundamental, word)
    }
  }
}

spec fn is_written_ratios(ratios: [Ratio; 2], lines: [Line]) -> Bool {
  if not has_line(lines, :ratios) { return ratios[0] == 4.0 and ratios[1] == 10.0 }
  is_written_numbers([ratios[0], ratios[1]], lines, :ratios)
}

// One number serves for all three pitches.
spec fn is_written_tolerances(tolerances: [Tolerance; 3], lines: [Line]) -> Bool {
  (first, second, third) = (tolerances[0], tolerances[1], tolerances[2])
  are_alike = first == second and second == third
  if not has_line(lines, :tolerance) { return are_alike and first == 10.0 }
  is_written_numbers([first, second, third], lines, :tolerance)
    or (are_alike and is_written_numbers([first], lines, :tolerance))
}

// A word in a `cut` line is `left/right`, or one number for both sides.
spec fn written_left(word: Str) -> Millimeters? { Millimeters.read(word.cut('/').0) }
spec fn written_right(word: Str) -> Millimeters? { Millimeters.read(word.cut('/').1 else word) }

// The sides have the depths in the last `cut` line, or are uncut if there's none.
spec fn are_last_sides(bar: Bar, sides: Sides, lines: [Line]) -> Bool {
  line = lines.last()
    else return sides.left.all(steps => steps == 0) and sides.right.all(steps => steps == 0)
  if line.key is :cut { return are_written_sides(bar, sides, line) }
  are_last_sides(bar, sides, lines[..lines.size - 1])
}

spec fn are_written_sides(bar: Bar, sides: Sides, line: Line) -> Bool {
  line.values.size == sides.left.size == sides.right.size and every at in 0..line.values.size {
    written_left(line.values[at]) is some(left)
      and written_right(line.values[at]) is some(right)
      and left.units == sides.left[at] * bar.step.units
      and right.units == sides.right[at] * bar.step.units
  }
}

// No `cut` line, wherever it stands, is deeper at any mark on either side than these are.
spec fn covers_every_cut(bar: Bar, sides: Sides, lines: [Line]) -> Bool {
  every line in lines {
    if line.key is :cut { covers_cut(bar, sides, line) }
  }
}

spec fn covers_cut(bar: Bar, sides: Sides, line: Line) -> Bool {
  line.values.size == sides.left.size == sides.right.size and every at in 0..line.values.size {
    written_left(line.values[at]) is some(left)
      and written_right(line.values[at]) is some(right)
      and left.units <= sides.left[at] * bar.step.units
      and right.units <= sides.right[at] * bar.step.units
  }
}

// Each mark has one number, or else two if it isn't the center, and both of its sides are fair.
spec fn is_fair_cut(bar: Bar, before: Sides, line: Line) -> Bool {
  line.values.size == before.left.size == before.right.size and every at in 0..line.values.size {
    word = line.values[at]
    (not word.has('/') or (at > 0 and is_pair(word)))
      and is_fair_depth(bar, before.left[at], written_left(word))
      and is_fair_depth(bar, before.right[at], written_right(word))
  }
}

spec fn is_pair(word: Str) -> Bool {
  word.cut('/') is (left, some(right)) and left.size > 0 and right.size > 0 and not right.has('/')
}

// It's whole steps, is no shallower than before, and leaves the minimum.
spec fn is_fair_depth(bar: Bar, before: Int, written: Millimeters?) -> Bool {
  written is some(depth)
    and depth.units % bar.step.units == 0
    and before * bar.step.units <= depth.units <= bar.thickness.units - bar.minimum.units
}

// The trim is the one in the last `trim` line, or is 0 if there's none.
spec fn is_last_trim(bar: Bar, trim: Int, lines: [Line]) -> Bool {
  line = lines.last() else return trim == 0
  if line.key is :trim { return is_written_trim(bar, trim, line) }
  is_last_trim(bar, trim, lines[..lines.size - 1])
}

spec fn written_trim(line: Line) -> Millimeters? {
  if line.values is [word] { Millimeters.read(word) } else { none }
}

spec fn is_written_trim(bar: Bar, trim: Int, line: Line) -> Bool {
  written_trim(line) is some(size) and size.units == trim * bar.step.units
}

// No `trim` line, wherever it stands, takes off more than the trim.
spec fn covers_every_trim(bar: Bar, trim: Int, lines: [Line]) -> Bool {
  every line in lines {
    if line.key is :trim {
      written_trim(line) is some(size) and size.units <= trim * bar.step.units
    }
  }
}

// It's whole steps, is no less than before, and leaves the bar long enough.
spec fn is_fair_trim(bar: Bar, before: Int, line: Line) -> Bool {
  written_trim(line) is some(size)
    and size.units % bar.step.units == 0
    and size.units >= before * bar.step.units
    and bar.is_long_enough(size.units / bar.step.units)
}

// There's one tap for each `tapped` line, in order, with its pitches and the last cut and trim
// above it.
spec fn are_taps(bar: Bar, a4: Hertz, taps: [Tap], lines: [Line]) -> Bool {
  line = lines.last() else return taps.is_empty()
  above = lines[..lines.size - 1]
  if line.key is not :tapped { return are_taps(bar, a4, taps, above) }
  tap = taps.last() else return false
  is_written_tap(a4, tap, line)
    and are_last_sides(bar, tap.shape.sides, above)
    and is_last_trim(bar, tap.shape.trim, above)
    and are_taps(bar, a4, taps[..taps.size - 1], above)
}

spec fn is_written_tap(a4: Hertz, tap: Tap, line: Line) -> Bool {
  1 <= line.values.size <= 3
    and is_written_pitch(a4, tap.fundamental, line.values[0])
    and every at in 0..2 {
      is_given = at + 1 < line.values.size and line.values[at + 1] != "-"
      match tap.overtones[at] {
        some(overtone) => is_given and is_written_pitch(a4, overtone, line.values[at + 1])
        none => not is_given
      }
    }
}

spec fn is_written_pitch(a4: Hertz, frequency: Hertz, word: Str) -> Bool {
  pitch.parse(word, a4) is some(written) and identical(frequency, written)
}
