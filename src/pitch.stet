// Pitches as musicians write them, and the distances between them in cents.

pub type Hertz = F64 where 1.0 <= it <= 100_000.0

// One number for each of the three modes, starting with the fundamental.
pub type PerMode = [F64; 3]

pub const mode_names: List<Text> = ["fundamental", "second mode", "third mode"]

// A tuner's cents come back from hertz with a rounding error, which mustn't take a pitch that's at
// the edge of a limit over it. This many cents is far more than that, and far too few to hear.
pub const rounding_allowance = 1e-6

const note_names: List<Text> = ["C", "C#", "D", "Eb", "E", "F", "F#", "G", "Ab", "A", "Bb", "B"]

// Semitones are counted from C0.
const a4_semitone = 57

pub fn per_mode<T>(value: fn(Int) -> T) -> [T; 3] { [value(0), value(1), value(2)] }

// Returns how sharp `pitch` is of `reference`, in hundredths of a semitone.
pub fn cents(pitch: F64, reference: F64) -> F64 { 1200.0 * (pitch / reference).log2() }

// Reads a frequency, such as "130.8", or a note as a tuner shows it, such as "C3" or "Bb2-15".
pub fn parse(word: Str, a4: Hertz) -> Hertz? {
  Hertz.of(try (word.to_float() else parse_note(word, a4)))
}

fn parse_note(word: Str, a4: Hertz) -> F64? {
  letter = (try word.get(0)).lower_ascii()
  if letter is not 'a'..='g' { return none }

  // Each letter's position in this text is its number of semitones above C.
  natural = try "c d ef g a b".find(letter)

  (accidental, octave_at) = match try word.get(1) {
    '#' => (1, 2)
    'b' => (-1, 2)
    else => (0, 1)
  }

  octave = try (try word.get(octave_at)).to_digit(10)
  offset = try parse_offset(try word.slice(octave_at + 1, word.size))
  semitones = F64(12 * Int(octave) + natural + accidental - a4_semitone) + offset / 100.0
  a4 * (semitones / 12.0).exp2()
}

// The cents after a note need their sign, or "C31" would be read as C3 and one cent.
fn parse_offset(text: Str) -> F64? {
  if text.is_empty() { return 0.0 }
  if text[0] is not '+' | '-' { return none }
  offset = try text.to_float()
  if offset.abs() <= 100.0 { offset } else { none }
}

// Names the nearest note and the cents from it, as in "Bb2-15".
pub fn name(pitch: F64, a4: Hertz) -> Text {
  above_a4 = cents(pitch, a4).round().to_int() else panic("a pitch is positive and finite")
  above_c0 = above_a4 + 100 * a4_semitone
  semitone = (above_c0 + 50).floor_div(100)
  offset = above_c0 - 100 * semitone
  note = "{note_names[semitone.floor_mod(12)]}{semitone.floor_div(12)}"
  if offset == 0 { note } else if offset > 0 { "{note}+{offset}" } else { "{note}{offset}" }
}
