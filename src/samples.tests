// Bars, notebooks and helpers that several modules' tests use.
import ./bar { Arch, Bar, Shape }
import ./goal { Goal }
import ./model { Model, Tap }
import ./notebook
import ./report { Report }

pub fn report_on(notes: Str) -> Report { Report(notebook.parse(notes)) }
pub fn page_for(notes: Str) -> Text { report_on(notes).text() }

// The blank's fundamental is 440 Hz.
pub fn model_of(bar: Bar) -> Model {
  Model.fit(bar, [Tap { shape: bar.blank(), fundamental: 440.0 }])
}

// Returns wood that sounds just as these notes' taps predict.
pub fn wood_in(notes: Str) -> Model {
  written = notebook.parse(notes)
  Model.fit(written.bar, written.taps)
}

// The arch is in tenths of a millimeter, and is written as a page offers it.
pub fn cut_line(arch: [Int]) -> Text {
  "cut {arch.map(tenths => "{tenths / 10}.{tenths % 10}").join(" ")}\n"
}

pub fn tapped_line(pitches: [F64]) -> Text {
  "tapped {pitches.map(pitch => "{pitch}").join(" ")}\n"
}

pub const c3 = Goal { fundamental: 130.81, ratios: [4.0, 10.0], tolerances: [10.0, 10.0, 10.0] }

// A padauk blank for C3.
pub const padauk = Bar {
  length: 450,
  width: 60,
  thickness: 22,
  weight: 445.5,
  step: 0.1,
  minimum: 5,
}

// About the speed of sound in such wood, in mm/s. It turns a beam's frequency into hertz.
pub const speed_of_sound = 4.1e6

// An arch for that blank, in its steps.
pub const parabola: List<Int> = [150, 149, 146, 142, 136, 128, 118, 106, 93, 78, 61, 43, 22]

pub const carved = Shape.even(parabola)

// A notebook for that blank, with only the lines that are required.
pub const blank_notes = "length 450\nwidth 60\nthickness 22\nweight 445.5\nnote C3\ntapped 440\n"

// The same, once all three pitches have been heard.
pub const fully_tapped = blank_notes.replace("440", "440 1155 2120")

// About the first stage for that blank.
pub const first_cut = "cut 7.4 7.4 7.4 7.4 7.3 7 6.6 6.2 5.4 4.6 3.5 2.4 1.2\n"

// The arch that tunes that blank to C3.
pub const finished_arch: Arch = [148, 148, 148, 148, 146, 140, 133, 123, 109, 91, 71, 48, 24]
pub const finished_cut = cut_line(finished_arch)

// The template for this bar goes on to 13.9 where it has 13.5, and to 5.1 where it has 5.0.
pub const nearly_done = fully_tapped
  + "cut 14.5 14.5 14.5 14.4 14.0 13.5 12.8 11.9 10.7 9.1 7.2 5.0 2.6\ntapped 140.6 549.9 1349.4\n"

// The same blank, cut a little too deep.
pub const deep_cut = "cut 15 15 15 14.8 14.5 13.9 13.1 12.2 11 9.4 7.5 5.2 2.7\n"
pub const cut_flat = fully_tapped + deep_cut + "tapped C3-18 C5-12 E6-21\n"

// The left side is one step short of the finished arch, at every mark but the center.
pub const left_shallow = fully_tapped
  + "cut 14.8 14.7/14.8 14.7/14.8 14.7/14.8 14.5/14.6 13.9/14.0 13.2/13.3 12.2/12.3 10.8/10.9"
  + " 9.0/9.1 7.0/7.1 4.7/4.8 2.3/2.4\n"
