// Predicts a real bar's pitches, by fitting the beam to what the maker has heard.
import ./bar { Bar, Shape }
import ./pitch { Hertz, PerMode, per_mode }

// What was heard with the bar in this shape. The overtones are harder to catch, so they may be
// missing.
pub data Tap { shape: Shape, fundamental: Hertz, overtones: [Hertz?; 2] = [none, none] }

pub fn Tap.pitches(self) -> [F64?; 3] { [@fundamental, @overtones[0], @overtones[1]] }

// Each scale turns one of the beam's frequencies into hertz.
pub data Model { bar: Bar, scales: PerMode }

// `rates` says how many cents each pitch rises for a millimeter more at each station.
pub data Response { pitches: PerMode, rates: [List<F64>; 3] }

const cents_per_log = 1200.0 / 2.0.ln()

// Takes the taps in the order that they were made. The latest counts for most, since its shape is
// nearest to the finished one, and it has any change in the wood's moisture in it.
pub fn Model.fit(bar: Bar, taps: [Tap]) -> Model {
  require not taps.is_empty()
  claim identical(result.bar, bar)

  // Each mode that's in the last tap is scaled to what was heard, in the shape that the bar then
  // had.
  spec last = taps[taps.size - 1]
  claim identical(result.scales[0], last.fundamental / bar.frequencies(last.shape)[0])
  claim every at in 0..2 {
    if last.overtones[at] is some(heard) {
      identical(result.scales[at + 1], heard / bar.frequencies(last.shape)[at + 1])
    }
  }

  var scales: PerMode = [1.0, 1.0, 1.0]
  for tap in taps {
    frequencies = bar.frequencies(tap.shape)
    scale = tap.fundamental / frequencies[0]
    for at, heard in tap.overtones {
      scales[at + 1] = match heard {
        some(overtone) => overtone / frequencies[at + 1]
        none => scales[at + 1] * scale / scales[0]  // It keeps its last ratio to the fundamental.
      }
    }

    scales[0] = scale
  }

  Model { bar, scales }
}

pub fn Model.pitches(self, shape: Shape) -> PerMode {
  claim every at in 0..3 {
    identical(result[at], @bar.frequencies(shape)[at] * @scales[at])
  }

  frequencies = @bar.frequencies(shape)
  per_mode(at => frequencies[at] * @scales[at])
}

pub fn Model.response(self, thicknesses: [F64], trim: Int) -> Response {
  beam = @bar.beam(thicknesses, trim)
  modes = beam.modes()
  Response {
    pitches: per_mode(at => modes[at].frequency * @scales[at]),
    rates: per_mode(at => {
      beam.sensitivities(modes[at])[..thicknesses.size].map(rate => rate * cents_per_log)
    }),
  }
}

// Returns Young's modulus in gigapascals. The fundamental's scale is the speed of sound in mm/s.
pub fn Model.stiffness(self) -> F64 { @bar.density() * (@scales[0] / 1000.0).powi(2) / 1e9 }
