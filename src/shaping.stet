// Finds a smooth underside that tunes the bar, with no regard yet for the tool's steps.
//
// Many shapes give the same three pitches, so this looks for the smoothest, which is the easiest to
// carve. Its variables are the logarithms of the thickness at each station, since cents are nearly
// linear in those.
import ./goal { Goal }
import ./least_squares { Bounds, Residual }
import ./model { Model }
import ./pitch { PerMode }

// `weights` is what a cent of error costs in each mode, and `smoothness` is what a bend costs. The
// ends stay as `trim` has them.
pub data Objective { model: Model, goal: Goal, trim: Int, weights: PerMode, smoothness: F64 = 1.5 }

// Returns the logarithm of each thickness.
pub fn Objective.levels(self, arch: [Int]) -> List<F64> {
  @model.bar.thicknesses(arch).map(thickness => thickness.ln())
}

// A station can't get thicker than its deeper side is now, or thinner than the minimum.
pub fn Objective.bounds(self, deeper_sides: [Int]) -> List<Bounds> {
  thinnest = @levels([@model.bar.deepest()])[0]
  @levels(deeper_sides).map(level => Bounds { low: thinnest, high: level })
}

// Returns the three pitches' errors, and then the underside's bend at each station.
pub fn Objective.residuals(self, levels: [F64]) -> List<Residual> {
  @tuning(levels) + List.filled_by(levels.size, at => @bend(levels, at))
}

// Returns the three pitches' errors alone.
pub fn Objective.tuning(self, levels: [F64]) -> List<Residual> {
  thicknesses = levels.map(level => level.exp())
  response = @model.response(thicknesses, @trim)
  errors = @goal.errors(response.pitches)
  List.filled_by(3, mode => Residual {
    value: @weights[mode] * errors[mode],
    slopes: List.filled_by(
      levels.size,
      at => @weights[mode] * response.rates[mode][at] * thicknesses[at],
    ),
  })
}

fn Objective.bend(self, levels: [F64], at: Int) -> Residual {
  var bend = Residual { value: 0.0, slopes: List.filled(levels.size, 0.0) }

  // The center's inner neighbor is the mirror image of its outer one.
  for (station, factor) in [((at - 1).abs(), 1.0), (at, -2.0), (at + 1, 1.0)] {
    if station < levels.size {
      bend.value += @smoothness * factor * levels[station]
      bend.slopes[station] += @smoothness * factor
    } else {
      bend.value += @smoothness * factor * F64(@model.bar.thickness).ln()
    }
  }

  bend
}

pub fn Objective.improve(self, levels: [F64], bounds: [Bounds]) -> List<F64> {
  least_squares.minimize(levels, bounds, point => @residuals(point))
}

// Returns the shape near `start` that's nearest to being in tune, however ragged it is.
pub fn Objective.nearest_shape(self, start: [F64], deeper_sides: [Int]) -> List<F64> {
  least_squares.minimize(start, @bounds(deeper_sides), levels => @tuning(levels))
}

// Starts by caring far more for smoothness than for pitch, and eases off. Otherwise the search
// would settle on the first ragged shape that's in tune.
pub fn Objective.smooth_shape(self, deeper_sides: [Int]) -> List<F64> {
  bounds = @bounds(deeper_sides)
  var levels = @levels(deeper_sides)
  for factor in [256.0, 64.0, 16.0, 4.0, 1.0] {
    levels = Objective { ..self, smoothness: @smoothness * factor }.improve(levels, bounds)
  }

  levels
}
