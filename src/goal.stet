// The pitches that the maker wants, and how near is near enough.
import ./pitch { Hertz, PerMode, cents, per_mode, rounding_allowance }

pub type Ratio = F64 where 1.0 < it <= 100.0
pub type Tolerance = F64 where 0.1 <= it <= 1200.0

// The ratios are the two overtones' to the fundamental, and the tolerances are in cents.
pub data Goal { fundamental: Hertz, ratios: [Ratio; 2], tolerances: [Tolerance; 3] }

pub fn Goal.targets(self) -> PerMode {
  [@fundamental, @fundamental * @ratios[0], @fundamental * @ratios[1]]
}

// Returns how many cents sharp each pitch is.
pub fn Goal.errors(self, pitches: PerMode) -> PerMode {
  per_mode(at => cents(pitches[at], @targets()[at]))
}

// Returns how many cents each pitch may be out.
pub fn Goal.limits(self) -> PerMode { per_mode(at => @tolerances[at] + rounding_allowance) }

pub fn Goal.is_met_by(self, pitches: PerMode) -> Bool {
  claim result
    == (cents(pitches[0], @fundamental).abs() <= @tolerances[0] + 1e-6
      and cents(pitches[1], @fundamental * @ratios[0]).abs() <= @tolerances[1] + 1e-6
      and cents(pitches[2], @fundamental * @ratios[1]).abs() <= @tolerances[2] + 1e-6)

  (errors, limits) = (@errors(pitches), @limits())
  every at in 0..3 { errors[at].abs() <= limits[at] }
}
