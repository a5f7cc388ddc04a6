const goal = Goal { fundamental: 100.0, ratios: [4.0, 10.0], tolerances: [5.0, 10.0, 20.0] }

test "each pitch has to be within its own tolerance, whether sharp or flat" {
  (at, sign) = (each(0..3), each(-1.0, 1.0))
  (margin, is_met) = each((-0.01, true), (0.01, false))
  var pitches: PerMode = [100.0, 400.0, 1000.0]
  pitches[at] *= 2.0.pow(sign * (goal.tolerances[at] + margin) / 1200.0)
  expect goal.is_met_by(pitches) == is_met
}

expect not goal.is_met_by([100.0, 400.0, 0.0 / 0.0])
