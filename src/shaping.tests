import ./samples { model_of, padauk }

fn objective_for(fundamental: F64, ratios: [F64; 2]) -> Objective {
  Objective {
    model: model_of(padauk),
    goal: Goal { fundamental, ratios: [ratios[0], ratios[1]], tolerances: [10.0, 10.0, 10.0] },
    trim: 0,
    weights: [0.1, 0.1, 0.1],
  }
}

test "a smooth shape tunes a marimba's ratios, or a xylophone's" {
  (fundamental, ratios) = each((130.81, [4.0, 10.0]), (130.81, [4.0, 9.2]), (261.63, [3.0, 6.0]))
  objective = objective_for(fundamental, ratios)
  thicknesses = objective.smooth_shape(padauk.uncut()).map(level => level.exp())
  errors = objective.goal.errors(objective.model.response(thicknesses, trim: 0).pitches)
  expect errors.all(error => error.abs() < 1.0)
  expect thicknesses.all(thickness => 4.999 < thickness < 22.001)
}

test "it works around a gouge" {
  objective = objective_for(130.81, [4.0, 10.0])
  var gouged = padauk.uncut()
  gouged[9] = 120
  thicknesses = objective.smooth_shape(gouged).map(level => level.exp())
  expect thicknesses[9] < 10.001
  expect objective.goal.is_met_by(objective.model.response(thicknesses, trim: 0).pitches)
}
