import ./samples { c3, carved, model_of, padauk }

expect halfway([0, 0, 0], [10, 5, 3]) == [5, 2, 2]
expect halfway([4, 4, 4, 4], [5, 5, 5, 5]) == [4, 5, 4, 5]
expect halfway_from_deeper([0, 0, 0], [0, 0, 5], [6, 6, 6]) == [1, 2, 6]
expect halfway_from_deeper([0, 0, 0], [0, 5, 5], [6, 6, 6]) == [0, 5, 5]

test "each trim takes half of what's left, until the rest is gentle or a single step" {
  (tolerance, trims): (F64, List<Int>) =
    each((50.0, [41]), (10.0, [20, 30, 41]), (0.1, [20, 30, 35, 38, 39, 40, 41]))

  goal = Goal { ..c3, tolerances: [tolerance; 3] }
  expect stages_toward(model_of(padauk), goal, carved, Shape { ..carved, trim: 41 })
    == trims.map(trim => Shape { ..carved, trim })
}
