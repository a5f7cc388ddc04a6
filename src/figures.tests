import ./bar { Length }
import ./samples { carved, padauk, parabola }

test "the outer marks are mirror images, however many places that takes" {
  (length, left, right): (Length, Str, Str) = each(
    (450, "82.0", "368.0"),
    (451, "82.5", "368.5"),
    (450.1, "82.05", "368.05"),
    (450.85, "82.425", "368.425"),
    (450.001, "82.0005", "368.0005"),
  )

  rows = template_rows(Bar { ..padauk, length }, carved)
  expect rows[0] == [left, "143", "0.0", "22.0"] and rows[26] == [right, "143", "0.0", "22.0"]
}

test "the left end is the trimmed one, and a trim is written as a depth is" {
  bar = Bar { ..padauk, step: 0.025 }
  expect template_rows(bar, Shape { ..carved, trim: 41 })[0][..2] == ["80.975", "143"]
  expect trim_size(bar, 40) == "1.000" and trim_size(padauk, 0) == "0.0"
}

test "every depth has as many places as the step or the thickness needs" {
  expect depths(Bar { ..padauk, step: 1 }, [3; 13])[0] == "3.0"
  expect depths(Bar { ..padauk, step: 0.25 }, [4; 13])[0] == "1.00"
  expect depths(Bar { ..padauk, thickness: 22.225 }, parabola)[0] == "15.000"
}
