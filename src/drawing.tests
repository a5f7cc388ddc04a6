import ./samples { carved, padauk, parabola }

test "the picture is symmetric, and shows what stays, what's to cut and what's gone" {
  lines = side_view(padauk, Shape.even(parabola.map(steps => steps / 2)), carved, 150.0).lines()
  for line in lines { expect line.bytes.reversed() == line.bytes }
  expect lines.map(line => line[37..38]).join("") == "###::::   "
  expect lines.map(line => line[12..13]).join("") == "####O#####"
  expect lines.sum(line => line.count("O")) == 2
}
