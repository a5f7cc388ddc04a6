import random
import ./pitch { cents }
import ./reference
import ./samples { padauk, parabola }

expect padauk.spacing() == 11 and padauk.station_count() == 13
expect padauk.deepest() == 170
expect Bar { ..padauk, step: 0.3 }.deepest() == 56
expect padauk.density().round() == 750.0

test "the arch covers about three fifths of any bar" (length: Length) {
  bar = Bar { ..padauk, length, thickness: 10 }
  expect 12 <= bar.station_count() <= 25
  expect 0.58 <= F64(2 * bar.station_count() * bar.spacing()) / F64(length) <= 0.64
}

test "a trim has to leave the shortest, or else 90% of the blank, and five times its thickness" {
  expect padauk.most_trim() == 225
  expect Bar { ..padauk, step: 0.01, length: 449.999 }.most_trim() == 2249
  expect Bar { ..padauk, shortest: 449.8 }.most_trim() == 1
  expect Bar { ..padauk, shortest: 449.801 }.most_trim() == 0
  expect Bar { ..padauk, shortest: 360 }.most_trim() == 450
  expect Bar { ..padauk, shortest: 360, thickness: 88 }.most_trim() == 50
}

test "the template runs from edge to edge" {
  marks = padauk.template(parabola)
  expect marks[0] == Mark { offset: -143, depth: 0 }
  expect marks[1] == Mark { offset: -132, depth: 2.2 }
  expect marks[13] == Mark { offset: 0, depth: 15 }
  expect marks[26] == Mark { offset: 143, depth: 0 }
}

test "the underside runs straight between stations" {
  (distance, thickness) =
    each((0.0, 7.0), (-5.5, 7.05), (137.5, 20.9), (143.0, 22.0), (225.0, 22.0))
  expect (padauk.thickness_at(padauk.thicknesses(parabola), distance) - thickness).abs() < 1e-9
}

test "the weight falls by the wood that's removed" {
  expect padauk.weight_with(padauk.blank()) == 445.5

  // A notch 10 mm deep and 22 mm across is 110 mm² by 60 mm, or 4.95 g.
  notch = Shape.even(padded([100]))
  expect (padauk.weight_with(notch) - 440.55).abs() < 1e-9

  // Each millimeter of length is 0.99 g.
  expect (padauk.weight_with(Shape { ..notch, trim: 50 }) - 430.65).abs() < 1e-9
}

test "a station's rate is what thickening that station really does" {
  station = each(0, 5, 12)
  var thicknesses = padauk.thicknesses(parabola)
  beam = padauk.beam(thicknesses, trim: 0)
  thicknesses[station] += 1e-4
  thicker = padauk.beam(thicknesses, trim: 0).modes()
  for number, mode in beam.modes() {
    measured = (thicker[number].frequency / mode.frequency).ln() / 1e-4
    expect (beam.sensitivities(mode)[station] - measured).abs() < 1e-5
  }
}

test "cutting the beam into far shorter pieces moves no pitch by a hundredth of a cent" {
  steep: Arch = [150, 150, 150, 150, 150, 140, 110, 60, 10, 0, 0, 0, 0]
  thicknesses = padauk.thicknesses(each(padauk.uncut(), parabola, steep))
  fine = Beam(List.filled_by(901, at => Corner {
    position: F64(at) * 0.25,
    thickness: padauk.thickness_at(thicknesses, F64(at) * 0.25),
  }))

  for at, mode in padauk.beam(thicknesses, trim: 0).modes() {
    expect cents(mode.frequency, fine.modes()[at].frequency).abs() < 0.01
  }
}

// The pitches are within a hundredth of a cent, and the still point a ten-thousandth of the length.
fn expect_direct_solution(bar: Bar, arch: [Int], stride: F64 = 1.1, trim: Int = 0) {
  outline = reference.outline(bar, arch, trim)
  exact = reference.frequencies(outline, stride)
  for at, frequency in bar.frequencies(Shape.even(arch, trim)) {
    expect cents(frequency, exact[at]).abs() < 0.01
  }

  still_point = bar.beam(bar.thicknesses(arch), trim).still_point()
  expect (still_point - reference.still_point(outline)).abs() < 1e-4 * F64(bar.length)
}

test "a smooth arch matches a direct solution" {
  expect_direct_solution(padauk, each(padauk.uncut(), parabola))
}

test "a trimmed bar matches a direct solution" {
  expect_direct_solution(padauk, each(padauk.uncut(), parabola), trim: each(1, 37, 450))
}

test "a jagged arch that the search once returned matches a direct solution" {
  bar = Bar { ..padauk, length: 608, thickness: 19.05, step: 0.397, minimum: 4 }
  expect_direct_solution(bar, [37, 37, 37, 37, 37, 37, 21, 1, 10, 30, 36, 32])
}

// Cuts these stations down to 1 mm, and leaves the rest.
fn expect_direct_solution_with_notch(length: Length, thickness: Breadth, stations: [Int]) {
  bar = Bar { ..padauk, length, thickness, minimum: 1 }
  var arch = bar.uncut()
  for station in stations { arch[station] = bar.deepest() }
  expect_direct_solution(bar, arch, stride: 1.01)
}

test "the third mode is the third lowest, even if a notch makes its halves move oppositely" {
  expect_direct_solution_with_notch(404, 58, [1])
  expect_direct_solution_with_notch(295, 58, [1, 2, 4])
}

test "a mode that's very near the next is still found" {
  expect_direct_solution_with_notch(1214, 112, [0, 1])
}

test "the short waves in a thin stretch of a thick bar are followed" {
  expect_direct_solution_with_notch(1157, 76, [1, 2])
}

// A station is cut to any depth, or else is either left alone or cut to the minimum.
type Roughness = any_depth | saw_teeth | notches | ridges

test "any arch in any bar matches a direct solution" {
  (roughness, seed) = (each(Roughness.all), each(1..=10))
  var rng = random.new(u64(seed))
  length = 50 + rng.below(2951)
  thickness = 1 + rng.below(min(length / 5, 300))
  bar = Bar {
    ..padauk,
    length: Millimeters(length),
    thickness: Millimeters(thickness),
    minimum: Millimeters(if seed % 2 == 0 { 1 } else { 1 + rng.below(thickness) }),
  }

  var arch = bar.uncut()
  for edit steps in arch {
    steps = match roughness {
      :any_depth => rng.below(bar.deepest() + 1)
      :saw_teeth => rng.below(2) * bar.deepest()
      :notches => if rng.below(6) == 0 { bar.deepest() } else { 0 }
      :ridges => if rng.below(6) == 0 { 0 } else { bar.deepest() }
    }
  }

  expect_direct_solution(bar, arch)
}

// The marks are 11 mm apart, and these depths are in tenths of a millimeter.
fn padded(depths: [Int]) -> Arch { List.filled_by(13, at => depths.get(at) else 0) }

test "an arch is steep if it drops by more than the distance between two marks" {
  expect not padauk.is_steep(padded([150, 40])) and padauk.is_steep(padded([151, 40]))
  expect not padauk.is_steep(padded([0, 110, 50])) and padauk.is_steep(padded([0, 111, 50]))

  // Only the uncut mark at each end makes a wall of these.
  expect not padauk.is_steep([110; 13]) and padauk.is_steep([111; 13])

  // These marks are 15 mm apart, and the steps are quarters.
  long = Bar { ..padauk, length: 610, step: 0.25 }
  expect not long.is_steep([60; 13]) and long.is_steep([61; 13])
}

test "an arch is wavy if a ridge stands over 2 mm above a hollow on each side of it" {
  expect padauk.is_wavy(padded([51, 30, 51]))
  expect not padauk.is_wavy(padded([50, 30, 90])) and not padauk.is_wavy(padded([90, 30, 50]))

  // The hollows needn't be next to the ridge.
  expect padauk.is_wavy(padded([51, 44, 37, 30, 37, 44, 51]))
  expect padauk.is_wavy([21, 0, 0, 0, 0, 0, 0, 0, 0, 0, 0, 0, 21])

  // No mark is nearer the center than a ridge that's at the center.
  expect not padauk.is_wavy(padded([0, 0, 60, 90, 60]))

  quarters = Bar { ..padauk, step: 0.25 }
  expect not quarters.is_wavy(padded([8, 0, 8])) and quarters.is_wavy(padded([9, 0, 9]))
}
