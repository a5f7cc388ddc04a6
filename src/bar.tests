import ./pitch { cents }
import ./reference
import ./samples { padauk, parabola }

expect padauk.spacing() == 11 and padauk.station_count() == 13
expect padauk.deepest() == 170
expect Bar { ..padauk, step: 0.3 }.deepest() == 56
expect padauk.density().round() == 750.0

test "the arch covers about three fifths of any bar" (length: Length) {
  bar = Bar { ..padauk, length, thickness: 10 }
  expect 12 <= bar.station_count() <= 25
  expect 0.58 <= F64(2 * bar.station_count() * bar.spacing()) / F64(length) <= 0.64
}

test "the template runs from edge to edge" {
  marks = padauk.template(parabola)
  expect marks[0] == Mark { offset: -143, depth: 0 }
  expect marks[1] == Mark { offset: -132, depth: 2.2 }
  expect marks[13] == Mark { offset: 0, depth: 15 }
  expect marks[26] == Mark { offset: 143, depth: 0 }
}

test "the underside runs straight between stations" {
  (distance, thickness) =
    each((0.0, 7.0), (-5.5, 7.05), (137.5, 20.9), (143.0, 22.0), (225.0, 22.0))
  expect (padauk.thickness_at(padauk.thicknesses(parabola), distance) - thickness).abs() < 1e-9
}

test "the weight falls by the wood that's removed" {
  expect padauk.weight_with(padauk.uncut()) == 445.5

  // A notch 10 mm deep and 22 mm across is 110 mm² by 60 mm, or 4.95 g.
  var notch = padauk.uncut()
  notch[0] = 100
  expect (padauk.weight_with(notch) - 440.55).abs() < 1e-9
}

test "a station's rate is what thickening that station really does" {
  station = each(0, 5, 12)
  var thicknesses = padauk.thicknesses(parabola)
  beam = padauk.beam(thicknesses)
  thicknesses[station] += 1e-4
  thicker = padauk.beam(thicknesses).modes()
  for number, mode in beam.modes() {
    measured = (thicker[number].frequency / mode.frequency).ln() / 1e-4
    expect (padauk.rates_by_station(beam.sensitivities(mode))[station] - measured).abs() < 1e-5
  }
}

test "slicing the beam far finer moves no pitch by 3 cents" {
  steep: Arch = [150, 150, 150, 150, 150, 140, 110, 60, 10, 0, 0, 0, 0]
  thicknesses = padauk.thicknesses(each(padauk.uncut(), parabola, steep))
  fine = Beam(List.filled_by(900, at => Slice {
    length: 0.25,
    thickness: padauk.thickness_at(thicknesses, (F64(at) + 0.5) * 0.25),
  }))

  for at, mode in padauk.beam(thicknesses).modes() {
    expect cents(mode.frequency, fine.modes()[at].frequency).abs() < 3.0
  }
}

test "a smooth arch's pitches are within 3 cents of a direct solution" {
  arch = each(padauk.uncut(), parabola)
  exact = reference.frequencies(reference.outline(padauk, arch))
  for at, mode in padauk.beam(padauk.thicknesses(arch)).modes() {
    expect cents(mode.frequency, exact[at]).abs() < 3.0
  }
}
