// The figures that the maker cuts to, as they're printed. None of them is rounded.
import ./bar { Arch, Bar, Millimeters, Shape }

// Half of a length can need one more place than Millimeters has.
pub type Distance = Decimal(4)

type Tenths = Decimal(1)
type Hundredths = Decimal(2)

// Returns a row for each mark from left to right, with its distance from the left end and from the
// center, its depth, and the wood that's left.
pub fn template_rows(bar: Bar, shape: Shape) -> List<List<Text>> {
  require bar.allows_shape(shape)
  spec arch = shape.printed_depths()
  claim result.size == 2 * arch.size + 1
  claim every at, row in result {
    offset = (at - arch.size) * bar.spacing()
    depth = (arch.get((at - arch.size).abs()) else 0) * bar.step.units
    row.size == 4
      and spells(row[0], bar.length.units * 5 - shape.trim * bar.step.units * 10 + offset * 10_000)
      and row[1] == signed_decimal(offset.abs())
      and spells(row[2], depth * 10)
      and spells(row[3], (bar.thickness.units - depth) * 10)
  }

  // Apart from the distance from the left end, the two sides are printed alike.
  claim every at, row in result { row[1..] == result[result.size - 1 - at][1..] }

  // A Distance has one more place than a length, so five times the units is exactly half.
  center = Distance.units(bar.length_with(shape.trim).units * 5)
  bar.template(shape.printed_depths()).map(mark => [
    exact_text(center + Distance(mark.offset), like: center),
    "{mark.offset.abs()}",
    aligned_size(bar, mark.depth),
    aligned_size(bar, bar.thickness - mark.depth),
  ])
}

// Returns a row for each station, with its distance from the center and its depth in each arch.
pub fn stage_rows(bar: Bar, arches: [Arch]) -> List<List<Text>> {
  require arches.all(arch => bar.allows(arch))
  claim result.size == bar.station_count()
  claim every station, row in result {
    row.size == arches.size + 1
      and row[0] == signed_decimal(station * bar.spacing())
      and every at, arch in arches { spells(row[at + 1], arch[station] * bar.step.units * 10) }
  }

  List.filled_by(bar.station_count(), station => {
    ["{station * bar.spacing()}"] + arches.map(arch => aligned_size(bar, bar.depth(arch[station])))
  })
}

// Returns the arch's depths from the center outward, as a `cut` line has them.
pub fn depths(bar: Bar, arch: [Int]) -> List<Text> {
  require bar.allows(arch)
  claim result.size == arch.size
  claim every at, depth in result { spells(depth, arch[at] * bar.step.units * 10) }

  arch.map(steps => aligned_size(bar, bar.depth(steps)))
}

// Returns what each end has lost, written as a depth is.
pub fn trim_size(bar: Bar, trim: Int) -> Text {
  require 0 <= trim <= bar.most_trim()
  claim spells(result, trim * bar.step.units * 10)

  aligned_size(bar, bar.step * trim)
}

// Writes a depth, a trim or a thickness, with as many places as any of this bar's could need.
fn aligned_size(bar: Bar, size: Millimeters) -> Text {
  claim spells(result, size.units * 10)

  grain = bar.step.units.gcd(bar.thickness.units)
  exact_text(Distance.units(size.units * 10), like: Distance.units(grain * 10))
}

// Writes as many places as `distance` or `like` needs, so that a column lines up, and at least one.
fn exact_text(distance: Distance, like: Distance) -> Text {
  claim spells(result, distance.units)

  grain = distance.units.gcd(like.units)
  if grain % 1000 == 0 { return Tenths.units(distance.units / 1000).text() }
  if grain % 100 == 0 { return Hundredths.units(distance.units / 100).text() }
  if grain % 10 == 0 { return Millimeters.units(distance.units / 10).text() }
  distance.text()
}

// The text is exactly this many ten-thousandths of a millimeter, with one to four decimal places.
pub spec fn spells(text: Str, units: Int) -> Bool {
  text == fixed_point_text(units, 4)
    or (units % 10 == 0 and text == fixed_point_text(units / 10, 3))
    or (units % 100 == 0 and text == fixed_point_text(units / 100, 2))
    or (units % 1000 == 0 and text == fixed_point_text(units / 1000, 1))
}
