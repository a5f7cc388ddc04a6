// A bar's measurements, and the arches that may be cut under it.
import ./beam { Beam, Corner }
import ./pitch { PerMode, per_mode }

// Sizes are exact, so that no rounding can take a cut past the minimum thickness.
pub type Millimeters = Decimal(3)

// These ranges reach far beyond any real bar. They catch a size that's in the wrong unit.
pub type Length = Millimeters where 50 <= it <= 3000
pub type Breadth = Millimeters where 1 <= it <= 300
pub type Step = Millimeters where 0.01 <= it <= 10
pub type Grams = F64 where 1.0 <= it <= 100_000.0

// A shorter block doesn't vibrate as a beam does.
pub const min_slenderness = 5

// `length` is the blank's, and `shortest` is none unless the maker gave one.
pub data Bar {
  length: Length,
  width: Breadth,
  thickness: Breadth,
  weight: Grams,
  step: Step,
  minimum: Breadth,
  shortest: Millimeters? = none,
}
  where minimum <= thickness
    and thickness * min_slenderness <= length
    and (if shortest is some(least) { suits_as_shortest(length, least) } else { true })

// At least 80% of the blank stays, so no trim can reach the arch.
pub fn suits_as_shortest(length: Length, shortest: Millimeters) -> Bool {
  claim result == (80 * length.units <= 100 * shortest.units <= 100 * length.units)

  0 <= shortest <= length and length * 4 <= shortest * 5
}

// A ridge between two hollows may stand this high before the arch counts as wavy.
const max_ridge: Millimeters = 2

// The depth of the cut at each station, in tool steps, from the center outward. The underside runs
// straight between stations, and is uncut one spacing past the last.
pub type Arch = List<Int>

// The arch as it's cut on each side of the center.
pub data Sides { left: Arch, right: Arch }

// All the wood that's gone from a blank: the arch's two sides, and the tool steps that each end has
// lost. One number serves for both ends.
pub data Shape { sides: Sides, trim: Int = 0 }

// A line of the template. Its offset is from the center, and is negative on the left.
pub data Mark { offset: Int, depth: Millimeters }

pub fn size_text(size: Millimeters) -> Text { size.text().without_trailing_zeros() }

// Returns the distance between stations, in whole millimeters so that it's easy to mark out.
pub fn Bar.spacing(self) -> Int {
  claim result >= 1

  // A `cut` line doesn't say where its marks are, so notebooks that are in use depend on this.
  claim 40 * result * 1000 <= @length.units < 40 * (result + 1) * 1000

  // That's a fortieth of the length, whose units are thousandths of a millimeter.
  @length.units / 40_000
}

// The arch takes at most 64% of the length, which leaves solid wood near the cord holes.
pub fn Bar.station_count(self) -> Size {
  spec limit = 64 * @length.units
  claim 100 * 2 * result * @spacing() * 1000 <= limit < 100 * 2 * (result + 1) * @spacing() * 1000

  // Each side gets 32% of the length, here in whole millimeters.
  @length.units * 32 / 100_000 / @spacing()
}

pub fn Bar.uncut(self) -> Arch {
  claim @allows(result) and result.all(steps => steps == 0)

  List.filled(@station_count(), 0)
}

pub fn Bar.blank(self) -> Shape { Shape.even(@uncut()) }

// Returns the most steps that may be cut at any station.
pub fn Bar.deepest(self) -> Int {
  claim result >= 0
  claim @thickness.units - result * @step.units >= @minimum.units
  claim @thickness.units - (result + 1) * @step.units < @minimum.units

  (@thickness - @minimum).units / @step.units
}

pub fn Bar.allows(self, arch: [Int]) -> Bool {
  arch.size == @station_count() and arch.all(steps => 0 <= steps <= @deepest())
}

// Returns the least length that the maker's frame takes, which by default is 90% of the blank's.
pub fn Bar.frame_length(self) -> Millimeters { @shortest else (@length - @length.div(10, :down)) }

// Returns the most steps that may be trimmed off each end.
pub fn Bar.most_trim(self) -> Int {
  claim result >= 0
  claim @is_long_enough(result) and not @is_long_enough(result + 1)

  (@length - max(@frame_length(), @thickness * min_slenderness)).units / (2 * @step.units)
}

// The trim leaves the maker's shortest, and five times the thickness.
pub spec fn Bar.is_long_enough(self, trim: Int) -> Bool {
  left = @length.units - 2 * trim * @step.units
  left >= 5 * @thickness.units
    and (if @shortest is some(least) {
      left >= least.units
    } else {
      10 * left >= 9 * @length.units
    })
}

pub fn Bar.allows_shape(self, shape: Shape) -> Bool {
  @allows(shape.sides.left) and @allows(shape.sides.right) and 0 <= shape.trim <= @most_trim()
}

// Says whether carving can turn `earlier` into `later`, which it can't if wood has to be put back.
pub fn can_follow(earlier: [Int], later: [Int]) -> Bool {
  earlier.size == later.size and every at in 0..earlier.size { earlier[at] <= later[at] }
}

// Returns each mark's mean in whole steps, so one that's between two steps comes out deeper than
// the wood is. Pitches need `Bar.exact_mean_thicknesses` instead.
pub fn Sides.means_rounded_up(self) -> Arch {
  require @left.size == @right.size
  claim @has_rounded_means(result) and result == @rounded_means()

  List.filled_by(@left.size, at => (@left[at] + @right[at]).ceil_div(2))
}

pub spec fn Sides.has_rounded_means(self, arch: [Int]) -> Bool {
  arch.size == @left.size == @right.size
    and every at, steps in arch { 0 <= 2 * steps - (@left[at] + @right[at]) <= 1 }
}

// This is the claims' own wording of `means_rounded_up`, and has to stay apart from it.
pub spec fn Sides.rounded_means(self) -> [Int] {
  range_list(0, min(@left.size, @right.size)).map(at => (@left[at] + @right[at]).ceil_div(2))
}

// Returns the shallowest arch that's the same on both sides, and needs no wood that's gone.
pub fn Sides.deeper(self) -> Arch { List.filled_by(@left.size, at => max(@left[at], @right[at])) }

pub fn Shape.even(arch: [Int], trim: Int = 0) -> Shape {
  Shape { sides: Sides { left: copy arch, right: copy arch }, trim }
}

pub fn Shape.is_even(self) -> Bool { @sides.left == @sides.right }

// Returns the depths that are printed for this shape, and that its steps are counted from. Its
// pitches go by the exact means instead.
pub fn Shape.printed_depths(self) -> Arch { @sides.means_rounded_up() }

// Returns the even shape that has the printed depths. It may be shallower than a side.
pub fn Shape.rounded_up(self) -> Shape { Shape.even(@printed_depths(), @trim) }

// Returns the shape that's left once each mark has been cut to its deeper side.
pub fn Shape.evened_up(self) -> Shape { Shape.even(@sides.deeper(), @trim) }

pub fn Shape.trimmed_to(self, trim: Int) -> Shape { Shape { sides: copy @sides, trim } }

pub fn Shape.can_become(self, later: Shape) -> Bool {
  can_follow(@sides.left, later.sides.left)
    and can_follow(@sides.right, later.sides.right)
    and @trim <= later.trim
}

pub fn Bar.depth(self, steps: Int) -> Millimeters {
  require 0 <= steps <= @deepest()
  claim result.units == steps * @step.units
  claim result >= 0 and @thickness - result >= @minimum

  @step * steps
}

// Returns the length that's left once each end has lost this many steps.
pub fn Bar.length_with(self, trim: Int) -> Millimeters {
  claim result.units == @length.units - 2 * trim * @step.units

  @length - @step * trim * 2
}

// Lists the depths from the left edge of the arch to the right edge.
pub fn Bar.template(self, arch: [Int]) -> List<Mark> {
  require @allows(arch)
  claim result.size == 2 * arch.size + 1
  claim every at in 0..arch.size {
    result[arch.size + at].offset == at * @spacing()
      and result[arch.size + at].depth.units == arch[at] * @step.units
  }

  // The two sides match, each depth is whole steps, and none leaves too little wood.
  claim every at, mark in result {
    mark.depth == result[result.size - 1 - at].depth
      and mark.offset == -result[result.size - 1 - at].offset
  }

  claim every mark in result { mark.depth.units % @step.units == 0 }
  claim every mark in result { mark.depth >= 0 and @thickness - mark.depth >= @minimum }

  List.filled_by(2 * arch.size + 1, at => {
    station = (at - arch.size).abs()
    Mark {
      offset: (at - arch.size) * @spacing(),
      depth: @depth(if station < arch.size { arch[station] } else { 0 }),
    }
  })
}

// Says whether two neighboring marks differ in depth by more than the distance between them.
pub fn Bar.is_steep(self, arch: [Int]) -> Bool {
  marks = @template(arch)
  any at in 1..marks.size {
    (marks[at].depth - marks[at - 1].depth).abs() > Millimeters(@spacing())
  }
}

// Says whether a mark is much shallower than one nearer the center and one farther out on its side.
pub fn Bar.is_wavy(self, arch: [Int]) -> Bool {
  depths = arch.map(steps => @depth(steps))
  any at, ridge in depths {
    depths[..at].any(inner => inner - ridge > max_ridge)
      and depths[at + 1..].any(outer => outer - ridge > max_ridge)
  }
}

// Returns the thickness at each station, in millimeters.
pub fn Bar.thicknesses(self, arch: [Int]) -> List<F64> {
  arch.map(steps => F64(@thickness - @depth(steps)))
}

// Returns the thickness that each station sounds as, which is the exact mean of its two sides.
pub fn Bar.exact_mean_thicknesses(self, sides: Sides) -> List<F64> {
  require @allows(sides.left) and @allows(sides.right)
  claim result.size == sides.left.size
  claim every at, mean in result {
    both = 2 * @thickness.units - (sides.left[at] + sides.right[at]) * @step.units
    identical(mean, F64(Millimeters.units(both)) / 2.0)
  }

  List.filled_by(sides.left.size, at => {
    F64(@thickness * 2 - @depth(sides.left[at]) - @depth(sides.right[at])) / 2.0
  })
}

// Returns the thickness at any distance from the center, given the thickness at each station.
pub fn Bar.thickness_at(self, thicknesses: [F64], distance: F64) -> F64 {
  stations_out = distance.abs() / F64(@spacing())
  if stations_out >= F64(thicknesses.size) { return F64(@thickness) }
  inner = stations_out.floor().to_int() else panic("a distance is a number")
  outer = if inner + 1 < thicknesses.size { thicknesses[inner + 1] } else { F64(@thickness) }
  thicknesses[inner] + (outer - thicknesses[inner]) * (stations_out - F64(inner))
}

// The beam's first corners are the stations, and its last two are the arch's edge and the bar's
// end.
pub fn Bar.beam(self, thicknesses: [F64], trim: Int) -> Beam {
  var corners = List.filled_by(thicknesses.size + 1, at => Corner {
    position: F64(at * @spacing()),
    thickness: if at < thicknesses.size { thicknesses[at] } else { F64(@thickness) },
  })

  corners.push(Corner { position: F64(@length_with(trim)) / 2.0, thickness: F64(@thickness) })
  Beam(corners)
}

// Returns the three modes' frequencies in this shape, if the speed of sound were 1 mm/s.
pub fn Bar.frequencies(self, shape: Shape) -> PerMode {
  modes = @beam(@exact_mean_thicknesses(shape.sides), shape.trim).modes()
  per_mode(at => modes[at].frequency)
}

// Returns the wood's density in kilograms per cubic meter.
pub fn Bar.density(self) -> F64 {
  @weight / (F64(@length) * F64(@width) * F64(@thickness)) * 1e6
}

// Returns the bar's weight in grams once it has this shape.
pub fn Bar.weight_with(self, shape: Shape) -> F64 {
  arch_area = @template(shape.printed_depths()).sum(mark => F64(mark.depth)) * F64(@spacing())
  ends_area = F64(@length - @length_with(shape.trim)) * F64(@thickness)
  @weight * (1.0 - (arch_area + ends_area) / (F64(@length) * F64(@thickness)))
}
