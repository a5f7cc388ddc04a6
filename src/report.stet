// Words a plan for the maker.
import unicode { Align }
import ./advice
import ./bar { Shape, size_text }
import ./drawing
import ./figures
import ./goal { Goal }
import ./model { Model }
import ./next_step
import ./notebook { Notebook }
import ./pitch { PerMode, cents, mode_names }
import ./plan { Plan }

pub data Report { notebook: Notebook, model: Model, plan: Plan }

pub fn Report.new(take notebook: Notebook) -> Report {
  // The plan starts from the wood that the notebook says is left, and is judged by its goal.
  claim identical(result.notebook, old notebook)
    and identical(result.model.bar, result.notebook.bar)
  claim identical(result.model, Model.fit(result.notebook.bar, result.notebook.taps))

  // The plan is handed on whole, so all that's proved of a plan holds for the one that's printed.
  claim result.plan
    == Plan(result.model, result.notebook.goal, result.notebook.removed, result.notebook.heard())
  claim result.plan.stages.all(stage => {
    result.notebook.bar.allows_shape(stage) and result.notebook.removed.can_become(stage)
  })

  // The same in plain terms, with none of the helpers that the search uses.
  claim is_safe(result.notebook, result.plan.finished)
  claim every stage in result.plan.stages { is_safe(result.notebook, stage) }

  claim every stage in result.plan.stages {
    stage.sides == result.notebook.removed.sides or reaches_both_sides(result.notebook, stage)
  }

  claim (result.plan.verdict is not :untunable(_))
    == result.notebook.goal.is_met_by(result.model.pitches(result.plan.finished))

  // Whatever the model says, a bar isn't called in tune until the maker has heard that it is.
  claim if result.plan.verdict is :in_tune {
    result.notebook.taps.last() is some(tap)
      and tap.shape == result.notebook.removed
      and tap.overtones[0] is some(second)
      and tap.overtones[1] is some(third)
      and result.notebook.goal.is_met_by([tap.fundamental, second, third])
  }

  model = Model.fit(notebook.bar, notebook.taps)
  plan = Plan(model, notebook.goal, notebook.removed, notebook.heard())
  Report { notebook, model, plan }
}

// The shape is long enough, and needs no wood that's gone from the ends or the means. Both sides
// leave at least the minimum at every mark.
spec fn is_safe(notebook: Notebook, shape: Shape) -> Bool {
  (bar, gone, sides) = (notebook.bar, notebook.removed.sides, shape.sides)
  shape.trim >= notebook.removed.trim
    and bar.is_long_enough(shape.trim)
    and sides.left.size == sides.right.size == gone.left.size == gone.right.size
    and every at in 0..gone.left.size {
      sides.left[at] + sides.right[at] >= gone.left[at] + gone.right[at]
        and bar.thickness.units - sides.left[at] * bar.step.units >= bar.minimum.units
        and bar.thickness.units - sides.right[at] * bar.step.units >= bar.minimum.units
    }
}

// The shape is even, and at every mark is as deep as the left side and the right already are.
spec fn reaches_both_sides(notebook: Notebook, shape: Shape) -> Bool {
  (left, right) = (notebook.removed.sides.left, notebook.removed.sides.right)
  shape.sides.left == shape.sides.right
    and shape.sides.left.size == left.size == right.size
    and every at, steps in shape.sides.left { steps >= left[at] and steps >= right[at] }
}

pub fn Report.text(self) -> Text {
  var sections: List<Text> = [@heading() + @trim_line()]
  cautions = advice.cautions(@notebook, @model, @plan)
  if not cautions.is_empty() {
    sections.push(cautions.map(caution => "CAUTION: {caution.message()}\n").join(""))
  }

  sections.append([@verdict(), @pitch_table()])
  sections.append(match @plan.verdict {
    :tunable => [@side_view(), @template(), @cord_holes(), @stages()]
    :in_tune | :unconfirmed => [@side_view(), @template(), @cord_holes()]
    :untunable(_) => ["{advice.remedy(@notebook, @model, @plan)}\n"]
  })

  match next_step.decide(@notebook, @model, @plan, cautions) {
    :stop => {}
    :tap => sections.push(next_tap)
    :trim => sections.push(@next_trim())
    :cut => sections.push(@next_cut())
  }

  sections.join("\n")
}

fn Report.heading(self) -> Text {
  (bar, goal) = (@notebook.bar, @notebook.goal)
  """
    Bar:  {@note(goal.fundamental)}, with overtones at 1 : {goal.ratios[0]} : {goal.ratios[1]}
    Size: {size_text(bar.length)} x {size_text(bar.width)} x {size_text(bar.thickness)} mm, cut in steps of {size_text(bar.step)} mm, to no thinner than {size_text(bar.minimum)} mm
    Wood: {bar.density().to_fixed(0)} kg/m3, with a stiffness of {@model.stiffness().to_fixed(1)} GPa

    """
}

fn Report.trim_line(self) -> Text {
  (bar, trim) = (@notebook.bar, @plan.finished.trim)
  if trim == 0 { return "" }
  "Trim: {size_text(bar.step * trim)} mm off each end in all, for a length of {size_text(bar.length_with(trim))} mm\n"
}

fn Report.verdict(self) -> Text {
  match @plan.verdict {
    :tunable => "TUNABLE. The template below brings all three pitches within tolerance.\n"
    :in_tune => "IN TUNE. All three pitches are within tolerance, so stop cutting.\n"
    :unconfirmed =>
      "UNCONFIRMED. The pitches should be within tolerance, but that's only an estimate.\n"
        + "Stop cutting, tap the bar, and add a tapped line with all three pitches.\n"
    :untunable(_) => "NOT TUNABLE. No arch was found with all three pitches within tolerance.\n"
  }
}

fn Report.pitch_table(self) -> Text {
  goal = @notebook.goal
  (now, finished) = (@model.pitches(@notebook.removed), @model.pitches(@plan.finished))
  outcome = if @plan.verdict is :untunable(_) { "nearest" } else { "finished" }
  var rows: List<List<Text>> = [
    ["", "target Hz", "now Hz", "cents", "{outcome} Hz", "cents", "tolerance"],
  ]
  for mode, name in mode_names {
    rows.push([
      name,
      goal.targets()[mode].to_fixed(1),
      now[mode].to_fixed(1),
      signed(goal.errors(now)[mode]),
      finished[mode].to_fixed(1),
      signed(goal.errors(finished)[mode]),
      "{goal.tolerances[mode]}",
    ])
  }

  table_text(rows, first: :left)
}

fn Report.side_view(self) -> Text {
  "SIDE VIEW: {drawing.legend}\n"
    + drawing.side_view(@notebook.bar, @notebook.removed, @plan.finished, @still_point())
}

fn Report.template(self) -> Text {
  var rows: List<List<Text>> = [["from left end", "from center", "depth", "wood left"]]
  rows.append(figures.template_rows(@notebook.bar, @plan.finished))
  "DEPTH TEMPLATE, in mm. Cut across the full width, and join the marks with straight lines.\n"
    + table_text(rows)
}

fn Report.cord_holes(self) -> Text {
  bar = @notebook.bar
  thicknesses = bar.thicknesses(@plan.finished.printed_depths())
  distance = @still_point()
  """
    CORD HOLES go at the finished bar's still points, which move as you cut, so drill them last.
    They are {(F64(bar.length_with(@plan.finished.trim)) / 2.0 - distance).to_fixed(1)} mm from each end and {(2.0 * distance).to_fixed(1)} mm apart, where the wood is {bar.thickness_at(thicknesses, distance).to_fixed(1)} mm thick.

    """
}

fn Report.stages(self) -> Text {
  bar = @notebook.bar
  shapes = [@notebook.removed] + @plan.stages
  titles = List.filled_by(shapes.size, at => if at == 0 { "now" } else { "stage {at}" })
  var rows: List<List<Text>> = [row("from center", titles)]
  rows.append(figures.stage_rows(bar, shapes.map(shape => shape.printed_depths())))
  if @plan.finished.trim > 0 {
    rows.push(row("trim each end", shapes.map(shape => figures.trim_size(bar, shape.trim))))
  }

  pitches = shapes.map(shape => @model.pitches(shape))
  for mode, name in mode_names {
    rows.push(row("{name} Hz", pitches.map(each => each[mode].to_fixed(1))))
  }

  rows.push(row("weight g", shapes.map(shape => bar.weight_with(shape).to_fixed(0))))
  "STAGED CUTS, as total depths in mm. Cut both sides of the center alike.\n" + table_text(rows)
}

const next_tap = """
  NEXT, don't cut yet. Read the cautions above, and tap the bar for all three pitches.
  Add what you heard to the notebook, and run this again:
    tapped FUNDAMENTAL SECOND THIRD

  """

fn Report.next_cut(self) -> Text {
  // A cut is never offered while a caution says to tap first.
  proved require needs_no_tap(advice.cautions(@notebook, @model, @plan))

  // Nor is one that comes within 100 cents of a target, until all three pitches have been heard.
  proved require has_heard_all(@notebook)
    or (@plan.stages.first() is some(stage) and stays_sharp(@notebook.goal, @model.pitches(stage)))

  // Nor is one that skips a trim.
  proved require @plan.stages.first() is some(next) and next.trim <= @notebook.removed.trim

  @offer("cut", done: "cut", sizes: figures.depths(@notebook.bar, @plan.stages[0].printed_depths()))
}

fn Report.next_trim(self) -> Text {
  // A trim is never offered until all three pitches have been heard, and no caution doubts them.
  proved require has_heard_all(@notebook)
  proved require needs_no_tap(advice.cautions(@notebook, @model, @plan))

  @offer("trim", done: "trimmed", sizes: [figures.trim_size(@notebook.bar, @plan.stages[0].trim)])
}

// Offers stage 1 as a line for the notebook, which begins with `key`.
fn Report.offer(self, key: Str, done: Str, sizes: [Text]) -> Text {
  pitches = @model.pitches(@plan.stages[0]).map(frequency => @note(frequency))
  """
    NEXT, {key} stage 1 only, and tap the bar. Expect about {pitches.join(", ")}.
    Add what you really {done} and heard to the notebook, and run this again:
      {key} {sizes.join(" ")}
      tapped FUNDAMENTAL SECOND THIRD

    """
}

spec fn needs_no_tap(cautions: [advice.Caution]) -> Bool {
  every caution in cautions { caution is not :surprise(_, _, _) | :untapped_cut }
}

spec fn has_heard_all(notebook: Notebook) -> Bool {
  notebook.taps.last() is some(tap)
    and tap.shape == notebook.removed
    and tap.overtones[0] is not none
    and tap.overtones[1] is not none
}

spec fn stays_sharp(goal: Goal, pitches: PerMode) -> Bool {
  cents(pitches[0], goal.fundamental) >= 100.0
    and cents(pitches[1], goal.fundamental * goal.ratios[0]) >= 100.0
    and cents(pitches[2], goal.fundamental * goal.ratios[1]) >= 100.0
}

fn Report.still_point(self) -> F64 {
  @notebook.bar.beam(
    @notebook.bar.thicknesses(@plan.finished.printed_depths()),
    @plan.finished.trim,
  ).still_point()
}

fn row(title: Str, cells: [Text]) -> List<Text> { [Text(title)] + cells }

fn Report.note(self, frequency: F64) -> Text { pitch.name(frequency, @notebook.a4) }

fn signed(cents: F64) -> Text {
  size = cents.abs().to_fixed(1)
  if size == "0.0" { size } else if cents < 0.0 { "-{size}" } else { "+{size}" }
}

fn table_text(rows: [List<Text>], first: Align = :right) -> Text {
  unicode.format_table(rows, List.filled_by(rows[0].size, at => if at == 0 {
    first
  } else {
    :right
  }))
}
