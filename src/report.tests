import ./bar { Bar, Breadth, Grams, Length, Step }
import ./goal { Goal }
import ./pitch { Hertz }
import ./reading { depth_rows, size, stage_depths, template_rows }
import ./samples { blank_notes, page_for, report_on }

test "the printed template is symmetric, in whole steps, and no thinner than the minimum" {
  step = each("0.1", "0.25", "0.397", "1")
  text = page_for("{blank_notes}step {step}\nminimum 7")
  rows = template_rows(text)
  expect rows.size == 27
  for at, cells in rows {
    mirror = rows[26 - at]
    expect cells[1..] == mirror[1..] and size(cells[0]) + size(mirror[0]) == 450
    expect size(cells[2]) % size(step) == 0
    expect size(cells[2]) + size(cells[3]) == 22 and size(cells[3]) >= 7
  }
}

test "the printed stages deepen from what's been cut to the template" {
  text = page_for("{blank_notes}cut 7 7 7 7 7 6.5 6 6 5 4 3 2 3")
  template = template_rows(text)
  expect stage_depths(text, 0).join(" ") == "7.0 7.0 7.0 7.0 7.0 6.5 6.0 6.0 5.0 4.0 3.0 2.0 3.0"
  for station, cells in depth_rows(text) {
    expect cells[1..].map(size).is_sorted()
    expect cells[0] == template[13 + station][1] and cells.last() == template[13 + station][2]
  }
}

test "the line that it offers for the notebook records stage 1" {
  report = report_on("{blank_notes}step {each("0.1", "0.397")}\n")
  line = report.text().lines().first_where(line => line.starts_with("  cut ")) else panic("no cut")
  notes = "{blank_notes}step {report.notebook.bar.step}\n{line}"
  expect notebook.parse(notes).removed == report.plan.stages[0]
}

// Each of `gouges` is a share of the deepest cut, in 255ths, as `trim_share` is of the most trim.
test "any bar that can be entered gets a report whose numbers are finite" (
  length: Length,
  sizes: [Breadth; 3],
  weight: Grams,
  step: Step,
  goal: Goal,
  tapped: Hertz,
  gouges: [u8; 25],
  trim_share: u8,
) {
  thickness: Breadth = min(sizes[1], length.div(5, :down))
  bar = Bar { length, width: sizes[0], thickness, weight, step, minimum: min(sizes[2], thickness) }
  cut = gouges[..bar.station_count()].map(share => bar.depth(bar.deepest() * share / 255).text())
  ratios = goal.ratios.sorted()
  if ratios[0] == ratios[1] { return }
  text = page_for("""
    length {length}
    width {bar.width}
    thickness {thickness}
    weight {weight}
    step {step}
    minimum {bar.minimum}
    note {goal.fundamental}
    ratios {ratios[0]} {ratios[1]}
    tolerance {goal.tolerances[0]} {goal.tolerances[1]} {goal.tolerances[2]}
    tapped {tapped}
    cut {cut.join(" ")}
    trim {step * (bar.most_trim() * trim_share / 255)}
    """)

  expect not text.lower_ascii().contains("nan") and not text.lower_ascii().contains("inf")
}

// The ratios are whole octaves, so that each error is just what the tuner shows. The bar has no
// wood to spare, in thickness or in length.
fn octaves_report(name: Str, a4: Int, tolerance: F64, errors: [F64; 3]) -> Report {
  taps = List.filled_by(3, mode => {
    "{name}{[2, 4, 5][mode]}{if errors[mode] < 0.0 { "" } else { "+" }}{errors[mode]}"
  })

  settings = "ratios 4 8\ntolerance {tolerance}\na4 {a4}\nminimum 22\nshortest 450\n"
  report_on("{blank_notes.replace("C3", "{name}2")}{settings}tapped {taps.join(" ")}")
}

test "the verdict and the advice go by the cents that the tuner shows" {
  set_time_limit(120s)
  (name, mode) = (each("C", "C#", "Eb", "E", "G", "A", "Bb", "B"), each(0..3))
  for a4 in [440, 442] {
    for tolerance in [0.5, 1.0, 3.0, 10.0, 25.0] {
      for error in [-tolerance - 0.01, -tolerance, tolerance, tolerance + 0.01] {
        var errors = [0.0; 3]
        errors[mode] = error
        report = octaves_report(name, a4, tolerance, errors)
        expect report.plan.verdict
          == if error.abs() <= tolerance { :in_tune } else { :untunable(:no_arch) }

        // With another pitch far too sharp, the advice is given even if this one is in tune.
        errors[(mode + 1) % 3] = 50.0
        page = octaves_report(name, a4, tolerance, errors).text()
        expect page.contains("already flat") == (error < -tolerance)
      }
    }
  }
}
