// Checks the pages of bars whose two sides weren't cut alike.
import ./notebook
import ./report { Report }
import ./samples { cut_flat, fully_tapped }

fn report_on(notes: Str) -> Report { Report(notebook.parse(notes)) }

// The template for this bar goes on to 13.9 where it has 13.5, and to 5.1 where it has 5.0.
const nearly_done = fully_tapped
  + "cut 14.5 14.5 14.5 14.4 14.0 13.5 12.8 11.9 10.7 9.1 7.2 5.0 2.6\ntapped 140.6 549.9 1349.4\n"

test "a template is never shallower than a side, and the bar still sounds as its means do" {
  means = report_on(nearly_done)
  report = report_on(nearly_done.replace("13.5", each("13.0/14.0", "14.0/13.0")))
  expect means.plan.finished.arch[5] == 139 and report.model == means.model
  expect report.plan.verdict is :tunable and report.plan.finished.trim == 0
  expect report.plan.finished.arch[5] >= 140
}

test "the means' template is kept if it's just as deep as the deeper side" {
  expect report_on(nearly_done.replace("13.5", "13.1/13.9")).plan.finished
    == report_on(nearly_done).plan.finished
}

test "a side that's too deep for any arch needs a trim, or else the bar is untunable" {
  notes = nearly_done.replace("14.5 14.4", "12.5/16.5 14.4")
  plan = report_on(notes).plan
  expect plan.verdict is :tunable and plan.finished.trim > 0 and plan.finished.arch[2] >= 165
  expect report_on(notes + "shortest 450").plan.verdict is :untunable
}

test "a page that asks for no cut is the means' page, however far apart the sides are" {
  (notes, part): (Text, Text) = each(
    (cut_flat.replace("C3-18 C5-12 E6-21", "C3 C5 E6-14"), "\nIN TUNE"),
    (cut_flat.replace("C3-18 C5-12 E6-21", "C3 C5"), "\nUNCONFIRMED"),
    (cut_flat, "\n  trim 1.2\n"),
    (cut_flat + "shortest 450", "\nNOT TUNABLE"),
  )

  page = report_on(notes.replace("13.9", "13.4/14.4")).text()
  expect page == report_on(notes).text() and page.contains(part)
}
