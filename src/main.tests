// These tests run the real main on a simulated machine. They're grouped by rule, and the
// numbers are those in NOTES.md.
import server/scenarios { CommandResult, run_command }
import ./samples {
  blank_notes, cut_flat, deep_cut, finished_cut, first_cut, fully_tapped, left_shallow, nearly_done,
}

const example: [u8] = embed "../examples/c3.txt"
const example_plan: Str = embed "../examples/c3.plan.txt"

const pages = embed "pages/"

// The outermost mark is one step short of the finished arch, which is within tolerance too.
const one_step_short = finished_cut.replace("2.4", "2.3")

const late_cut = "cut 14.0 14.1 14.0 13.9 13.6 13.0 12.3 11.5 10.3 8.8 7.0 4.8 2.5\n"

const uneven_cut = "cut 7.4 7.3/7.5 7.4 7.4/7.4 7.3 7.2/6.8 6.6 6.2 5.4 4.6 3.5 2.4 1.2\n"
const first_tap = "tapped D4-34 890 1825\n"
const second_cut = "cut 11.2 11.2 11.2 11.1 10.9 10.4 9.9 9.2 8.2 7.0 5.5 3.8 1.9\n"

const wide_pairs =
  "cut 15 14.8/15.2 14.8/15.2 14.6/15 14.3/14.7 13.7/14.1 13.1 12.2 11 9.4 7.5 5.2 2.7\n"

const flat_g2 = """
  length 520
  width 68
  thickness 22
  weight 583
  note G2
  tapped 330 875 1625
  cut 15.2 15.2 15.1 14.9 14.6 14.3 13.7 12.4 10.9 9 6.6 3.7
  tapped G2-78 G4-67 B5-64

  """

const uneven_g2 = """
  length 520
  width 68
  thickness 22
  weight 583
  note G2
  step 0.25
  tapped 330 875 1625
  cut 7.5 7.25/7.75 7.5 7.75/7 7.25 7/7.25 6.75 6.25 5.5/5 4.5 3.25 1.75
  tapped 214 668 1385
  cut 11.25 11.25 11.5/10.75 11.25 11 10.5/11 10.25 9/9.5 8.25 6.5 5 2.75
  tapped 155 538 1205
  """

const wait_for_tap = """

  NEXT, don't cut yet. Read the cautions above, and tap the bar for all three pitches.
  Add what you heard to the notebook, and run this again:
    tapped FUNDAMENTAL SECOND THIRD

  """

fn offer(pitches: Str, depths: Str) -> Text {
  """

    NEXT, cut stage 1 only, and tap the bar. Expect about {pitches}.
    Add what you really cut and heard to the notebook, and run this again:
      cut {depths}
      tapped FUNDAMENTAL SECOND THIRD

    """
}

fn with_tool(scene: fn()) {
  scenarios.run(main, autostart: false, files: [("c3.txt", blank_notes)], scene)
}

fn expect_page(notes: Str, name: Str, exit_code: u8 = 0) {
  (_, page) = pages.first_where(file => file.0 == "{name}.txt") else panic("no such page")
  expect run_command("", input: notes) == CommandResult { exit_code, stdout: page.utf8_lossy() }
}

// Expects a whole plan, with these last lines.
fn expect_plan(notes: Str, ending: Str) {
  run = run_command("", input: notes)
  expect run.exit_code == 0 and run.stdout.ends_with(ending)
  expect ["\nTUNABLE", "DEPTH TEMPLATE", "STAGED CUTS"].all(part => run.stdout.contains(part))
}

fn expect_refused(notes: Str, line: Int) {
  run = run_command("", input: notes)
  expect run.exit_code == 2 and run.stdout == ""
  expect run.stderr.starts_with("marimba: line {line}: ")
}

// ---- Running the command

test "a tunable blank gets a template and cord holes, from a file or a pipe" with scenarios {
  with_tool(() => {
    run = run_command("c3.txt")
    expect run.exit_code == 0 and run.stderr == ""
    expect ["\nTUNABLE", "DEPTH TEMPLATE", "CORD HOLES"].all(part => run.stdout.contains(part))
    expect run_command("", input: blank_notes) == run
  })
}

test "the example prints the plan that's kept beside it" with scenarios {
  with_tool(() => {
    expect run_command("", input: example) == CommandResult { stdout: example_plan }
  })
}

test "the help's sample lines make a notebook, and its defaults are the real ones" with scenarios {
  with_tool(() => {
    help = run_command("--help").stdout
    notes = help.lines().filter(line => line.bytes.any(byte => byte.is_digit())).join("\n")
    expect notes.contains("minimum") and run_command("", input: notes) == run_command("c3.txt")
  })
}

// ---- Refusing a notebook

test "bad input exits with 2" with scenarios {
  with_tool(() => {
    expect run_command("x")
      == CommandResult { exit_code: 2, stderr: "marimba: \"x\": no such file or folder\n" }
    expect run_command("", input: blank_notes + "width 50") == CommandResult {
      exit_code: 2,
      stderr: "marimba: line 7: width was already given on line 2\n",
    }

    expect run_command("").stderr.starts_with("marimba: there's no length line")
    expect run_command("--depth 3").exit_code == 2
  })
}

test "a step of 1/32 inch is refused for its decimal places, and not its range" with scenarios {
  with_tool(() => {
    expect run_command("", input: blank_notes + "step 0.79375") == CommandResult {
      exit_code: 2,
      stderr: "marimba: line 7: sizes have at most three decimal places, but 0.79375 has more\n",
    }
  })
}

test "a pair that breaks a rule is refused by its line" with scenarios {
  (lines, number): (Text, Int) = each(
    (first_cut.replace("cut 7.4", "cut 7.3/7.5") + first_tap, 7),
    (first_cut.replace("cut 7.4 7.4", "cut 7.4 7.35/7.45") + first_tap, 7),
    (first_cut.replace("cut 7.4 7.4", "cut 7.4 7.3/7.4/7.5") + first_tap, 7),
    ("{uneven_cut}{first_tap}cut 7.4 7.8/7.4 7.4 7.4 7.3 7.2 6.6 6.2 5.4 4.6 3.5 2.4 1.2", 9),
  )

  with_tool(() => expect_refused(fully_tapped + lines, line: number))
}

test "a trim that puts wood back, or takes too much, is refused by its line" with scenarios {
  trims = each("trim 1.2\ntrim 1.1", "trim 22.5\ntrim 22.6")
  with_tool(() => expect_refused(cut_flat + trims, line: 10))
}

test "a trim that comes before any tap is refused by its line" with scenarios {
  with_tool(() => expect_refused(fully_tapped.replace("tapped", "trim 1\ntapped"), line: 6))
}

// ---- Rule 5: when a bar is called tunable, or in tune

test "a bar is only called in tune once all three pitches are heard after its last cut"
    with scenarios {
  (taps, verdict) = each(
    ("tapped 130.8 523 1308", "IN TUNE."),
    ("tapped 130.8\ntapped 130.8 523 1308", "IN TUNE."),
    ("", "UNCONFIRMED."),
    ("tapped 130.8", "UNCONFIRMED."),
    ("tapped 130.8 523", "UNCONFIRMED."),
    ("tapped 130.8 - 1308", "UNCONFIRMED."),
    ("tapped 130.8 523 1308\n{finished_cut}", "UNCONFIRMED."),
  )

  with_tool(() => {
    run = run_command("", input: "{blank_notes}{one_step_short}{taps}")
    expect run.exit_code == 0 and run.stdout.contains("\n{verdict}")
    expect run.stdout.contains("IN TUNE") == (verdict == "IN TUNE.")
    expect run.stdout.contains("CORD HOLES") and not run.stdout.contains("STAGED CUTS")
  })
}

test "a bar that the tuner shows at the very edge of its tolerance is in tune" with scenarios {
  with_tool(() => {
    run = run_command(
      "",
      input: "{blank_notes}{one_step_short}tapped C3{each("-10", "+10")} C5 E6-14",
    )
    expect run.exit_code == 0 and run.stdout.contains("\nIN TUNE")
  })
}

test "a half-carved bar isn't given up while its last template would still tune it" with scenarios {
  notes = """
    length 590
    width 60
    thickness 19
    weight 525
    note C#2
    step 1
    tapped 255.8
    cut 13 13 13 12 13 13 11 9 10 11 9 7 5
    tapped 73.5 292.2 706.5

    """

  with_tool(() => {
    last_template = "cut 14 13 13 12 13 14 11 10 10 11 9 7 5"
    expect run_command("", input: notes + last_template).stdout.contains("\nUNCONFIRMED")
    expect run_command("", input: notes).stdout.contains("\nTUNABLE")
  })
}

// ---- Rule 7: when a page waits for a tap

test "a page waits for a tap after a doubtful pitch, or a cut that wasn't tapped" with scenarios {
  notes = each(blank_notes.replace("440", "440 2120"), fully_tapped + first_cut)
  with_tool(() => expect_plan(notes, ending: wait_for_tap))
}

test "a tap that's a semitone from the last one, with nothing cut, is doubted" with scenarios {
  notes = "{fully_tapped}{one_step_short}tapped C3 C5 E6-14\ntapped B2 C5 E6-14"
  with_tool(() => expect_page(notes, "misread_letter"))
}

test "a page waits for all three pitches before it cuts near a target" with scenarios {
  notes = each("{blank_notes}{deep_cut}tapped 130.8", "{fully_tapped}{late_cut}tapped 149 578")

  with_tool(() => expect_plan(notes, ending: wait_for_tap))
}

test "a cut is offered if it stays far sharp, or all three pitches were heard" with scenarios {
  with_tool(() => {
    expect_plan(
      "{fully_tapped}cut 11.2 11.2 11.2 11.1 10.9 10.4 9.9 9.2 8.2 7.0 5.5 3.8 1.9\ntapped 207",
      offer("E3+42, Eb5+21, F#6-26", "13.0 13.0 13.0 12.9 12.8 12.2 11.6 10.7 9.6 8.0 6.4 4.4 2.3"),
    )

    expect_plan(
      "{fully_tapped}{late_cut}tapped 149 578 1384",
      offer(
        "C#3+17, C#5-11, E6+37",
        "14.4 14.5 14.4 14.4 14.0 13.5 12.8 11.9 10.6 9.1 7.1 4.9 2.5",
      ),
    )
  })
}

test "an untunable page that doubts its tap ends by asking for another" with scenarios {
  notes = "{fully_tapped}{first_cut}tapped 288 600 890"
  with_tool(() => expect_page(notes, "untunable_waits", exit_code: 1))
}

// ---- Rules 8 and 9: trimming the ends

test "a flat bar is saved by trimming, if its frame allows" with scenarios {
  with_tool(() => {
    expect_page(cut_flat, "one_trim")
    expect_page(flat_g2 + "trim 0.7\ntapped G2-67 G4-59 B5-57", "three_trims")
    expect_page(cut_flat.replace("C3-18 C5-12 E6-21", "C3-17 C5-13"), "trim_waits")
    expect_page(cut_flat + "shortest 449.5", "no_room_to_trim", exit_code: 1)
  })
}

test "a blank that's too long is trimmed, and then cut" with scenarios {
  notes = fully_tapped.replace("445.5", "446").replace("C3", "A3")
  with_tool(() => expect_page(notes, "long_blank"))
}

test "an uneven bar that a trim would tune gets that trim alone" with scenarios {
  with_tool(() => {
    expect_page(
      "{fully_tapped}shortest 448\n"
        + "cut 15.0 14.7/15.3 14.9/15.3 14.8 14.5 13.6/14.0 13.1 12.2 11.0 9.3 7.3/7.7 5.3 2.8\n"
        + "tapped C3 C5-1 E6-24",
      "trim_alone_in_frame",
    )

    expect_page(
      "{fully_tapped}cut 15.0 15.1 15.1 14.8 14.6 13.7/14.1 13.1 12.1 10.9 9.3 7.6 5.3 2.8\n"
        + "tapped C3+5 C5 E6-24",
      "trim_alone_one_pair",
    )
  })
}

test "a trimmed bar's page goes by its new length" with scenarios {
  later = """
    trim 3
    tapped G2-37 G4-32 B5-33
    trim 7
    cut 15.2 15.2 15.1 14.9 14.6 14.3 13.7 12.4 10.9 9 6.6 3.8
    tapped G2+2 G4+3 B5-5
    """

  with_tool(() => {
    expect_page(flat_g2 + later, "trimmed_in_tune")
    expect_page(cut_flat + "trim 1.2", "trimmed_unconfirmed")
  })
}

test "a trim of 0 changes no page" with scenarios {
  notes = each(fully_tapped, cut_flat, cut_flat + "shortest 449.5\n")
  with_tool(() => {
    expect run_command("", input: notes + "trim 0") == run_command("", input: notes)
  })
}

// ---- Rules 1, 5 and 6 with uneven sides

test "pairs whose means are whole steps get the page for those means" with scenarios {
  (pairs, means, part): (Text, Text, Text) = each(
    (fully_tapped + uneven_cut + first_tap, fully_tapped + first_cut + first_tap, second_cut),
    (
      fully_tapped + uneven_cut + first_tap + second_cut,
      fully_tapped + first_cut + first_tap + second_cut,
      wait_for_tap,
    ),
  )

  with_tool(() => {
    run = run_command("", input: pairs)
    expect run == run_command("", input: means) and run.exit_code == 0 and run.stdout.contains(part)
  })
}

test "a mean that's between two steps sounds as it is, and is printed rounded up" with scenarios {
  cut = "cut 15 14.9/15 15 14.8/14.7 14.5 13.9 13.1 12.1/12.2 11 9.4 7.5 5.2 2.7/2.6\n"
  with_tool(() => {
    expect_page(uneven_g2, "uneven_g2")
    expect_page("{fully_tapped}{cut}tapped C3+4 C5+3 E6-12", "uneven_in_tune")
  })
}

test "the half step that a mean is rounded by lowers the pitch when it's cut" with scenarios {
  too_deep = "cut 14.8 14.8 14.9 14.9 14.6 14.1 13.3 12.3 11.0 9.2 7.1 4.9 2.6\n"
  with_tool(() => {
    expect_page("{left_shallow}tapped 131.8 526.5 1313.4\n{too_deep}", "cut_flat_from_pairs")
    expect_page("{left_shallow}tapped 131.8 526.5 1313.9\n{finished_cut}", "evened_up")
  })
}

test "evening up the sides may be the whole plan, or the whole of its first stage" with scenarios {
  far_apart = "cut 14.5 14.1/14.9 14.9/14.1 14/14.8 13.6/14.4 13.1/13.9 12.4/13.2 11.5/12.3 10.7"
    + " 9.1 7.2 5.0 2.6\n"
  with_tool(() => {
    expect_page("{left_shallow}tapped 131.8 526.5 1313.4\n", "evening_up_alone")
    expect_page("{fully_tapped}{far_apart}tapped 140.6 549.9 1349.4\n", "evening_up_first")
  })
}

test "a side that's too deep for the means' plan gets another arch, a trim or both" with scenarios {
  with_tool(() => {
    expect_page(nearly_done.replace("13.5", "12.9/14.0"), "template_from_deeper")
    expect_page("{fully_tapped}{wide_pairs}tapped C3+16 C5+8 E6-16\n", "trim_then_evening_up")
    expect_page(nearly_done.replace("14.5 14.4", "12.5/16.5 14.4"), "trim_then_new_arch")
  })
}

// ---- What an untunable bar is told

test "an untunable blank exits with 1, and gets nothing to cut" with scenarios {
  with_tool(() => {
    run = run_command("", input: blank_notes.replace("C3", "C2"))
    expect run.exit_code == 1 and run.stdout.contains("NOT TUNABLE")
    expect not run.stdout.contains("DEPTH TEMPLATE")
  })
}

test "an untunable bar's page has the trim so far, and plans no more" with scenarios {
  with_tool(() => {
    run = run_command("", input: cut_flat + "shortest 449.5\ntrim 0.1\ntapped C3-18 C5-12 E6-21")
    expect run.exit_code == 1 and run.stdout.contains("129.5  -18.0       129.5  -18.0")
    expect run.stdout.contains(
      "\nTrim: 0.1 mm off each end in all, for a length of 449.8 mm\n\nNOT"
    )
  })
}

test "a bar whose means alone are tunable is told that its sides are uneven" with scenarios {
  notes = "{fully_tapped}shortest 450\n{wide_pairs}tapped C3+14 C5+8 1312"
  with_tool(() => expect_page(notes, "too_uneven", exit_code: 1))
}

test "a bar with no wood to spare is told of its minimum, and of an odd density" with scenarios {
  notes = """
    # Weighed in ounces by mistake
    length 450
    width 60
    thickness 22
    weight 15.7
    note C#3 # for the band
    a4 442
    ratios 3 6
    tolerance 5 10 20
    minimum 22
    tapped 440 1155 2120

    """

  with_tool(() => expect_page(notes.replace("\n", "\r\n"), "no_wood_to_spare", exit_code: 1))
}

test "a step that stops far from the minimum is told to be finer" with scenarios {
  with_tool(() => expect_page(fully_tapped + "step 10", "too_coarse", exit_code: 1))
}
