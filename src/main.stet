import cli
import io
import system
import ./notebook
import ./report { Report }

// Plans the arch that tunes a marimba bar's first three modes together.
//
// A notebook is a text file with a line for each of these, in millimeters and grams:
//   length 450
//   width 60
//   thickness 22
//   weight 445.5
//   note C3
//   tapped 440
//
// These lines are optional, and show the defaults:
//   ratios 4 10
//   tolerance 10
//   step 0.1
//   minimum 5
//   shortest 405  # 90% of the length
//   a4 440
//
// The plan says which lines to add after each cut or trim.
data Options {
  file: cli.File?,  // the bar's notebook, or standard input if there's none
}

Options is cli.Cli { file as "NOTEBOOK" }

fn complain(exit_code: u8, message: Str) -> u8 {
  io.report(exit_code, "marimba: {system.unquoted_line(message)}")
}

fn main() -> u8 {
  // All that it writes is the report on the whole of what it read.
  claim before io.write_stdout(page) {
    last io.Reader.read_all returned contents
      and notebook.parse(contents.utf8_lossy()) returns notes
      and page == Report(notes).text()
  }

  options = cli.read<Options>("marimba") catch e { return cli.report(e) }
  contents = io.reader_or_stdin(options.file?.path()).read_all() catch e {
    return complain(2, "{e}")
  }

  // A comment may be in any encoding.
  notes = notebook.parse(contents.utf8_lossy()) catch e {
    return complain(2, if e.line is some(line) { "line {line}: {e.message}" } else { e.message })
  }

  report = Report(notes)
  io.write_stdout(report.text()) catch e { return complain(3, "the output is incomplete: {e}") }
  if report.plan.verdict is :untunable(_) { 1 } else { 0 }
}
