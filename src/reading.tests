// Reads a printed page back, as the maker would.
import ./bar { Millimeters }

// Returns the words of each line in the section that starts with this title, below its first line.
pub fn words_under(page: Str, title: Str) -> List<List<Text>> {
  section =
    page.split_text("\n\n").first_where(part => part.starts_with(title)) else panic("no {title}")
  section.lines()[1..].map(words_in)
}

fn words_in(line: Str) -> List<Text> { line.words().map(word => Text(word)) }

// Each row has a mark's distances from the left end and the center, its depth and the wood left.
pub fn template_rows(page: Str) -> List<List<Text>> { words_under(page, "DEPTH TEMPLATE")[1..] }

// Returns the rows of the table of stages that are for a mark. Each has its distance from the
// center, its depth now, and then its depth in each stage.
pub fn depth_rows(page: Str) -> List<List<Text>> {
  words_under(page, "STAGED CUTS").filter(row => row[0].to_int() is not none)
}

// Returns a column of those depths. Stage 0 is "now".
pub fn stage_depths(page: Str, stage: Int) -> List<Text> {
  depth_rows(page).map(row => row[stage + 1])
}

// Returns the figures in the row of the table of stages that has this title, from "now" on.
pub fn stage_row(page: Str, title: Str) -> List<Text>? {
  name = words_in(title)
  row = try words_under(page, "STAGED CUTS").first_where(row => row.first_items(name.size) == name)
  copy row[name.size..]
}

pub fn size(word: Str) -> Millimeters { Millimeters.read(word) else panic("not a size") }
pub fn number(word: Str) -> F64 { word.to_float() else panic("not a number") }
