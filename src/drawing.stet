// Draws a bar from the side, in characters.
import ./bar { Bar, Shape }

// The width is odd, so that one column lies on the center.
const columns = 75
const rows = 10

pub const legend = "# stays, : is still to cut, O is a cord hole. The thickness isn't to scale."

// The picture spans the finished length. `still_point` is the cord holes' distance from the center.
pub fn side_view(bar: Bar, removed: Shape, finished: Shape, still_point: F64) -> Text {
  (now, later) =
    (bar.thicknesses(removed.printed_depths()), bar.thicknesses(finished.printed_depths()))
  column_width = F64(bar.length_with(finished.trim)) / F64(columns)
  var picture = ""
  for row in 0..rows {
    var line = ""
    for column in 0..columns {
      distance = F64((column - columns / 2).abs()) * column_width
      kept = rows_filled(bar, later, distance)
      is_hole = row == (kept - 1) / 2 and -0.5 <= (distance - still_point) / column_width < 0.5
      line.push(
        if is_hole {
          'O'
        } else if row < kept {
          '#'
        } else if row < rows_filled(bar, now, distance) {
          ':'
        } else {
          ' '
        }
      )
    }

    picture.add("{line}\n")
  }

  picture
}

// The thinnest wood still gets one row, so that the bar doesn't look cut in two.
fn rows_filled(bar: Bar, thicknesses: [F64], distance: F64) -> Int {
  share = bar.thickness_at(thicknesses, distance) / F64(bar.thickness)
  (share * F64(rows)).round().to_int_clamped(1, rows)
}
