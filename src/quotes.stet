// Two stray quotes, such as ditto marks, make one cell of the rows between them. This tells such a
// cell from a comment of several lines. There are three checks, and each has an example of rows
// that only it catches. quotes.tests runs them.
import unicode
import ./times

const cell_ends = ascii_set(",\n")

fn is_blank(text: Str) -> Bool { unicode.trim(text).is_empty() }

fn is_time(text: Str) -> Bool {
  _ = times.read_time(text.trim(), times.utc) catch _ { return false }
  true
}

// Whether a time stands between this cell's commas or line breaks. That gives away a row of the
// records, even if it's too short to be known by its shape:
//
//     2026-01-01 06:00,Pit,wet,"deep
//     2026-01-01 18:00,Road,6"
fn holds_a_time(value: Str) -> Bool { value.has(',') and value.split_in(cell_ends).any(is_time) }

// Whether each line of this cell would be blank or a whole row, if its quotes were ordinary. That
// gives away rows with no time, as in the places file, even if the quotes aren't ditto marks:
//
//     Clinic,1700,"deep
//     School,1450,6"
fn is_made_of_rows(value: Str, column: Int, width: Int) -> Bool {
  lines = value.split('\n').list()
  for i, line in lines {
    (is_first, is_last) = (i == 0, i == lines.size - 1)
    if not is_first and not is_last and is_blank(line) { continue }

    before = if is_first { column } else { 0 }
    after = if is_last { width - column - 1 } else { 0 }
    if before + line.count(",") + 1 + after != width { return false }
  }

  true
}

// Whether each of this cell's quotes would be a cell by itself, as a ditto mark is. That's also
// true of an honest comment that begins and ends with a line break, so it's no reason to refuse a
// row:
//
//     Clinic,1700,"
//     deep, brown, salty
//     "
fn may_be_dittos(value: Str) -> Bool {
  pieces = value.split_in(cell_ends).list()
  pieces.size > 1 and is_blank(pieces[0]) and is_blank(pieces[pieces.size - 1])
}

// Whether it also has a comma on its first or last line, which such a comment doesn't.
fn must_be_dittos(value: Str) -> Bool {
  may_be_dittos(value) and (value.cut('\n').0.has(',') or value.cut_last('\n').1?.has(',') == true)
}

// Whether a later line would be a whole row, if all the ditto marks were ordinary characters. One
// cell's lines don't show that if one of the rows is short, or if they have other ditto marks:
//
//     Clinic,",","
//     School,",","
//
// It takes one cell that must be ditto marks to distrust the row. Then every cell that may be is
// taken for them.
fn dittos_hide_a_row(cells: [Text]) -> Bool {
  if not cells.any(value => must_be_dittos(value)) { return false }

  unquoted = cells.map(value => if may_be_dittos(value) { value[..] } else { "" }).join(",")
  unquoted.split('\n').list()[1..].any(line => line.count(",") + 1 == cells.size)
}

// Whether this row, which has as many cells as the header, seems to have swallowed others.
pub fn swallow_rows(cells: [Text]) -> Bool {
  if not cells.any(value => value.has('\n')) { return false }

  for column, value in cells {
    if not value.has('\n') { continue }
    if holds_a_time(value) or is_made_of_rows(value, column, cells.size) { return true }
  }

  dittos_hide_a_row(cells)
}
