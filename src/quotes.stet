// Two stray quotes, such as ditto marks, make one cell of the rows between them. This tells such a
// cell from a comment of several lines.
import unicode
import ./times

const cell_ends = ascii_set(",\n")

fn is_blank(text: Str) -> Bool { unicode.trim(text).is_empty() }

fn is_time(text: Str) -> Bool {
  _ = times.read_time(text.trim(), times.utc) catch _ { return false }
  true
}

// Whether each line of this cell would be blank or a whole row, if its quotes were ordinary.
fn is_made_of_rows(value: Str, column: Int, width: Int) -> Bool {
  lines = value.split('\n').list()
  for i, line in lines {
    (is_first, is_last) = (i == 0, i == lines.size - 1)
    if not is_first and not is_last and is_blank(line) { continue }

    before = if is_first { column } else { 0 }
    after = if is_last { width - column - 1 } else { 0 }
    if before + line.count(",") + 1 + after != width { return false }
  }

  true
}

// Whether each of this cell's quotes would be a cell by itself, as a ditto mark is.
fn is_between_dittos(value: Str) -> Bool {
  pieces = value.split_in(cell_ends).list()
  pieces.size > 1 and is_blank(pieces[0]) and is_blank(pieces[pieces.size - 1])
}

// A comment may begin and end with a line break, but it has no reason to with a comma.
fn is_surely_dittos(value: Str) -> Bool {
  is_between_dittos(value)
    and (value.cut('\n').0.has(',') or value.cut_last('\n').1?.has(',') == true)
}

// Whether a later line would be a whole row, if all the ditto marks were ordinary characters. One
// cell's lines don't show that if the rows have other ditto marks, or one of them is short.
fn dittos_hide_a_row(cells: [Text]) -> Bool {
  if not cells.any(value => is_surely_dittos(value)) { return false }

  unquoted = cells.map(value => if is_between_dittos(value) { value[..] } else { "" }).join(",")
  unquoted.split('\n').list()[1..].any(line => line.count(",") + 1 == cells.size)
}

// Whether this row, which has as many cells as the header, seems to have swallowed others.
pub fn swallow_rows(cells: [Text]) -> Bool {
  if not cells.any(value => value.has('\n')) { return false }

  for column, value in cells {
    if not value.has('\n') { continue }

    has_time = value.has(',') and value.split_in(cell_ends).any(is_time)
    if has_time or is_made_of_rows(value, column, cells.size) { return true }
  }

  dittos_hide_a_row(cells)
}
