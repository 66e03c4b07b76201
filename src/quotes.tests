import csv

// Reads these lines as the one row that their quotes make of them.
fn row_of(lines: [Str]) -> List<Text> { csv.rows(lines.join("\n"), ',')[0] }

// Names the checks that this row fails.
fn caught_by(cells: [Text]) -> List<Text> {
  var checks = List<Text>()
  for column, value in cells {
    if not value.has('\n') { continue }
    if holds_a_time(value) { checks.push("time") }
    if is_made_of_rows(value, column, cells.size) { checks.push("rows") }
  }

  if dittos_hide_a_row(cells) { checks.push("dittos") }
  checks
}

test "each check catches rows that the other two miss" {
  (first, second, check) = each(
    (`2026-01-01 06:00,Pit,wet,"deep`, `2026-01-01 18:00,Road,6"`, "time"),
    (`Clinic,1700,"deep`, `School,1450,6"`, "rows"),
    (`Clinic,",","`, `School,",","`, "dittos"),
  )
  cells = row_of([first, second])
  expect caught_by(cells) == [check] and swallow_rows(cells)
}

test "a comment that only may be ditto marks is kept, though one of its lines looks like a row" {
  cells = row_of([`Clinic,1700,"`, "deep, brown, salty", `"`])
  expect may_be_dittos(cells[2]) and not must_be_dittos(cells[2])
  expect not swallow_rows(cells)
}

test "beside a cell that must be ditto marks, one that may be is taken for them" {
  cells = row_of([`Clinic,"`, `",",",1450`])
  expect may_be_dittos(cells[1]) and not must_be_dittos(cells[1]) and must_be_dittos(cells[2])
  expect caught_by(cells) == ["dittos"] and swallow_rows(cells)
}
