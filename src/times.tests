import ./fixtures { hour }

const east = UtcOffset { minutes: 12 * 60 }

test "a time's own offset counts for more than the local one" {
  text = each(
    "1970-01-02T06:00:00Z",
    "1970-01-02 18:00",
    "1970-01-02 18:00:00.000",
    "1970-01-01T19:00-11:00",
    "1970-01-02 11:30 +05:30",
  )
  expect read_time(text, east) == hour(30)
}

test "an offset is never guessed" { expect read_time("2026-02-18 17:30", none) fails :no_offset }

test "a date alone doesn't say which tide is meant" {
  text = each("2026-02-18", "2026-02-18 ", "2026-02-30 10:00", "2026-02-18 10:00+12", "", "é é")
  expect read_time(text, utc) fails :malformed
}

test "a time is shown on the local clock" { expect east.show(hour(13) + 59s) == "1970-01-02 01:00" }

test "what's shown reads back" (offset: UtcOffset, minutes: u16) {
  moment = hour(0) + 1m * minutes
  expect read_time("{offset.show(moment)}{offset}", none) == moment
}
