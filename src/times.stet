// Reads and writes times. Gauges tend to keep UTC and people local time, and on a Pacific atoll the
// difference is about one whole tide, so a time's offset is never guessed.
import time

pub data UtcOffset { minutes: time.Offset }

pub const utc = UtcOffset { minutes: 0 }

pub UtcOffset is Shown {
  fn text(self) -> Text {
    sign = if @minutes < 0 { "-" } else { "+" }
    "{sign}{(@minutes.abs() / 60).zero_pad(2)}:{(@minutes.abs() % 60).zero_pad(2)}"
  }
}

pub UtcOffset is FromText {
  misfit = "must be like +12:00 or -11:00"

  fn read(text: Str) -> UtcOffset? {
    if text == "Z" { return utc }

    is_west = text.starts_with("-")
    digits = try (if is_west { text.strip_prefix("-") } else { text.strip_prefix("+") })
    if digits.size != "00:00".size { return none }

    amount = try time.TimeOfDay.parse(digits)
    minutes = amount.hour * 60 + amount.minute
    UtcOffset { minutes: if is_west { -minutes } else { minutes } }
  }
}

pub table TimeError | message: Str {
  malformed         | "isn't a time like 2026-02-18 17:30 or 2026-02-18T05:30:00Z"
  no_offset         | "has no offset from UTC, so add one such as Z or +12:00, or give --utc-offset"
}

const date_ends = ascii_set("T ")
const offset_starts = ascii_set("Z+-")

// `local` is the offset of a time that doesn't give its own.
pub fn read_time(text: Str, local: UtcOffset?) -> Moment {
  date_end = text.find_in(date_ends) else fail TimeError.malformed
  date = time.Date.parse(text[..date_end]) else fail TimeError.malformed
  rest = text[date_end + 1..]
  clock_end = rest.find_in(offset_starts) else rest.size
  clock = time.TimeOfDay.parse(rest[..clock_end].trim_end()) else fail TimeError.malformed
  offset = if clock_end == rest.size {
    local else fail TimeError.no_offset
  } else {
    UtcOffset.read(rest[clock_end..]) else fail TimeError.malformed
  }

  date.at(clock) - 1m * offset.minutes
}

// Writes the date and the minute that a clock with this offset shows.
pub fn UtcOffset.show(self, moment: Moment) -> Text {
  shifted = moment + 1m * @minutes
  clock = time.time_of_day(shifted)
  "{time.date(shifted)} {clock.hour.zero_pad(2)}:{clock.minute.zero_pad(2)}"
}
