// Times as a timetable has them: whole minutes, written with an offset from UTC.
import time
import zone

const first_minute = -1_035_593_280  // This is 0001-01-01 00:00 UTC.
const last_minute = 4_223_370_239    // This is 9999-12-30 23:59 UTC, which any offset can show.

// A point in time, in minutes since 1970.
pub type Minute = Int where first_minute <= it <= last_minute

// A length of time, no longer than the calendar.
pub type Minutes = Int where 0 <= it <= last_minute - first_minute

// How late something is, which is negative if it's early.
pub type Delay = Int where first_minute - last_minute <= it <= last_minute - first_minute

pub data LocalTime { minute: Minute, offset: time.Offset }

// Reads a time such as "2027-01-07 08:30+01:00". A time without an offset is refused, since a
// route may cross time zones.
pub fn parse(text: Str) -> LocalTime? {
  parsed = try zone.parse_iso8601(text)
  offset_seconds = try parsed.offset
  micros = (try parsed.moment()).micros()
  if micros % 60_000_000 != 0 or offset_seconds % 60 != 0 { return none }

  LocalTime {
    minute: try Minute.of(micros / 60_000_000),
    offset: try time.Offset.of(offset_seconds / 60),
  }
}

pub fn format(minute: Minute, offset: time.Offset) -> Text {
  wall_clock = zone.format("%a %F %R", Moment.from_seconds((minute + offset) * 60))
  if offset == 0 { return "{wall_clock} UTC" }

  sign = if offset < 0 { "-" } else { "+" }
  "{wall_clock} UTC{sign}{(offset.abs() / 60).zero_pad(2)}:{(offset.abs() % 60).zero_pad(2)}"
}
