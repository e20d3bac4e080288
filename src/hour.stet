// The hours, in UTC, that totals are kept for.
import time

const seconds_per_hour = 3_600

// Counted from the start of 1970. A flow's time has 32 bits, so the last hour is in 2106.
pub type Hour = Int where 0 <= it <= 0xffff_ffff / seconds_per_hour

pub fn containing(unix_seconds: u32) -> Hour {
  claim result * 3_600 <= unix_seconds < (result + 1) * 3_600

  Int(unix_seconds) / seconds_per_hour
}

pub fn start(hour: Hour) -> Moment { Moment.from_seconds(hour * seconds_per_hour) }

// As in 2027-01-07T09.
pub fn format(hour: Hour) -> Text {
  "{time.Date.from_day_number(hour / 24)}T{(hour % 24).zero_pad(2)}"
}

pub fn parse(text: Str) -> Hour? {
  Hour.of((try time.parse("{text}:00:00Z")).seconds() / seconds_per_hour)
}
