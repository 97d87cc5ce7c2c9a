// Dates as numbers, so that the next day is `day + 1`.
import time
import zone

pub type Day = time.DayNumber

pub const earliest: Day = -719_528  // 0000-01-01
pub const latest: Day = 2_932_896   // 9999-12-31

// Monday is 0. Day 0 was a Thursday.
pub fn weekday(day: Day) -> Int {
  claim 0 <= result < 7

  (day + 3).floor_mod(7)
}

pub fn date(day: Day) -> time.Date { time.Date.from_day_number(day) }

// Takes a strftime pattern.
pub fn format(pattern: Str, day: Day) -> Text { zone.format(pattern, date(day).start_of_day()) }

// As in "Mon 4 Jan".
pub fn short(day: Day) -> Text { format("%a %-d %b", day) }

// As in "Mon 4 Jan 2027".
pub fn long(day: Day) -> Text { format("%a %-d %b %Y", day) }

// As in "Mon 4 Jan to Sat 9 Jan".
pub fn range(first: Day, last: Day) -> Text {
  if first == last { short(first) } else { "{short(first)} to {short(last)}" }
}

test "weekdays agree with the standard library's" (day: Day) {
  expect weekday(day) + 1 == date(day).weekday()
}

expect "{date(earliest)} {date(latest)}" == "0000-01-01 9999-12-31"
expect long(20_822) == "Mon 4 Jan 2027"
