// One day's opening hours, and how they're written: "closed", "9-17" or "9:30-17:30".

type Minute = Int where 0 <= it <= 24 * 60

pub data Span { opens: Minute, closes: Minute } where opens < closes

pub type Hours = closed | open(Span)

pub Hours is Shown {
  fn text(self) -> Text {
    match self {
      :closed => "closed"
      :open(span) => "{clock_time(span.opens)}-{clock_time(span.closes)}"
    }
  }
}

pub Hours is FromText {
  misfit = "must be closed, or 24-hour times such as 9:30-17"

  fn read(text: Str) -> Hours? { parse(text) }
}

pub fn parse(text: Str) -> Hours? {
  if text.trim().equals_no_case_ascii("closed") { return :closed }
  (from, to) = text.cut('-')
  opens = try parse_time(from.trim())
  closes = try parse_time((try to).trim())
  if opens < closes { :open(Span { opens, closes }) } else { none }
}

fn parse_time(text: Str) -> Minute? {
  (hour_digits, after_colon) = text.cut(':')
  minute_digits = after_colon else "00"
  if minute_digits.size != 2 { return none }

  hour = try hour_digits.parse_digits(10)
  minute = try minute_digits.parse_digits(10)
  if hour > 24 or minute > 59 { return none }
  Minute.of(hour * 60 + minute)
}

fn clock_time(minute: Minute) -> Text { "{(minute / 60).zero_pad(2)}:{(minute % 60).zero_pad(2)}" }

expect parse("9-17") == :open(Span { opens: 540, closes: 1020 })
expect parse(" 9:30 - 24:00") == :open(Span { opens: 570, closes: 1440 })
expect parse("Closed") == :closed

test "what isn't a span of one day is refused" {
  expect parse(each("", "9", "9-", "9-5", "9-9", "9:5-17", "9:60-17", "9-24:01", "9-17-18")) is none
}

test "hours read back as they're written" (hours: Hours) { expect parse("{hours}") == hours }
