// Spreading the returns: first where the books go, and then what + and - do.
import io
import random
import ./calendar { Exception }
import ./fixtures { closure, due_on, jan, six_days, van }
import ./moves { preview }
import ./office { Desk, checkouts_csv, close_days, left, list_checkouts, right, screen_after }
import ./records { Records }

with Fs, Disk, FileInfo, FileControl = office.stocked_county()

// Returns how many books are due on each day from Monday 18 January to the next Monday.
fn dues_by_day(exceptions: [Exception], lists: Records) -> List<Int> {
  dues = preview(six_days(exceptions), lists).dues
  List.filled_by(8, offset => dues.count(due => due == jan(18 + offset)))
}

fn spread_over(open_days: Int, first: Int, last: Int) -> Exception {
  Exception { ..closure(first, last), spread: open_days }
}

test "a spread fills the quietest of its days, and skips closed ones" {
  lists = Records { checkouts: due_on(List.filled(12, 12) + [18, 18, 18, 19]) }
  expect dues_by_day([spread_over(1, 11, 16)], lists) == [15, 1, 0, 0, 0, 0, 0, 0]
  expect dues_by_day([spread_over(4, 11, 16)], lists) == [4, 4, 4, 4, 0, 0, 0, 0]
  expect dues_by_day([spread_over(4, 11, 16), closure(20, 22)], lists) == [4, 4, 0, 0, 0, 4, 0, 4]
}

test "a spread leaves room for what the van brings" {
  lists = Records { checkouts: due_on(List.filled(8, 12)), vans: [van(13), van(19)] }
  expect dues_by_day([spread_over(3, 11, 16)], lists) == [4, 0, 4, 0, 0, 0, 0, 0]
}

test "a holiday on top of a closure shares its spread" {
  lists = Records { checkouts: due_on([16, 16]) }
  expect dues_by_day([spread_over(2, 11, 16), closure(16, 16)], lists) == [1, 1, 0, 0, 0, 0, 0, 0]
}

test "a spread doesn't take the days that a busier reopening needs" {
  lists = Records { checkouts: due_on(List.filled(6, 16) + List.filled(20, 19)) }
  expect dues_by_day([spread_over(each(1..=3), 16, 16), spread_over(2, 19, 19)], lists)
    == [6, 0, 10, 10, 0, 0, 0, 0]
}

test "a busier day elsewhere doesn't let one more + crowd a reopening" {
  lists = Records {
    checkouts: due_on(List.filled(6, 16) + List.filled(20, 19) + List.filled(30, 4)),
  }

  expect dues_by_day([spread_over(each(1..=3), 16, 16), spread_over(2, 19, 19)], lists)
    == [6, 0, 10, 10, 0, 0, 0, 0]
}

test "settling two spreads that overlap leaves a third one even" {
  lists = Records {
    checkouts: due_on(List.filled(6, 11) + List.filled(20, 13) + List.filled(6, 18)),
  }

  closures = [spread_over(3, 11, 11), spread_over(2, 13, 13), spread_over(3, 18, 18)]
  expect dues_by_day(closures, lists) == [0, 2, 2, 2, 0, 0, 0, 0]
}

type Width = Int where 1 <= it <= 6

// The least that the busiest day could have: some run of open days has to hold all the returns that
// can't leave it. Each return is given as its first and last choice among the open days.
fn least_peak(returns: [(Int, Int)]) -> Int {
  var least = 0
  for first in 0..12 {
    for last in first..12 {
      confined = returns.count(((from, to)) => first <= from and to <= last)
      least = max(least, confined.ceil_div(last - first + 1))
    }
  }

  least
}

test "however spreads overlap, the busiest day is as quiet as it can be" (
  widths: [Width; 3],
  seed: u64,
) {
  var rng = random.new(seed)
  var due_days = [11, 12, 13, 14, 15, 16].flat_map(
    day => List.filled(rng.below(if day % 2 == 1 { 25 } else { 5 }), day)
  )
  rng.shuffle(edit due_days)

  // The 11th, 13th and 15th are closed, so the first open days are the 12th, 14th and 16th.
  closures = List.filled_by(3, at => spread_over(widths[at], 11 + 2 * at, 11 + 2 * at))
  var returns: List<(Int, Int)> = [(1, 1), (1, 1)]  // the van's two books
  for day in due_days {
    first = (day - 11) / 2
    returns.push((first, if day % 2 == 1 { first + widths[first] - 1 } else { first }))
  }

  dues = preview(six_days(closures), Records { checkouts: due_on(due_days), vans: [van(14)] }).dues
  all = dues + [jan(14), jan(14)]
  expect all.map(day => all.count(other => other == day)).max() == least_peak(returns)
}

test "+ spreads the returns, and - gathers them again" {
  expect screen_after(close_days(6) + "+", (72, 24))[10..14] == [
    "Reopens Mon 18 Jan, returns spread over 2 open days   ▒due   ░van █moved",
    "Mon 18 Jan      2  ▒▒▒▒▒▒▒▒████████                      1      0      1",
    "Tue 19 Jan      2  ████████████████                      0      0      2",
    "Wed 20 Jan      4  ░░░░░░░░░░░░░░░░░░░░░░░░░░░░░░░░      0      4      0",
  ]
  expect screen_after(close_days(6) + each("+-", "-", "+u")) == screen_after(close_days(6))
  expect screen_after(close_days(6) + "++x") == screen_after(close_days(6) + "u")
  expect screen_after("+").any(line => line.starts_with("Move to a closure"))
}

test "it says so if a spread has nothing to move" {
  expect screen_after("cey+").any(line => line.starts_with("No due dates are left to spread"))
}

test "a closure takes its spread with it, even from a reopening that it shared" {
  Fs.write_file("county/checkouts.csv", checkouts_csv + "C7,Eastside,2027-01-18")
  holiday = "]c["
  expect screen_after(holiday + close_days(6) + "++xl") == screen_after(holiday + "l")
  expect screen_after(close_days(6) + right + right + "c" + left + left + "++xl")
    == screen_after(holiday + "l")
}

// Starts on Monday 4 January, when six books are due, and restarts at each |. Returns how many are
// then due on each day from the 5th to the 8th.
fn six_books_after(keys: Str) -> List<Int> {
  list_checkouts(List.filled_by(6, at => "C{at},Eastside,#04"))
  io.remove("county/exceptions.csv")
  var desk = Desk.new(4)
  for run in keys.split('|') {
    desk = Desk.new(desk.state.cursor.day - jan(0))
    _ = desk.press(run)
  }

  List.filled_by(4, at => desk.state.current().dates.dues.count(due => due == jan(5 + at)))
}

test "a closure leaves no trace in a spread that was changed while it was there" {
  (before, between, dues) = each(
    ("++", "-+", [2, 2, 2, 0]),
    ("++", "-", [3, 3, 0, 0]),
    ("", "++", [2, 2, 2, 0]),
    ("+", "{right}-{left}-", [6, 0, 0, 0]),   // With the second closure, the last - does nothing.
    ("++", "{right}--{left}", [2, 2, 2, 0]),  // The 6th only reopens because of the second closure.
  )
  expect six_books_after("c{before}{right}{between}") == dues
  expect six_books_after("c{before}{right}c{between}{each("", "|")}x") == dues
}

test "a + that did nothing counts once the hours that were in its way are removed" {
  expect six_books_after("ch9-12\r+{each("", "|")}x") == [3, 3, 0, 0]
}

test "- narrows a shared reopening, whichever closure was widened" {
  expect six_books_after("c++{right}c") == [0, 2, 2, 2]
  expect six_books_after("c++{right}c{each("", left, right)}-{each("", "|")}") == [0, 3, 3, 0]
}

test "a + or - that does nothing isn't a step to undo" {
  expect screen_after(each("c-u", "c]+[u")) == screen_after("")
}
