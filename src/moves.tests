import ./calendar { Exception }
import ./fixtures { closure, due_on, jan, opening, six_days, van }

test "books due in a closure are due on reopening day, and others stay" {
  lists = Records { checkouts: due_on([9, 11, 16, 17, 18, 19]) }
  expect preview(six_days([closure(11, 16)]), lists).dues == [9, 18, 18, 18, 18, 19].map(jan)
}

test "a morning's opening inside a closure takes the books due before it" {
  lists = Records { checkouts: due_on([11, 13, 14]) }
  expect preview(six_days([closure(11, 16), opening(13, 13)]), lists).dues == [13, 13, 18].map(jan)
}

test "a book that the list has due on a day off moves too" {
  expect preview(six_days(), Records { checkouts: due_on([10]) }).dues == [jan(11)]
}

// Returns the January day on which a pickup ends, for a book that's promised six open days.
fn last_day(exceptions: [Exception], arrival: records.Arrival, told: Int) -> Int {
  pickup = Pickup { id: "P1", arrival, deadline: jan(told), promised: 6 }
  lists = Records { vans: [van(13), van(20)], pickups: [pickup] }
  preview(six_days(exceptions), lists).deadlines[0] - jan(0)
}

test "a reserved book gets back the open days that a closure took" {
  expect last_day([], :on_shelf(jan(7)), 13) == 13
  expect last_day([closure(11, 16)], :on_shelf(jan(7)), 13) == 20

  // The deadline itself is an open day here, but it has to move all the same.
  expect last_day([closure(8, 8)], :on_shelf(jan(7)), 13) == 14
}

test "a closure outside the wait, or on a day off, leaves the deadline alone" {
  expect last_day([closure(1, 6), closure(10, 10), closure(14, 20)], :on_shelf(jan(7)), 13) == 13
}

test "an extra open day never brings a deadline forward" {
  expect last_day([opening(10, 10)], :on_shelf(jan(7)), 13) == 13
}

test "a book on a delayed van is counted from its delivery, and not from reopening" {
  expect last_day([], :by_van(0), 19) == 19
  expect last_day([closure(11, 16)], :by_van(0), 19) == 26
}

test "a missed run waits for the next one, in whatever order they're listed" {
  lists = Records { vans: [van(27), van(13), van(20), van(6)] }
  expect preview(six_days([closure(11, 16)]), lists).deliveries == [27, 20, 20, 6].map(jan)
  expect preview(six_days([closure(11, 20)]), lists).deliveries == [27, 27, 27, 6].map(jan)
}

test "a missed run with none after it goes on reopening day" {
  expect preview(six_days([closure(11, 16)]), Records { vans: [van(13)] }).deliveries == [jan(18)]
}

// Returns how many books are due on each day from Monday 18 January to the next Monday.
fn dues_by_day(exceptions: [Exception], lists: Records) -> List<Int> {
  dues = preview(six_days(exceptions), lists).dues
  List.filled_by(8, offset => dues.count(due => due == jan(18 + offset)))
}

fn spread_over(open_days: Int, first: Int, last: Int) -> Exception {
  Exception { ..closure(first, last), spread: open_days }
}

test "a spread fills the quietest of its days, and skips closed ones" {
  lists = Records { checkouts: due_on(List.filled(12, 12) + [18, 18, 18, 19]) }
  expect dues_by_day([spread_over(1, 11, 16)], lists) == [15, 1, 0, 0, 0, 0, 0, 0]
  expect dues_by_day([spread_over(4, 11, 16)], lists) == [4, 4, 4, 4, 0, 0, 0, 0]
  expect dues_by_day([spread_over(4, 11, 16), closure(20, 22)], lists) == [4, 4, 0, 0, 0, 4, 0, 4]
}

test "a spread leaves room for what the van brings" {
  lists = Records { checkouts: due_on(List.filled(8, 12)), vans: [van(13), van(19)] }
  expect dues_by_day([spread_over(3, 11, 16)], lists) == [4, 0, 4, 0, 0, 0, 0, 0]
}

test "a holiday on top of a closure shares its spread" {
  lists = Records { checkouts: due_on([16, 16]) }
  expect dues_by_day([spread_over(2, 11, 16), closure(16, 16)], lists) == [1, 1, 0, 0, 0, 0, 0, 0]
}
