import ./calendar { Exception }
import ./fixtures { closure, due_on, jan, opening, six_days, van }

test "books due in a closure are due on reopening day, and others stay" {
  lists = Records { checkouts: due_on([9, 11, 16, 17, 18, 19]) }
  expect preview(six_days([closure(11, 16)]), lists).dues == [9, 18, 18, 18, 18, 19].map(jan)
}

test "a morning's opening inside a closure takes the books due before it" {
  lists = Records { checkouts: due_on([11, 13, 14]) }
  expect preview(six_days([closure(11, 16), opening(13, 13)]), lists).dues == [13, 13, 18].map(jan)
}

test "a book that the list has due on a day off moves too" {
  expect preview(six_days(), Records { checkouts: due_on([10]) }).dues == [jan(11)]
}

// Returns the January day on which a pickup ends, for a book that's promised six open days.
fn last_day(exceptions: [Exception], arrival: records.Arrival, told: Int) -> Int {
  pickup = Pickup { id: "P1", arrival, deadline: jan(told), promised: 6 }
  lists = Records { vans: [van(13), van(20)], pickups: [pickup] }
  preview(six_days(exceptions), lists).deadlines[0] - jan(0)
}

test "a reserved book gets back the open days that a closure took" {
  expect last_day([], :on_shelf(jan(7)), 13) == 13
  expect last_day([closure(11, 16)], :on_shelf(jan(7)), 13) == 20

  // The deadline itself is an open day here, but it has to move all the same.
  expect last_day([closure(8, 8)], :on_shelf(jan(7)), 13) == 14
}

test "a closure outside the wait, or on a day off, leaves the deadline alone" {
  expect last_day([closure(1, 6), closure(10, 10), closure(14, 20)], :on_shelf(jan(7)), 13) == 13
}

test "an extra open day never brings a deadline forward" {
  expect last_day([opening(10, 10)], :on_shelf(jan(7)), 13) == 13
}

test "a book on a delayed van is counted from its delivery, and not from reopening" {
  expect last_day([], :by_van(0), 19) == 19
  expect last_day([closure(11, 16)], :by_van(0), 19) == 26
}

fn hosted(first: Int, last: Int) -> Exception { Exception { ..closure(first, last), host: "Hill" } }

const shelved_11th = Pickup {
  id: "P1",
  arrival: :on_shelf(jan(11)),
  deadline: jan(13),
  promised: 3,
}

// Returns the January day on which the book is sent to Hill, if it is, and its deadline.
fn trip(
  here: [Exception],
  at_host: [Exception] = [],
  pickup: Pickup = shelved_11th,
) -> (Int?, Int) {
  lists = Records { vans: [van(15), van(22)], pickups: [pickup] }
  dates = preview(six_days(here), lists, [Neighbor { name: "Hill", calendar: six_days(at_host) }])
  day: Int? = if dates.places[0] is :sent(transfer) { transfer.now - jan(0) } else { none }
  (day, dates.deadlines[0] - jan(0))
}

test "a book is sent on the closure's first day that the host is open, and gets its days afresh" {
  expect trip([hosted(13, 19)]) == (13, 15)
  expect trip([hosted(13, 19)], [closure(13, 15), closure(18, 18)]) == (16, 20)
  expect trip([hosted(13, 19)], [closure(13, 19)]) == (none, 20)
}

test "only the top exception's host counts" {
  expect trip([hosted(13, 19), closure(13, 14)]) == (15, 18)
  expect trip([closure(13, 19), hosted(18, 19)]) == (18, 20)
  expect trip([hosted(13, 19), opening(13, 13)]) == (none, 13)
}

test "a closure outside a book's wait doesn't send it" {
  expect trip([hosted(4, 10), hosted(14, 19)]) == (none, 13)
}

test "a book on a van waits from the van's date before it was delayed" {
  by_van = Pickup { ..shelved_11th, arrival: :by_van(0) }
  expect trip([hosted(13, 19)], pickup: by_van) == (15, 18)
  expect trip([closure(15, 15), hosted(23, 23)], pickup: by_van) == (23, 26)
}

test "a host never brings a deadline forward, or leaves it on a closed day" {
  patient = Pickup { ..shelved_11th, deadline: jan(21) }
  expect trip([hosted(13, 19)], [closure(21, 21)], patient) == (13, 22)
}

test "a book stays if it has been sent before, or its id is shared" {
  pickup = each(shelved_11th.sent_on(jan(11)), Pickup { ..shelved_11th, has_shared_id: true })
  expect trip([hosted(13, 19)], pickup: pickup) == (none, 20)
}

test "a missed run waits for the next one, in whatever order they're listed" {
  lists = Records { vans: [van(27), van(13), van(20), van(6)] }
  expect preview(six_days([closure(11, 16)]), lists).deliveries == [27, 20, 20, 6].map(jan)
  expect preview(six_days([closure(11, 20)]), lists).deliveries == [27, 27, 27, 6].map(jan)
}

test "a missed run with none after it goes on reopening day" {
  expect preview(six_days([closure(11, 16)]), Records { vans: [van(13)] }).deliveries == [jan(18)]
}
