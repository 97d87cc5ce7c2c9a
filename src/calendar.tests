import ./fixtures { closure, jan, mornings, nine_to_five, opening, six_days }

test "without exceptions, the week repeats" {
  expect six_days().hours_on(jan(each(4, 9, 11))) == nine_to_five
  expect six_days().hours_on(jan(each(3, 10))) == :closed
}

test "the later of two exceptions wins where they overlap" {
  layered = six_days([closure(11, 16), opening(13, 14), closure(14, 14)])
  expect [12, 13, 14, 18].map(day => layered.hours_on(jan(day)))
    == [:closed, mornings, :closed, nine_to_five]
}

test "the next open day is past closures and days off" {
  repairs = six_days([closure(11, 16), closure(18, 18)])
  expect repairs.next_open(jan(9)) == jan(9)
  expect repairs.next_open(jan(each(10..=19))) == jan(19)
}

test "there's no next open day after the last date" {
  forever_shut = six_days([Exception { first: jan(1), last: days.latest, hours: :closed }])
  expect forever_shut.next_open(days.latest - 3) is none
}

test "closures that only a day off separates share a reopening" {
  layered = six_days([closure(4, 5), closure(11, 16), closure(18, 19), opening(13, 13)])
  expect [6, 7, 11, 13, 20].map(day => layered.closures_before(jan(day)))
    == [[0], [], [], [1], [1, 2]]
}
