import ./fixtures { closure, due_on, jan, opening, six_days }

test "books due in a closure are due on reopening day, and others stay" {
  lists = Records { checkouts: due_on([9, 11, 16, 17, 18, 19]) }
  expect preview(six_days([closure(11, 16)]), lists).dues == [9, 18, 18, 18, 18, 19].map(jan)
}

test "a morning's opening inside a closure takes the books due before it" {
  lists = Records { checkouts: due_on([11, 13, 14]) }
  expect preview(six_days([closure(11, 16), opening(13, 13)]), lists).dues == [13, 13, 18].map(jan)
}

test "a book that the list has due on a day off moves too" {
  expect preview(six_days(), Records { checkouts: due_on([10]) }).dues == [jan(11)]
}
