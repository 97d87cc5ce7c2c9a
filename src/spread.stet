// Shares the books that a closure displaced among the first open days after it.
import ./calendar { Calendar }
import ./days { Day }
import ./moves { are_fair_dues }
import ./records { Checkout }

// The returns to expect on `day`.
pub spec fn returns_on(day: Day, by_van: Map<Day, Int>, dues: [Day]) -> Int {
  (by_van.get(day) else 0) + dues.count(due => due == day)
}

// `dues` starts with each displaced book on its reopening day. A book is then moved to the quietest
// day that its closure allows, but only while that evens things out.
pub fn level(
  calendar: Calendar,
  checkouts: [Checkout],
  by_van: Map<Day, Int>,
  edit dues: List<Day>,
) {
  proved require are_fair_dues(calendar, checkouts, dues)

  claim are_fair_dues(calendar, checkouts, dues)

  // No day ends up busier than the busiest one was.
  claim every limit: Int {
    if every day: Day { returns_on(day, by_van, old dues) <= limit } {
      every day: Day { returns_on(day, by_van, dues) <= limit }
    }
  }

  var totals = copy by_van
  for at, due in dues {
    invariant every day: Day {
      (totals.get(day) else 0) == returns_on(day, by_van, dues[..at])
    }

    totals.get_or_insert(due, 0) += 1
  }

  var windows = Map<Day, List<Day>>()
  for at, checkout in checkouts {
    invariant are_fair_dues(calendar, checkouts, dues)
    invariant every start, window in windows {
      every day in window { day >= start and calendar.is_open(day) }
    }

    invariant every day: Day { (totals.get(day) else 0) == returns_on(day, by_van, dues) }
    invariant every limit: Int {
      if every day: Day { returns_on(day, by_van, old dues) <= limit } {
        every day: Day { (totals.get(day) else 0) <= limit }
      }
    }

    reopening = dues[at]
    if reopening == checkout.due { continue }

    if not windows.has(reopening) {
      windows[reopening] = calendar.open_days(reopening, calendar.spread_at(reopening))
    }

    window = windows.get(reopening) else panic("it was just added")
    quietest = window.min_by(day => totals.get(day) else 0) else panic("reopening day is open")
    (here, there) = (totals.get(reopening) else 0, totals.get(quietest) else 0)
    if there + 1 < here {
      totals[reopening] = here - 1
      totals[quietest] = there + 1
      dues[at] = quietest
    }
  }
}
