// Shares the books that a closure displaced among the first open days after it.
import ./calendar { Calendar }
import ./days { Day }
import ./moves { are_fair_dues, is_fair_move }
import ./records { Checkout }

// For each closed day that has books due, the days that they may move to.
type Windows = Map<Day, List<Day>>

spec fn are_fair_windows(calendar: Calendar, windows: Windows) -> Bool {
  every told, window in windows {
    every day in window { is_fair_move(calendar, told, day) }
  }
}

// Whether each book is still where it was, or else somewhere in its window.
spec fn stay_in_windows(
  checkouts: [Checkout],
  windows: Windows,
  before: [Day],
  after: [Day],
) -> Bool {
  before.size == checkouts.size
    and after.size == checkouts.size
    and every at, checkout in checkouts {
      after[at] == before[at]
        or (windows.get(checkout.due) is some(window) and window.has(after[at]))
    }
}

// The returns to expect on `day`.
pub spec fn returns_on(day: Day, by_van: Map<Day, Int>, dues: [Day]) -> Int {
  (by_van.get(day) else 0) + dues.count(due => due == day)
}

// Whether no displaced book could go to a day of its spread that would still be quieter.
spec fn is_even(
  calendar: Calendar,
  checkouts: [Checkout],
  by_van: Map<Day, Int>,
  reopenings: [Day],
  dues: [Day],
) -> Bool {
  every at, checkout in checkouts {
    if reopenings.get(at) is some(reopening) and reopening != checkout.due and at < dues.size {
      every day in calendar.open_days(reopening, calendar.spread_at(reopening)) {
        returns_on(day, by_van, dues) + 1 >= returns_on(dues[at], by_van, dues)
      }
    }
  }
}

// `dues` starts with each displaced book on its reopening day. They end up with the busiest day as
// quiet as it can be, which is why a wider spread never makes it busier.
pub fn level(
  calendar: Calendar,
  checkouts: [Checkout],
  by_van: Map<Day, Int>,
  edit dues: List<Day>,
) {
  proved require are_fair_dues(calendar, checkouts, dues)
  proved require moves.are_unspread(calendar, checkouts, dues)

  claim are_fair_dues(calendar, checkouts, dues)
  claim is_even(calendar, checkouts, by_van, old dues, dues)

  // No day ends up busier than the busiest one was.
  claim every limit: Int {
    if every day: Day { returns_on(day, by_van, old dues) <= limit } {
      every day: Day { returns_on(day, by_van, dues) <= limit }
    }
  }

  windows = find_windows(calendar, checkouts, dues)
  if windows.all((_, window) => window.size == 1) { return }
  even_out(checkouts, windows, by_van, edit dues)

  // Where spreads overlap, one closure's books may have taken days that another's needed more.
  peak = busiest(by_van, dues)
  packed = pack_below(checkouts, windows, by_van, dues, peak) else return
  if busiest(by_van, packed) < peak {
    dues = packed
    even_out(checkouts, windows, by_van, edit dues)
  }
}

fn find_windows(calendar: Calendar, checkouts: [Checkout], reopenings: [Day]) -> Windows {
  proved require are_fair_dues(calendar, checkouts, reopenings)
  proved require moves.are_unspread(calendar, checkouts, reopenings)

  claim are_fair_windows(calendar, result)
  claim every at, checkout in checkouts {
    if reopenings[at] != checkout.due {
      result.get(checkout.due)
        == calendar.open_days(reopenings[at], calendar.spread_at(reopenings[at]))
    }
  }

  var windows = Map<Day, List<Day>>()
  for at, checkout in checkouts {
    invariant every told, window in windows {
      calendar.next_open(told) is some(first)
        and window == calendar.open_days(first, calendar.spread_at(first))
    }

    reopening = reopenings[at]
    if reopening != checkout.due and not windows.has(checkout.due) {
      windows[checkout.due] = calendar.open_days(reopening, calendar.spread_at(reopening))
    }
  }

  windows
}

// The same as `is_even`, of the windows that were found.
spec fn is_even_in_windows(
  checkouts: [Checkout],
  windows: Windows,
  by_van: Map<Day, Int>,
  dues: [Day],
) -> Bool {
  every at, checkout in checkouts {
    if windows.get(checkout.due) is some(window) and at < dues.size {
      every day in window {
        returns_on(day, by_van, dues) + 1 >= returns_on(dues[at], by_van, dues)
      }
    }
  }
}

// Moves books until none can do better. Where spreads overlap, a day that was quiet when one book
// went to it may fill up afterwards. This ends, since each move lowers the sum of the totals'
// squares.
fn even_out(checkouts: [Checkout], windows: Windows, by_van: Map<Day, Int>, edit dues: List<Day>) {
  proved require dues.size == checkouts.size

  claim stay_in_windows(checkouts, windows, old dues, dues)
  claim is_even_in_windows(checkouts, windows, by_van, dues)
  claim every limit: Int {
    if every day: Day { returns_on(day, by_van, old dues) <= limit } {
      every day: Day { returns_on(day, by_van, dues) <= limit }
    }
  }

  loop {
    if not move_to_quietest(checkouts, windows, by_van, edit dues) { return }
  }
}

// Moves each displaced book to the quietest day of its window, if that evens things out. Returns
// whether any moved.
fn move_to_quietest(
  checkouts: [Checkout],
  windows: Windows,
  by_van: Map<Day, Int>,
  edit dues: List<Day>,
) -> Bool {
  proved require dues.size == checkouts.size

  claim stay_in_windows(checkouts, windows, old dues, dues)
  claim result or is_even_in_windows(checkouts, windows, by_van, dues)
  claim every limit: Int {
    if every day: Day { returns_on(day, by_van, old dues) <= limit } {
      every day: Day { returns_on(day, by_van, dues) <= limit }
    }
  }

  var totals = add_up(by_van, dues), has_moved = false
  for at, checkout in checkouts {
    invariant every day: Day { (totals.get(day) else 0) == returns_on(day, by_van, dues) }

    // A book only moves to a day that then has fewer than its old day had.
    invariant every limit: Int {
      if every day: Day { returns_on(day, by_van, old dues) <= limit } {
        every day: Day { (totals.get(day) else 0) <= limit }
      }
    }

    window = windows.get(checkout.due) else continue
    quietest = window.min_by(day => totals.get(day) else 0) else panic("reopening day is open")
    (here, there) = (totals.get(dues[at]) else 0, totals.get(quietest) else 0)
    if there + 1 < here {
      totals[dues[at]] = here - 1
      totals[quietest] = there + 1
      dues[at] = quietest
      has_moved = true
    }
  }

  has_moved
}

// Packs the displaced books under the lowest limit that they fit, if that's below `peak`.
fn pack_below(
  checkouts: [Checkout],
  windows: Windows,
  by_van: Map<Day, Int>,
  dues: [Day],
  peak: Int,
) -> List<Day>? {
  proved require dues.size == checkouts.size

  claim if result is some(packed) { stay_in_windows(checkouts, windows, dues, packed) }

  staying = checkouts.map(checkout => checkout.due).filter(due => not windows.has(due))
  fixed = add_up(by_van, staying)
  var best = try pack(checkouts, windows, fixed, dues, peak - 1)
  var too_low = 0, enough = peak - 1
  while too_low + 1 < enough {
    limit = too_low + (enough - too_low) / 2
    if pack(checkouts, windows, fixed, dues, limit) is some(packed) {
      best = packed
      enough = limit
    } else {
      too_low = limit
    }
  }

  best
}

// Gives each displaced book the first day of its window that has room, or returns none. Those whose
// windows end soonest go first, so they all fit if there's any way to.
fn pack(
  checkouts: [Checkout],
  windows: Windows,
  fixed: Map<Day, Int>,
  dues: [Day],
  limit: Int,
) -> List<Day>? {
  proved require dues.size == checkouts.size

  claim if result is some(packed) { stay_in_windows(checkouts, windows, dues, packed) }

  var order = List.filled_by(checkouts.size, at => at)
  order.sort_by_int(at => windows.get(checkouts[at].due)?.last() else 0)

  var totals = copy fixed, placed = copy dues
  for at in order {
    invariant stay_in_windows(checkouts, windows, dues, placed)

    window = windows.get(checkouts[at].due) else continue
    chosen = try window.first_where(day => (totals.get(day) else 0) < limit)
    totals.get_or_insert(chosen, 0) += 1
    placed[at] = chosen
  }

  placed
}

fn add_up(by_van: Map<Day, Int>, dues: [Day]) -> Map<Day, Int> {
  claim every day: Day { (result.get(day) else 0) == returns_on(day, by_van, dues) }

  var totals = copy by_van
  for at, due in dues {
    invariant every day: Day {
      (totals.get(day) else 0) == returns_on(day, by_van, dues[..at])
    }

    totals.get_or_insert(due, 0) += 1
  }

  totals
}

fn busiest(by_van: Map<Day, Int>, dues: [Day]) -> Int {
  claim result >= 0 and every day: Day { returns_on(day, by_van, dues) <= result }
  claim result == 0 or any day: Day { returns_on(day, by_van, dues) == result }

  var most = 0
  for _, total in add_up(by_van, dues) { most = max(most, total) }
  most
}
