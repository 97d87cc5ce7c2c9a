// Works out where a branch's dates fall under its calendar.
//
// This always starts from the dates that people have been told, and never from an earlier preview.
// That's why removing a closure restores what it displaced.
import ./calendar { Calendar }
import ./days { Day }
import ./records { Checkout, Pickup, Records, VanRun }
import ./spread

// A date would have to move past the end of the year 9999.
pub data OutOfDates { id: Text }

pub fn OutOfDates.message(self) -> Text { "{@id} would need an open day after 9999-12-31" }

// Each list is in the order of its records.
pub data Dates { dues: List<Day>, deliveries: List<Day>, deadlines: List<Day> }

// Whether people have been told just these dates.
pub spec fn are_told(lists: Records, dates: Dates) -> Bool {
  (every at, checkout in lists.checkouts { dates.dues.get(at) == checkout.due })
    and (every at, run in lists.vans { dates.deliveries.get(at) == run.day })
    and every at, pickup in lists.pickups { dates.deadlines.get(at) == pickup.deadline }
}

// A date is never earlier or on a closed day, and only moves if it has to.
pub spec fn is_fair_move(calendar: Calendar, told: Day, now: Day) -> Bool {
  now >= told and calendar.is_open(now) and if calendar.is_open(told) { now == told }
}

pub spec fn are_fair_dues(calendar: Calendar, checkouts: [Checkout], dues: [Day]) -> Bool {
  dues.size == checkouts.size
    and every at in 0..dues.size { is_fair_move(calendar, checkouts[at].due, dues[at]) }
}

pub spec fn are_fair_deliveries(calendar: Calendar, vans: [VanRun], deliveries: [Day]) -> Bool {
  deliveries.size == vans.size
    and every at in 0..vans.size { is_fair_move(calendar, vans[at].day, deliveries[at]) }
}

// Whether `deadline` would keep the promise about a book that reaches the shelf on `shelved`, or
// on the day that an export sent it here, if that's later.
pub spec fn keeps_promise(calendar: Calendar, pickup: Pickup, shelved: Day, deadline: Day) -> Bool {
  deadline >= pickup.deadline
    and calendar.is_open(deadline)
    and calendar.open_count(max(shelved, pickup.received else shelved), deadline) >= pickup.promised
}

pub spec fn are_fair_deadlines(
  calendar: Calendar,
  pickups: [Pickup],
  deliveries: [Day],
  deadlines: [Day],
) -> Bool {
  deadlines.size == pickups.size and every at, pickup in pickups {
    match pickup.arrival {
      :on_shelf(day) => keeps_promise(calendar, pickup, day, deadlines[at])
      :by_van(run) =>
        run < deliveries.size and keeps_promise(calendar, pickup, deliveries[run], deadlines[at])
    }
  }
}

pub spec fn are_fair(calendar: Calendar, lists: Records, dates: Dates) -> Bool {
  are_fair_dues(calendar, lists.checkouts, dates.dues)
    and are_fair_deliveries(calendar, lists.vans, dates.deliveries)
    and are_fair_deadlines(calendar, lists.pickups, dates.deliveries, dates.deadlines)
}

// The books that the vans bring back on `day`.
pub spec fn van_load(day: Day, vans: [VanRun], deliveries: [Day]) -> Int {
  last = deliveries.last() else return 0
  at = deliveries.size - 1
  van_load(day, vans, deliveries[..at])
    + if last == day and at < vans.size { Int(vans[at].returns) } else { 0 }
}

pub spec fn all_returns(day: Day, vans: [VanRun], deliveries: [Day], dues: [Day]) -> Int {
  van_load(day, vans, deliveries) + dues.count(due => due == day)
}

// Whether each book is due on the first day that it could be.
pub spec fn are_unspread(calendar: Calendar, checkouts: [Checkout], dues: [Day]) -> Bool {
  dues.size == checkouts.size
    and every at, checkout in checkouts { calendar.next_open(checkout.due) == dues[at] }
}

pub fn preview(calendar: Calendar, lists: Records) -> Dates {
  claim if succeeds { are_fair(calendar, lists, result) }

  // No day is busier than the busiest would be with no spreading.
  claim if succeeds {
    every unspread: List<Day>, limit: Int {
      if are_unspread(calendar, lists.checkouts, unspread) and every day: Day {
        all_returns(day, lists.vans, result.deliveries, unspread) <= limit
      } {
        every day: Day {
          all_returns(day, lists.vans, result.deliveries, result.dues) <= limit
        }
      }
    }
  }

  // No displaced book could go to a day of its spread that would still be quieter.
  claim if succeeds {
    every at, checkout in lists.checkouts {
      if calendar.next_open(checkout.due) is some(reopening) and reopening != checkout.due {
        every day in calendar.open_days(reopening, calendar.spread_at(reopening)) {
          all_returns(day, lists.vans, result.deliveries, result.dues) + 1
            >= all_returns(result.dues[at], lists.vans, result.deliveries, result.dues)
        }
      }
    }
  }

  deliveries = lists.vans.map(run => delivery(calendar, lists.vans, run))
  deadlines = lists.pickups.map(pickup => {
    shelved = match pickup.arrival {
      :on_shelf(day) => day
      :by_van(run) => deliveries[run]
    }

    deadline(calendar, pickup, shelved)
  })

  var by_van = Map<Day, Int>()
  for at, day in deliveries {
    invariant every other: Day {
      (by_van.get(other) else 0) == van_load(other, lists.vans, deliveries[..at])
    }

    by_van.get_or_insert(day, 0) += lists.vans[at].returns
  }

  var dues = first_open_dues(calendar, lists.checkouts)
  prove every unspread: List<Day> {
    if are_unspread(calendar, lists.checkouts, unspread) { unspread == dues }
  }

  prove every day: Day {
    spread.returns_on(day, by_van, dues) == all_returns(day, lists.vans, deliveries, dues)
  }

  spread.level(calendar, lists.checkouts, by_van, edit dues)
  prove every day: Day {
    spread.returns_on(day, by_van, dues) == all_returns(day, lists.vans, deliveries, dues)
  }

  Dates { dues, deliveries, deadlines }
}

fn first_open_dues(calendar: Calendar, checkouts: [Checkout]) -> List<Day> {
  claim if succeeds { are_fair_dues(calendar, checkouts, result) }
  claim if succeeds { are_unspread(calendar, checkouts, result) }
  claim if fails {
    any checkout in checkouts { calendar.next_open(checkout.due) is none }
  }

  var dues = List<Day>()
  for checkout in checkouts {
    dues.push(calendar.next_open(checkout.due) else fail OutOfDates { id: checkout.id })
  }

  dues
}

// A load that finds the branch closed waits for the next listed run that finds it open. If there's
// none, it takes an extra run on the first open day.
fn delivery(calendar: Calendar, vans: [VanRun], run: VanRun) -> Day {
  claim if succeeds { is_fair_move(calendar, run.day, result) }

  reopening = calendar.next_open(run.day) else fail OutOfDates { id: run.id }
  if reopening == run.day { return run.day }
  next = vans.filter(other => other.day >= reopening and calendar.is_open(other.day))
  next.map(other => other.day).min() else reopening
}

// Returns the first day that keeps the promise, so that nobody else waits for the book needlessly.
fn deadline(calendar: Calendar, pickup: Pickup, shelved: Day) -> Day {
  claim if succeeds { keeps_promise(calendar, pickup, shelved, result) }
  claim if succeeds {
    every day in pickup.deadline..result { not keeps_promise(calendar, pickup, shelved, day) }
  }

  ready = max(shelved, pickup.received else shelved)
  enough = calendar.nth_open(ready, pickup.promised) else fail OutOfDates { id: pickup.id }
  last = calendar.next_open(max(enough, pickup.deadline)) else fail OutOfDates { id: pickup.id }
  proof calendar.count_grows(ready, enough, last)
  last
}
