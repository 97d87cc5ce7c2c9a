// Works out where a branch's dates fall under its calendar.
//
// This always starts from the dates that people have been told, and never from an earlier preview.
// That's why removing a closure restores what it displaced.
import ./calendar { Calendar }
import ./days { Day }
import ./hosting { Neighbor, Place }
import ./records { Checkout, Pickup, Records, VanRun }
import ./spread

// A date would have to move past the end of the year 9999.
pub data OutOfDates { id: Text }

pub fn OutOfDates.message(self) -> Text { "{@id} would need an open day after 9999-12-31" }

// Each list is in the order of its records. A pickup's deadline is at the branch where it ends up.
pub data Dates { dues: List<Day>, deliveries: List<Day>, deadlines: List<Day>, places: List<Place> }

// Whether people have been told just these dates.
pub spec fn are_told(lists: Records, dates: Dates) -> Bool {
  are_returns_told(lists, dates)
    and every at, pickup in lists.pickups { dates.deadlines.get(at) == pickup.deadline }
}

// The same, of just the checkouts and the van runs.
pub spec fn are_returns_told(lists: Records, dates: Dates) -> Bool {
  (every at, checkout in lists.checkouts { dates.dues.get(at) == checkout.due })
    and every at, run in lists.vans { dates.deliveries.get(at) == run.day }
}

// A date is never earlier or on a closed day, and only moves if it has to.
pub spec fn is_fair_move(calendar: Calendar, told: Day, now: Day) -> Bool {
  now >= told and calendar.is_open(now) and if calendar.is_open(told) { now == told }
}

pub spec fn are_fair_dues(calendar: Calendar, checkouts: [Checkout], dues: [Day]) -> Bool {
  dues.size == checkouts.size
    and every at in 0..dues.size { is_fair_move(calendar, checkouts[at].due, dues[at]) }
}

pub spec fn are_fair_deliveries(calendar: Calendar, vans: [VanRun], deliveries: [Day]) -> Bool {
  deliveries.size == vans.size
    and every at in 0..vans.size { is_fair_move(calendar, vans[at].day, deliveries[at]) }
}

// Whether `deadline` would keep the promise about a book that reaches the shelf on `shelved`, or
// on the day that an export sent it here, if that's later.
pub spec fn keeps_promise(calendar: Calendar, pickup: Pickup, shelved: Day, deadline: Day) -> Bool {
  deadline >= pickup.deadline
    and calendar.is_open(deadline)
    and calendar.open_count(max(shelved, pickup.received else shelved), deadline) >= pickup.promised
}

pub spec fn is_first_to_keep_promise(
  calendar: Calendar,
  pickup: Pickup,
  shelved: Day,
  deadline: Day,
) -> Bool {
  keeps_promise(calendar, pickup, shelved, deadline)
    and every day in pickup.deadline..deadline { not keeps_promise(calendar, pickup, shelved, day) }
}

// Whether the book goes where it should, and its promise is kept by the hours of that branch.
pub spec fn is_fair_pickup(
  calendar: Calendar,
  hosts: [Neighbor],
  vans: [VanRun],
  deliveries: [Day],
  pickup: Pickup,
  place: Place,
  deadline: Day,
) -> Bool {
  (start, shelved) = match pickup.arrival {
    :on_shelf(day) => (day, day)
    :by_van(run) if run < vans.size and run < deliveries.size => (vans[run].day, deliveries[run])
    :by_van(_) => return false
  }

  :sent(transfer) = place
    else return is_first_to_keep_promise(calendar, pickup, shelved, deadline)
      and hosting.is_right_place(calendar, hosts, pickup, start, deadline, place)

  (any host in hosts {
    host.name == transfer.to
      and is_first_to_keep_promise(host.calendar, pickup, transfer.now, deadline)
  })
    and any at_home: Day {
      is_first_to_keep_promise(calendar, pickup, shelved, at_home)
        and hosting.is_right_place(calendar, hosts, pickup, start, at_home, place)
    }
}

pub spec fn are_fair(calendar: Calendar, hosts: [Neighbor], lists: Records, dates: Dates) -> Bool {
  are_fair_dues(calendar, lists.checkouts, dates.dues)
    and are_fair_deliveries(calendar, lists.vans, dates.deliveries)
    and dates.places.size == lists.pickups.size
    and dates.deadlines.size == lists.pickups.size
    and every at, pickup in lists.pickups {
      is_fair_pickup(
        calendar,
        hosts,
        lists.vans,
        dates.deliveries,
        pickup,
        dates.places[at],
        dates.deadlines[at],
      )
    }
}

// The books that the vans bring back on `day`.
pub spec fn van_load(day: Day, vans: [VanRun], deliveries: [Day]) -> Int {
  last = deliveries.last() else return 0
  at = deliveries.size - 1
  van_load(day, vans, deliveries[..at])
    + if last == day and at < vans.size { Int(vans[at].returns) } else { 0 }
}

pub spec fn all_returns(day: Day, vans: [VanRun], deliveries: [Day], dues: [Day]) -> Int {
  van_load(day, vans, deliveries) + dues.count(due => due == day)
}

// Whether each book is due on the first day that it could be.
pub spec fn are_unspread(calendar: Calendar, checkouts: [Checkout], dues: [Day]) -> Bool {
  dues.size == checkouts.size
    and every at, checkout in checkouts { calendar.next_open(checkout.due) == dues[at] }
}

// Whether no pickup has made a difference to any other record's dates.
pub spec fn are_independent(
  calendar: Calendar,
  hosts: [Neighbor],
  lists: Records,
  dates: Dates,
) -> Bool {
  opaque
  (due_dates(calendar, lists.checkouts, lists.vans, dates.deliveries) returns dues
      and dates.dues == dues)
    and (every at, run in lists.vans {
      delivery(calendar, lists.vans, run) returns day and dates.deliveries.get(at) == day
    })
    and every at, pickup in lists.pickups {
      place_and_deadline(calendar, hosts, lists.vans, dates.deliveries, pickup) returns end
        and dates.places.get(at) == end.0
        and dates.deadlines.get(at) == end.1
    }
}

pub fn preview(calendar: Calendar, lists: Records, hosts: [Neighbor] = []) -> Dates {
  claim if succeeds { are_fair(calendar, hosts, lists, result) }
  claim if succeeds { are_independent(calendar, hosts, lists, result) }

  // No day is busier than the busiest would be with no spreading.
  claim if succeeds {
    every unspread: List<Day>, limit: Int {
      if are_unspread(calendar, lists.checkouts, unspread) and every day: Day {
        all_returns(day, lists.vans, result.deliveries, unspread) <= limit
      } {
        every day: Day {
          all_returns(day, lists.vans, result.deliveries, result.dues) <= limit
        }
      }
    }
  }

  // No displaced book could go to a day of its spread that would still be quieter.
  claim if succeeds {
    every at, checkout in lists.checkouts {
      if calendar.next_open(checkout.due) is some(reopening) and reopening != checkout.due {
        every day in calendar.open_days(reopening, calendar.spread_at(reopening)) {
          all_returns(day, lists.vans, result.deliveries, result.dues) + 1
            >= all_returns(result.dues[at], lists.vans, result.deliveries, result.dues)
        }
      }
    }
  }

  deliveries = lists.vans.map(run => delivery(calendar, lists.vans, run))
  ends =
    lists.pickups.map(pickup => place_and_deadline(calendar, hosts, lists.vans, deliveries, pickup))

  dues = due_dates(calendar, lists.checkouts, lists.vans, deliveries)
  Dates { dues, deliveries, deadlines: ends.map(end => end.1), places: ends.map(end => end.0) }
}

fn due_dates(
  calendar: Calendar,
  checkouts: [Checkout],
  vans: [VanRun],
  deliveries: [Day],
) -> List<Day> {
  claim if succeeds { are_fair_dues(calendar, checkouts, result) }

  var by_van = Map<Day, Int>()
  for at, day in deliveries {
    invariant every other: Day {
      (by_van.get(other) else 0) == van_load(other, vans, deliveries[..at])
    }

    by_van.get_or_insert(day, 0) += vans[at].returns
  }

  var dues = first_open_dues(calendar, checkouts)
  prove every unspread: List<Day> {
    if are_unspread(calendar, checkouts, unspread) { unspread == dues }
  }

  spread.level(calendar, checkouts, by_van, edit dues)
  prove every day: Day {
    spread.returns_on(day, by_van, dues) == all_returns(day, vans, deliveries, dues)
  }

  dues
}

fn first_open_dues(calendar: Calendar, checkouts: [Checkout]) -> List<Day> {
  claim if succeeds { are_fair_dues(calendar, checkouts, result) }
  claim if succeeds { are_unspread(calendar, checkouts, result) }
  claim if fails {
    any checkout in checkouts { calendar.next_open(checkout.due) is none }
  }

  var dues = List<Day>()
  for checkout in checkouts {
    dues.push(calendar.next_open(checkout.due) else fail OutOfDates { id: checkout.id })
  }

  dues
}

// A load that finds the branch closed waits for the next listed run that finds it open. If there's
// none, it takes an extra run on the first open day.
fn delivery(calendar: Calendar, vans: [VanRun], run: VanRun) -> Day {
  claim if succeeds { is_fair_move(calendar, run.day, result) }

  reopening = calendar.next_open(run.day) else fail OutOfDates { id: run.id }
  if reopening == run.day { return run.day }
  next = vans.filter(other => other.day >= reopening and calendar.is_open(other.day))
  next.map(other => other.day).min() else reopening
}

// Returns where a reserved book ends up, and its deadline there.
pub fn place_and_deadline(
  calendar: Calendar,
  hosts: [Neighbor],
  vans: [VanRun],
  deliveries: [Day],
  pickup: Pickup,
) -> (Place, Day) {
  claim if succeeds {
    is_fair_pickup(calendar, hosts, vans, deliveries, pickup, result.0, result.1)
  }

  (start, shelved) = match pickup.arrival {
    :on_shelf(day) => (day, day)
    :by_van(run) => (vans[run].day, deliveries[run])
  }

  at_home = deadline(calendar, pickup, shelved)
  place = hosting.place(calendar, hosts, pickup, start, at_home)
  :sent(transfer) = place else return (place, at_home)
  host = hosts.first_where(other => other.name == transfer.to) else panic("it's sent to a host")
  (place, deadline(host.calendar, pickup, transfer.now))
}

// Returns the first day that keeps the promise, so that nobody else waits for the book needlessly.
fn deadline(calendar: Calendar, pickup: Pickup, shelved: Day) -> Day {
  claim if succeeds { is_first_to_keep_promise(calendar, pickup, shelved, result) }

  ready = max(shelved, pickup.received else shelved)
  enough = calendar.nth_open(ready, pickup.promised) else fail OutOfDates { id: pickup.id }
  last = calendar.next_open(max(enough, pickup.deadline)) else fail OutOfDates { id: pickup.id }
  proof calendar.count_grows(ready, enough, last)
  last
}
