// Works out where a branch's dates fall under its calendar.
//
// This always starts from the dates that people have been told, and never from an earlier preview.
// That's why removing a closure restores what it displaced.
import ./calendar { Calendar }
import ./days { Day }
import ./records { Checkout, Records }

// A date would have to move past the end of the year 9999.
pub data OutOfDates { id: Text }

pub fn OutOfDates.message(self) -> Text { "{@id} would need an open day after 9999-12-31" }

// Each list is in the order of its records.
pub data Dates { dues: List<Day> }

// A due date is never earlier or on a closed day, and only moves if it has to.
pub spec fn is_fair_due(calendar: Calendar, told: Day, due: Day) -> Bool {
  due >= told and calendar.is_open(due) and if calendar.is_open(told) { due == told }
}

pub spec fn are_fair_dues(calendar: Calendar, checkouts: [Checkout], dues: [Day]) -> Bool {
  dues.size == checkouts.size
    and every at in 0..dues.size { is_fair_due(calendar, checkouts[at].due, dues[at]) }
}

pub fn preview(calendar: Calendar, lists: Records) -> Dates {
  claim if succeeds { are_fair_dues(calendar, lists.checkouts, result.dues) }

  Dates { dues: first_open_dues(calendar, lists.checkouts) }
}

fn first_open_dues(calendar: Calendar, checkouts: [Checkout]) -> List<Day> {
  claim if succeeds { are_fair_dues(calendar, checkouts, result) }
  claim if fails {
    any checkout in checkouts { calendar.next_open(checkout.due) is none }
  }

  var dues = List<Day>()
  for at, checkout in checkouts {
    invariant are_fair_dues(calendar, checkouts[..at], dues)

    dues.push(calendar.next_open(checkout.due) else fail OutOfDates { id: checkout.id })
  }

  dues
}
