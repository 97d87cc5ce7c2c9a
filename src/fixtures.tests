// Calendars and records, for tests that need no files. office.tests has the helpers for the rest.
import ./calendar { Calendar, Exception }
import ./days { Day }
import ./hours { Hours, Span }
import ./records { Checkout, VanRun }

// A day of January 2027, in which the 4th is a Monday. Larger numbers run on into February.
pub fn jan(day: Int) -> Day { 20_818 + day }

pub const nine_to_five: Hours = :open(Span { opens: 9 * 60, closes: 17 * 60 })
pub const mornings: Hours = :open(Span { opens: 9 * 60, closes: 12 * 60 })

pub fn closure(first: Int, last: Int) -> Exception {
  Exception { first: jan(first), last: jan(last), hours: :closed }
}

pub fn opening(first: Int, last: Int) -> Exception {
  Exception { first: jan(first), last: jan(last), hours: mornings }
}

// A branch that usually opens from Monday to Saturday.
pub fn six_days(exceptions: [Exception] = []) -> Calendar {
  var weekly = [nine_to_five; 7]
  weekly[6] = :closed
  Calendar { weekly, exceptions }
}

pub fn due_on(january_days: [Int]) -> List<Checkout> {
  List.filled_by(january_days.size, at => Checkout { id: "C{at + 1}", due: jan(january_days[at]) })
}

pub fn van(day: Int) -> VanRun { VanRun { id: "V{day}", day: jan(day), returns: 2 } }
