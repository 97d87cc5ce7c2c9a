// How many books a branch can expect back on each day, if each comes back when it's due.
import ./days { Day }
import ./moves { Dates }
import ./records { Records }

pub data Pile {
  due: Int = 0,    // books that were due that day anyway
  moved: Int = 0,  // books whose due date moves to that day
  by_van: Int = 0,
}

pub fn Pile.total(self) -> Int { @due + @moved + @by_van }

// A day with no returns is left out.
pub fn by_day(lists: Records, dates: Dates) -> Map<Day, Pile> {
  var piles = Map<Day, Pile>()
  for at, due in dates.dues {
    edit pile = piles.get_or_insert(due, Pile {})
    if due == lists.checkouts[at].due { pile.due += 1 } else { pile.moved += 1 }
  }

  for at, day in dates.deliveries {
    piles.get_or_insert(day, Pile {}).by_van += lists.vans[at].returns
  }

  piles
}
