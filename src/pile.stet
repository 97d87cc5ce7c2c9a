// How many books a branch can expect back on each day, if each comes back when it's due.
import ./days { Day }
import ./moves { Dates }
import ./records { Records }

pub data Pile {
  due: Int = 0,    // books that were due that day anyway
  moved: Int = 0,  // books whose due date moves to that day
  by_van: Int = 0,
}

pub fn Pile.total(self) -> Int { @due + @moved + @by_van }

pub spec fn total_on(piles: Map<Day, Pile>, day: Day) -> Int {
  if piles.get(day) is some(pile) { pile.due + pile.moved + pile.by_van } else { 0 }
}

// A day with no returns is left out.
pub fn by_day(lists: Records, dates: Dates) -> Map<Day, Pile> {
  claim every day: Day {
    total_on(result, day) == moves.all_returns(day, lists.vans, dates.deliveries, dates.dues)
  }

  var piles = Map<Day, Pile>()
  for at, due in dates.dues {
    invariant every day: Day {
      total_on(piles, day) == dates.dues[..at].count(other => other == day)
    }

    edit pile = piles.get_or_insert(due, Pile {})
    if due == lists.checkouts[at].due { pile.due += 1 } else { pile.moved += 1 }
  }

  for at, day in dates.deliveries {
    invariant every other: Day {
      total_on(piles, other)
        == moves.all_returns(other, lists.vans, dates.deliveries[..at], dates.dues)
    }

    piles.get_or_insert(day, Pile {}).by_van += lists.vans[at].returns
  }

  piles
}
