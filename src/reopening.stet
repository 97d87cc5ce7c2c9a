// Reopening a branch early. Its closure's past days stay closed, or they'd count as open days for
// the reserved books that waited through them.
import ./branch { Branch }
import ./calendar { Calendar, Direction, Exception }
import ./days { Day }
import ./plan { Plan, Step }

// Whether `now` opens a day before `today` that's closed, and that people were last told was.
pub spec fn opens_past_day(was: Branch, now: Calendar, today: Day) -> Bool {
  any day, told in was.lists.announced {
    day < today and told is :closed and not was.calendar.is_open(day) and now.is_open(day)
  }
}

// Returns the plan in which the top exception on these days ends by yesterday, or none if it can be
// removed without opening a past day.
pub fn plan_for(branch: Branch, first: Day, last: Day, today: Day) -> Plan? {
  claim (result is not none)
    == opens_past_day(branch, branch.plan.after(:alter(first, last, :remove)).calendar(), today)
  claim if result is some(now) {
    every day in days.earliest..today {
      now.calendar().hours_on(day) == branch.calendar.hours_on(day)
    }
  }

  without = branch.plan.after(:alter(first, last, :remove)).calendar()
  opened = branch.lists.announced.filter((day, told) => {
    day < today and told is :closed and not branch.calendar.is_open(day) and without.is_open(day)
  })

  own_day = try opened.keys().max()
  ended = cut_short(branch.plan, own_day, today - 1)
  prove every day in days.earliest..today {
    ended.calendar().hours_on(day) == branch.calendar.hours_on(day)
  } by {
    same_top_hours(ended.steps, branch.plan.steps, day)
    ended.top_hours_decide(day)
    branch.plan.top_hours_decide(day)
  }

  ended
}

// Makes the closure that's on top on `own_day` end by `end`, and keeps its spread.
//
// A + or - that was pressed on a day that now opens no longer reaches the closure. It has to stay
// in the plan, where a draft may depend on it, so the difference is made up here.
fn cut_short(was: Plan, own_day: Day, end: Day) -> Plan {
  claim result.weekly == was.weekly
  claim every day in days.earliest..=end { agree_on(result.steps, was.steps, day) }

  some(:layer(closure)) = was.steps.last_where(step => step.touches(own_day, own_day))
    else panic("removing it opens that day")
  shorter = Exception { ..closure, last: min(closure.last, end) }
  var ended = was.after(:alter(own_day, own_day, :replace(shorter)))

  var wanted = was.calendar()
  top = wanted.top_exception(own_day, own_day) else panic("the calendar has the plan's closures")
  wanted.exceptions[top].last = shorter.last
  reopening = wanted.next_open(own_day) else return ended
  spread = wanted.spread_at(reopening)
  if ended.calendar().spread_at(reopening) < spread {
    ended = was.after(:alter(own_day, own_day, :replace(Exception { ..shorter, spread })))
  }

  // The presses that still reach it may have taken it either way from there.
  excess = ended.calendar().spread_at(reopening) - spread
  direction: Direction = if excess > 0 { :narrow } else { :widen }
  ended.steps.grow_by(excess.abs(), :spread(own_day, direction))
  ended
}

// Whether each of the steps `now` gives `day` the hours that it did, and any new ones give it none.
spec fn agree_on(now: [Step], before: [Step], day: Day) -> Bool {
  now.size >= before.size and every at, step in now {
    step.hours_on(day) == if at < before.size { before[at].hours_on(day) } else { none }
  }
}

proof fn same_top_hours(now: [Step], before: [Step], day: Day) {
  require agree_on(now, before, day)

  claim plan.top_hours(now, day) == plan.top_hours(before, day)

  if not now.is_empty() {
    same_top_hours(now[..now.size - 1], before[..min(before.size, now.size - 1)], day)
  }
}
