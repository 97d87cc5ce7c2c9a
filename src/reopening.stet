// Reopening a branch early. Its closure's past days stay closed, or they'd count as open days for
// the reserved books that waited through them.
import ./branch { Branch, Branches }
import ./calendar { Calendar, Direction, Exception, OpenDays }
import ./days { Day }
import ./plan { Plan, Step }

// What x does at one branch.
pub type Removal =
  | nothing
  | whole(Plan)
  | ends_early(Plan)
  | already_over  // It would end early, but none of it is left to cut.

// Returns the branch's new plan, or none if that stays as it is.
pub fn Removal.plan(self) -> Plan? {
  match self {
    :whole(revised) | :ends_early(revised) => revised
    :nothing | :already_over => none
  }
}

// Decides what becomes of the top exception on these days, with the cursor on the day `cursor`.
pub fn removal(branch: Branch, first: Day, last: Day, cursor: Day, today: Day) -> Removal {
  claim if cursor >= today and result.plan() is some(now) {
    not opens_past_day(branch, now.calendar(), today)
  }

  if branch.calendar.top_exception(first, last) is none { return :nothing }
  if cursor >= today and plan_for(branch, first, last, today) is some(ended) {
    return if ended == branch.plan { :already_over } else { :ends_early(ended) }
  }

  :whole(branch.plan.after(:alter(first, last, :remove)))
}

// Says which closures weren't removed whole, if any. There's one of the `removals` for each branch.
pub fn notice(branches: Branches, removals: [Removal], today: Day) -> Text? {
  var sentences = List<Text>()
  if name_or_count(branches, removals, one => one is :ends_early(_)) is some(who) {
    sentences.push("The closure at {who} now ends yesterday, {days.short(today - 1)}.")
  }

  if name_or_count(branches, removals, one => one is :already_over) is some(who) {
    sentences.push("The closure at {who} had already ended by yesterday.")
  }

  if sentences.is_empty() { none } else { "{sentences.join(" ")} Past days stay closed." }
}

fn name_or_count(branches: Branches, removals: [Removal], is_meant: fn(Removal) -> Bool) -> Text? {
  first = try removals.find_where(is_meant)
  count = removals.count(is_meant)
  if count == 1 { branches[first].name } else { "{count} branches" }
}

// Whether `now` opens a day before `today` that's closed, and that people were last told was.
pub spec fn opens_past_day(was: Branch, now: Calendar, today: Day) -> Bool {
  any day, told in was.lists.announced {
    day < today and told is :closed and not was.calendar.is_open(day) and now.is_open(day)
  }
}

// Returns the plan in which the top exception on these days ends by yesterday, or none if it can be
// removed without opening a past day.
fn plan_for(branch: Branch, first: Day, last: Day, today: Day) -> Plan? {
  claim (result is not none)
    == opens_past_day(branch, branch.plan.after(:alter(first, last, :remove)).calendar(), today)
  claim if result is some(now) {
    every day in days.earliest..today {
      now.calendar().hours_on(day) == branch.calendar.hours_on(day)
    }
  }

  without = branch.plan.after(:alter(first, last, :remove)).calendar()
  opened = branch.lists.announced.filter((day, told) => {
    day < today and told is :closed and not branch.calendar.is_open(day) and without.is_open(day)
  })

  last_to_open = try opened.keys().max()
  ended = cut_short(branch.plan, last_to_open, today - 1)
  prove every day in days.earliest..today {
    ended.calendar().hours_on(day) == branch.calendar.hours_on(day)
  } by {
    same_top_hours(ended.steps, branch.plan.steps, day)
    ended.top_hours_decide(day)
    branch.plan.top_hours_decide(day)
  }

  ended
}

// Makes a closure end by `end`, and keeps its spread. `closed_day` picks it out: it's a day, no
// later than `end`, on which that closure is the top exception.
fn cut_short(was: Plan, closed_day: Day, end: Day) -> Plan {
  claim result.weekly == was.weekly
  claim every day in days.earliest..=end { agree_on(result.steps, was.steps, day) }

  some(:layer(closure)) = was.steps.last_where(step => step.touches(closed_day, closed_day))
    else panic("removing it opens that day")
  shorter = Exception { ..closure, last: min(closure.last, end) }
  kept =
    spread_to_keep(was, closed_day, shorter.last) else return with_closure(was, closed_day, shorter)

  // A + that was pressed on a day that now opens no longer reaches the closure, which then starts
  // with the whole spread instead. The press stays in the plan, where a draft may depend on it.
  is_too_narrow = kept.excess_in(with_closure(was, closed_day, shorter)) < 0
  spread = if is_too_narrow { kept.width } else { closure.spread }
  var ended = with_closure(was, closed_day, Exception { ..shorter, spread })
  cancel_excess(edit ended.steps, closed_day, kept.excess_in(ended))
  ended
}

fn with_closure(plan: Plan, closed_day: Day, closure: Exception) -> Plan {
  plan.after(:alter(closed_day, closed_day, :replace(closure)))
}

// The new reopening day, and how many open days its returns should be spread over.
type Spread { reopening: Day, width: OpenDays }

// Cuts the closure in the calendar, where every press has already counted, and not in the plan,
// where they'd be counted again. Returns none if the branch never reopens.
fn spread_to_keep(was: Plan, closed_day: Day, last: Day) -> Spread? {
  var wanted = was.calendar()
  top = wanted.top_exception(closed_day, closed_day)
    else panic("the calendar has the plan's closures")
  wanted.exceptions[top].last = last
  reopening = try wanted.next_open(closed_day)
  Spread { reopening, width: wanted.spread_at(reopening) }
}

// How many open days too wide `plan` makes this spread. It's negative if that's too narrow.
fn Spread.excess_in(self, plan: Plan) -> Int { plan.calendar().spread_at(@reopening) - @width }

// The presses that still reach the closure count on top of the spread that it starts with. They
// can't be dropped, since they may pass to another closure, so each gets an opposite one after it.
fn cancel_excess(edit steps: List<Step>, closed_day: Day, excess: Int) {
  direction: Direction = if excess > 0 { :narrow } else { :widen }
  steps.grow_by(excess.abs(), :spread(closed_day, direction))
}

// Whether each of the steps `now` gives `day` the hours that it did, and any new ones give it none.
spec fn agree_on(now: [Step], before: [Step], day: Day) -> Bool {
  now.size >= before.size and every at, step in now {
    step.hours_on(day) == if at < before.size { before[at].hours_on(day) } else { none }
  }
}

proof fn same_top_hours(now: [Step], before: [Step], day: Day) {
  require agree_on(now, before, day)

  claim plan.top_hours(now, day) == plan.top_hours(before, day)

  if not now.is_empty() {
    same_top_hours(now[..now.size - 1], before[..min(before.size, now.size - 1)], day)
  }
}
