// One branch of the county library: its calendar, its lists, and the dates that follow from them.
part corrections, removal

import ./calendar { Calendar, Exception }
import ./changes { Change }
import ./days { Day }
import ./moves { Dates }
import ./pile { Pile }
import ./plan { Action, Plan, Step }
import ./records { Records }

pub type Branch {
  pub readonly name: Text,
  pub readonly plan: Plan,
  pub readonly calendar: Calendar,
  pub readonly lists: Frozen<Records>,
  pub readonly dates: Dates,
  pub readonly changes: List<Change>,
  pub readonly piles: Map<Day, Pile>,
}
  // The dates depend on the plan as it is now, and not on what has been removed from it.
  claim @calendar == @plan.calendar()
  claim @dates == moves.preview(@calendar, @lists.value)
  claim @piles == pile.by_day(@lists.value, @dates)
  claim @changes == changes.list(@calendar, @lists.value, @dates)
  claim changes.is_exact(@changes, @calendar, @lists.value, @dates)
  claim moves.are_fair(@calendar, [], @lists.value, @dates)

pub fn Branch.new(name: Str, take plan: Plan, take lists: Frozen<Records>) -> Branch {
  claim if succeeds { result.plan == plan and identical(result.lists, lists) }

  calendar = plan.calendar()
  dates = moves.preview(calendar, lists.value)
  pending = changes.list(calendar, lists.value, dates)
  piles = pile.by_day(lists.value, dates)
  Branch { name, plan, calendar, lists, dates, changes: pending, piles }
}

pub fn Branch.pile_on(self, day: Day) -> Pile { @piles.get(day) else Pile {} }

// Whether this is `start` with nothing changed but its steps, and what follows from them.
pub spec fn Branch.has_steps(self, start: Branch, steps: [Step]) -> Bool {
  @plan.steps == steps and @plan.weekly == start.plan.weekly and identical(@lists, start.lists)
}

pub fn Branch.after(self, action: Action) -> Branch {
  claim if succeeds { result.has_steps(self, plan.after_one(@plan.steps, action)) }

  revised = @plan.after(action)
  if revised == @plan { self } else { Branch.new(@name, revised, @lists) }
}

// Once they're exported, the previewed dates are the ones that people have been told.
pub fn Branch.after_export(self) -> Branch {
  claim result.plan == @plan and result.lists.only_postpones(@lists.value)
  claim if @lists.has_unique_ids() { moves.are_told(result.lists.value, @dates) }
  claim changes.listings_follow(@changes, @lists.value, result.lists.value)
  claim if @lists.has_unique_ids() { result.lists.has_no_disputes() }
  claim every day: Day {
    changes.told_hours(@calendar, result.lists.announced, day) == @calendar.hours_on(day)
  }

  var lists = copy @lists.value
  changes.apply(@changes, edit lists)
  proof changes.dates_read_back(@calendar, [], @lists.value, @dates, @changes, lists)
  proof changes.disputes_are_settled(@calendar, [], @lists.value, @dates, @changes, lists)
  proof changes.hours_read_back(@calendar, @lists.announced, @changes, lists.announced)
  Branch.new(@name, copy @plan, Frozen.of(lists)) catch _ {
    panic("every date is on an open day already")
  }
}

// Whatever the hours become after an export, no date is earlier than the one that was exported.
pub proof fn exported_dates_hold(branch: Branch, later: Branch) {
  require branch.lists.has_unique_ids()

  claim if branch.after_export() returns exported and identical(later.lists, exported.lists) {
    are_no_earlier(later.dates.dues, branch.dates.dues)
      and are_no_earlier(later.dates.deliveries, branch.dates.deliveries)
      and are_no_earlier(later.dates.deadlines, branch.dates.deadlines)
  }
}

spec fn are_no_earlier(now: [Day], was: [Day]) -> Bool {
  now.size == was.size and every at, day in was { now[at] >= day }
}

// The screen copies its state for every key, so the copies share each branch.
pub type Branches = List<Frozen<Branch>> where it.size > 0

pub data County { branches: Branches, last_export: Int }
