// One branch of the county library: its calendar, its lists, and the dates that follow from them.
part dispute_proofs

import ./calendar { Calendar }
import ./changes { Change }
import ./days { Day }
import ./hosting { Neighbor }
import ./moves { Dates }
import ./pile { Pile }
import ./plan { Plan, Step }
import ./records { Records }
import ./van_moves

pub type Branch {
  pub readonly name: Text,
  pub readonly plan: Plan,
  pub readonly calendar: Calendar,
  pub readonly hosts: List<Neighbor>,  // the branches that its closures name
  pub readonly lists: Frozen<Records>,
  pub readonly dates: Dates,
  pub readonly changes: List<Change>,
  pub readonly piles: Map<Day, Pile>,
}
  // The dates depend on the plan as it is now, and not on what has been removed from it.
  claim @calendar == @plan.calendar()
  claim @dates == moves.preview(@calendar, @lists.value, @hosts)
  claim @piles == pile.by_day(@lists.value, @dates)
  claim @changes == changes.list(@calendar, @lists.value, @dates)
  claim changes.is_exact(@changes, @calendar, @lists.value, @dates)
  claim moves.are_fair(@calendar, @hosts, @lists.value, @dates)
  claim moves.are_independent(@calendar, @hosts, @lists.value, @dates)

pub fn Branch.new(
  name: Str,
  take plan: Plan,
  take hosts: List<Neighbor>,
  take lists: Frozen<Records>,
) -> Branch {
  claim if succeeds {
    result.name == name
      and result.plan == plan
      and result.hosts == hosts
      and identical(result.lists, lists)
  }

  calendar = plan.calendar()
  dates = moves.preview(calendar, lists.value, hosts)
  pending = changes.list(calendar, lists.value, dates)
  piles = pile.by_day(lists.value, dates)
  Branch { name, plan, calendar, hosts, lists, dates, changes: pending, piles }
}

pub fn Branch.pile_on(self, day: Day) -> Pile { @piles.get(day) else Pile {} }

pub fn Branch.sent_count(self) -> Size { @dates.places.count(place => place is :sent(_)) }

// Whether this is `start` with nothing changed but its steps, and what follows from them.
pub spec fn Branch.has_steps(self, start: Branch, steps: [Step]) -> Bool {
  @name == start.name
    and @plan.steps == steps
    and @plan.weekly == start.plan.weekly
    and identical(@lists, start.lists)
}

// How other branches would see this one, if it had this plan.
pub fn Branch.as_neighbor(self, revised: Plan) -> Neighbor {
  claim result.name == @name and result.calendar == revised.calendar()

  Neighbor { name: @name, calendar: if revised == @plan { @calendar } else { revised.calendar() } }
}

// Returns the lists with the dates that an export would tell people. Sent books are still in them.
pub fn Branch.told_lists(self) -> Records {
  claim result.only_postpones(@lists.value)
  claim if @lists.has_unique_ids() { moves.are_told(result, @dates) }
  claim changes.listings_follow(@changes, @lists.value, result)
  claim if @lists.has_unique_ids() { result.has_no_disputes() }
  claim every day: Day {
    changes.told_hours(@calendar, result.announced, day) == @calendar.hours_on(day)
  }

  var lists = copy @lists.value
  changes.apply(@changes, edit lists)
  van_moves.apply(@changes, edit lists.vans)
  proof changes.dates_read_back(@calendar, @hosts, @lists.value, @dates, @changes, lists)
  proof changes.disputes_are_settled(@calendar, @hosts, @lists.value, @dates, @changes, lists)
  proof changes.hours_read_back(@calendar, @lists.announced, @changes, lists.announced)
  lists
}

// The screen copies its state for every key, so the copies share each branch.
pub type Branches = List<Frozen<Branch>> where it.size > 0
