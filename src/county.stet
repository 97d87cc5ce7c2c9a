// All of the branches together. A host's hours decide some of another branch's dates, so edits and
// exports are made here, and not to one branch alone.
part county_proofs, order, pending, removal

import ./branch { Branch, Branches }
import ./calendar { Calendar, Exception }
import ./changes
import ./days { Day }
import ./hosting { Neighbor }
import ./moves
import ./plan { Action, Plan, Step }
import ./records { Pickup, Records }
import ./sources { Sources }

pub type County {
  pub readonly branches: Branches,
  pub readonly last_export: Int,
  pub readonly sources: Sources,
}
  claim are_in_step(@branches)
  claim has_unique_names(@branches)
  claim are_in_order(@branches)

pub spec fn has_unique_names(branches: Branches) -> Bool {
  every a, one in branches {
    every b, other in branches { a == b or one.name != other.name }
  }
}

spec fn as_neighbors(branches: Branches) -> [Neighbor] {
  branches.map(branch => Neighbor { name: branch.name, calendar: branch.calendar })
}

spec fn hosts_among(neighbors: [Neighbor], calendar: Calendar) -> [Neighbor] {
  neighbors.filter(other => calendar.has_host(other.name))
}

// Whether each branch's dates were worked out from the calendars that its hosts have now.
pub spec fn are_in_step(branches: Branches) -> Bool {
  every branch in branches {
    branch.hosts == hosts_among(as_neighbors(branches), branch.calendar)
  }
}

// What the files say about one branch.
pub data Loaded { name: Text, plan: Plan, lists: Frozen<Records> }

pub fn County.new(loaded: [Loaded], last_export: Int, take seen: Sources) -> County {
  require loaded.size > 0
  proved require loaded.all_distinct(one => one.name)
  proved require are_numbered(loaded.map(one => one.lists.value))

  neighbors = loaded.map(one => Neighbor { name: one.name, calendar: one.plan.calendar() })
  branches = List.filled_by(loaded.size, row => {
    Loaded { name, plan, lists } = loaded[row]
    Frozen.of(Branch.new(name, plan, hosts_of(row, neighbors), lists))
  })

  prove as_neighbors(branches) == neighbors
  County { branches, last_export, sources: seen }
}

fn hosts_of(row: Size, neighbors: [Neighbor]) -> List<Neighbor> {
  require row < neighbors.size

  claim result == hosts_among(neighbors, neighbors[row].calendar)

  neighbors.filter(other => neighbors[row].calendar.has_host(other.name))
}

// The branches that an export is for.
pub type Scope = all | only(row: Size)

pub fn Scope.has(self, row: Int) -> Bool {
  match self {
    :all => true
    :only(chosen) => row == chosen
  }
}

pub fn has_transfers(branches: Branches, scope: Scope = :all) -> Bool {
  for row, branch in branches {
    if scope.has(row) and branch.sent_count() > 0 { return true }
  }

  false
}

// Whether `now` is `before` with nothing changed but its plans, and what follows from them.
pub spec fn have_plans(now: Branches, before: Branches, plans: [Plan]) -> Bool {
  now.size == before.size and plans.size == before.size and every row, was in before {
    now[row].name == was.name
      and now[row].plan == plans[row]
      and identical(now[row].lists, was.lists)
  }
}

// Returns a plan for each branch, with the action taken at those from `top` to `bottom`.
pub fn plans_after(branches: Branches, top: Size, bottom: Size, action: Action) -> List<Plan> {
  claim result.size == branches.size and every row, was in branches {
    result[row].weekly == was.plan.weekly
      and result[row].steps
        == if top <= row <= bottom {
          plan.after_one(was.plan.steps, action)
        } else {
          was.plan.steps
        }
  }

  List.filled_by(branches.size, row => {
    if top <= row <= bottom { branches[row].plan.after(action) } else { branches[row].plan }
  })
}

// Only the branches whose plans change, and those that they host, are redone.
pub fn with_plans(branches: Branches, plans: [Plan]) -> Branches {
  require plans.size == branches.size

  claim if succeeds { are_in_step(result) and have_plans(result, branches, plans) }

  neighbors = List.filled_by(branches.size, row => branches[row].as_neighbor(plans[row]))
  revised = List.filled_by(
    branches.size,
    row => redone(branches[row], plans[row], hosts_of(row, neighbors)),
  )
  prove every row, now in revised {
    now.name == branches[row].name
      and now.plan == plans[row]
      and identical(now.lists, branches[row].lists)
  }

  prove every row, now in revised {
    now.name == neighbors[row].name and now.calendar == neighbors[row].calendar
  }

  prove as_neighbors(revised) == neighbors
  prove every now in revised { now.hosts == hosts_among(neighbors, now.calendar) }
  revised
}

fn redone(was: Frozen<Branch>, plan: Plan, take hosts: List<Neighbor>) -> Frozen<Branch> {
  claim if succeeds {
    result.name == was.name
      and result.plan == plan
      and result.hosts == hosts
      and identical(result.lists, was.lists)
  }

  if plan == was.plan and hosts == was.hosts { return was }
  Frozen.of(Branch.new(was.name, plan, hosts, was.lists))
}

// Once they're exported, the previewed dates are the ones that people have been told, and each book
// that was sent is its host's. A branch outside the scope only gains the books that are sent to it.
pub fn after_export(branches: Branches, scope: Scope) -> Branches {
  proved require are_in_step(branches)
  proved require has_unique_names(branches)
  proved require are_in_order(branches)

  claim takes_nothing_back(result, branches) and are_told(result, branches, scope)
  claim leaves_others_pending(result, branches, scope)
  claim are_in_order(result) and have_same_books(result, branches)
  claim are_in_step(result)
  claim every row, was in branches {
    result[row].name == was.name
      and result[row].plan == was.plan
      and if scope.has(row) {
        every day: Day {
          changes.told_hours(was.calendar, result[row].lists.announced, day)
            == was.calendar.hours_on(day)
        }
      }
  }

  told = List.filled_by(branches.size, row => {
    if scope.has(row) { branches[row].told_lists() } else { branches[row].lists.value }
  })

  shelves = shelve(branches, scope, told)
  var exported = List<Frozen<Branch>>()
  spec all_told = told
  for row, lists in take told {
    invariant exported.size == row and every done in 0..row {
      is_exported(exported[done].value, branches[done].value, all_told[done], shelves)
    }

    exported.push(Frozen.of(with_shelf(branches[row].value, lists, shelves)))
  }

  proof export_keeps_its_word(branches, scope, all_told, shelves, exported)
  proof export_spares_others(branches, scope, all_told, shelves, exported)
  proof export_keeps_order(branches, scope, all_told, shelves, exported)
  proof export_keeps_books(branches, scope, all_told, shelves, exported)
  exported
}

// The reserved books, by the name of the branch where they end up.
type Shelves = Map<Text, List<Pickup>>

fn shelve(branches: Branches, scope: Scope, told: [Records]) -> Shelves {
  require told.size == branches.size
  proved require are_numbered(told)

  claim are_shelved(result, branches, scope, told, branches.size)
  claim has_no_repeats(result)

  var shelves = Map<Text, List<Pickup>>()
  for row, branch in branches {
    invariant are_shelved(shelves, branches, scope, told, row) and has_no_repeats(shelves)

    shelve_from(branch.value, scope.has(row), told[row].pickups, edit shelves)
  }

  shelves
}

fn shelve_from(branch: Branch, sends: Bool, pickups: [Pickup], edit shelves: Shelves) {
  proved require has_no_repeats(shelves) and pickups.all_distinct(pickup => pickup.position)
  proved require every name: Text, held: Pickup {
    if is_on_shelf(shelves, name, held) {
      every pickup in pickups { pickup.position != held.position }
    }
  }

  claim has_no_repeats(shelves)
  claim every name: Text, held: Pickup {
    is_on_shelf(shelves, name, held)
      == (is_on_shelf(old shelves, name, held) or ends_up(branch, sends, pickups, name, held))
  }

  for at, pickup in pickups {
    invariant has_no_repeats(shelves)
    invariant every name: Text, held: Pickup {
      is_on_shelf(shelves, name, held)
        == (is_on_shelf(old shelves, name, held)
          or ends_up(branch, sends, pickups[..at], name, held))
    }

    if sends and branch.dates.places[at] is :sent(transfer) {
      shelves.get_or_insert(transfer.to, []).push(pickup.sent_on(transfer.now))
    } else {
      shelves.get_or_insert(branch.name, []).push(pickup)
    }
  }
}

fn with_shelf(was: Branch, take lists: Records, shelves: Shelves) -> Branch {
  claim is_exported(result, was, old lists, shelves)
  claim if has_no_repeats(shelves) { result.lists.are_pickups_in_order() }

  lists.pickups = (shelves.get(was.name) else []).sorted_by(pickup => pickup.position)
  Branch.new(was.name, was.plan, was.hosts, Frozen.of(lists)) catch _ {
    panic("every date is on an open day already")
  }
}
