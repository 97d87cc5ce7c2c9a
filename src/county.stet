// All of the branches together. A host's hours decide some of another branch's dates, so edits are
// made here and exports in shelving.stet, and neither to one branch alone.
part shelving
part hosting_proofs, order_proofs, pending_proofs, removal_proofs, shelving_proofs

import ./branch { Branch, Branches }
import ./calendar { Calendar, Exception }
import ./changes
import ./days { Day }
import ./hosting { Neighbor }
import ./moves
import ./plan { Action, Plan, Step }
import ./records { Pickup, Records }
import ./sources { Sources }

pub type County {
  pub readonly branches: Branches,
  pub readonly last_export: Int,
  pub readonly sources: Sources,
}
  claim are_in_step(@branches)
  claim has_unique_names(@branches)
  claim records.are_in_order(lists_of(@branches))

pub spec fn has_unique_names(branches: Branches) -> Bool {
  every a, one in branches {
    every b, other in branches { a == b or one.name != other.name }
  }
}

spec fn as_neighbors(branches: Branches) -> [Neighbor] {
  branches.map(branch => Neighbor { name: branch.name, calendar: branch.calendar })
}

spec fn hosts_among(neighbors: [Neighbor], calendar: Calendar) -> [Neighbor] {
  neighbors.filter(other => calendar.has_host(other.name))
}

// Whether each branch's dates were worked out from the calendars that its hosts have now.
pub spec fn are_in_step(branches: Branches) -> Bool {
  every branch in branches {
    branch.hosts == hosts_among(as_neighbors(branches), branch.calendar)
  }
}

// What the files say about one branch.
pub data Loaded { name: Text, plan: Plan, lists: Frozen<Records> }

pub fn County.new(loaded: [Loaded], last_export: Int, take seen: Sources) -> County {
  require loaded.size > 0
  proved require loaded.all_distinct(one => one.name)
  proved require records.are_in_order(loaded.map(one => one.lists.value))

  neighbors = loaded.map(one => Neighbor { name: one.name, calendar: one.plan.calendar() })
  branches = List.filled_by(loaded.size, row => {
    Loaded { name, plan, lists } = loaded[row]
    Frozen.of(Branch.new(name, plan, hosts_of(row, neighbors), lists))
  })

  prove as_neighbors(branches) == neighbors
  County { branches, last_export, sources: seen }
}

fn hosts_of(row: Size, neighbors: [Neighbor]) -> List<Neighbor> {
  require row < neighbors.size

  claim result == hosts_among(neighbors, neighbors[row].calendar)

  neighbors.filter(other => neighbors[row].calendar.has_host(other.name))
}

// Whether `now` is `before` with nothing changed but its plans, and what follows from them.
pub spec fn have_plans(now: Branches, before: Branches, plans: [Plan]) -> Bool {
  now.size == before.size and plans.size == before.size and every row, was in before {
    now[row].name == was.name
      and now[row].plan == plans[row]
      and identical(now[row].lists, was.lists)
  }
}

// Returns a plan for each branch, with the action taken at those from `top` to `bottom`.
pub fn plans_after(branches: Branches, top: Size, bottom: Size, action: Action) -> List<Plan> {
  claim result.size == branches.size and every row, was in branches {
    result[row].weekly == was.plan.weekly
      and result[row].steps
        == if top <= row <= bottom {
          plan.after_one(was.plan.steps, action)
        } else {
          was.plan.steps
        }
  }

  List.filled_by(branches.size, row => {
    if top <= row <= bottom { branches[row].plan.after(action) } else { branches[row].plan }
  })
}

// Only the branches whose plans change, and those that they host, are redone.
pub fn with_plans(branches: Branches, plans: [Plan]) -> Branches {
  require plans.size == branches.size

  claim if succeeds { are_in_step(result) and have_plans(result, branches, plans) }

  neighbors = List.filled_by(branches.size, row => branches[row].as_neighbor(plans[row]))
  revised = List.filled_by(
    branches.size,
    row => redone(branches[row], plans[row], hosts_of(row, neighbors)),
  )
  prove every row, now in revised {
    now.name == branches[row].name
      and now.plan == plans[row]
      and identical(now.lists, branches[row].lists)
  }

  prove every row, now in revised {
    now.name == neighbors[row].name and now.calendar == neighbors[row].calendar
  }

  prove as_neighbors(revised) == neighbors
  prove every now in revised { now.hosts == hosts_among(neighbors, now.calendar) }
  revised
}

fn redone(was: Frozen<Branch>, plan: Plan, take hosts: List<Neighbor>) -> Frozen<Branch> {
  claim if succeeds {
    result.name == was.name
      and result.plan == plan
      and result.hosts == hosts
      and identical(result.lists, was.lists)
  }

  if plan == was.plan and hosts == was.hosts { return was }
  Frozen.of(Branch.new(was.name, plan, hosts, was.lists))
}
