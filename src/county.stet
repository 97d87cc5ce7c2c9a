// All of the branches together. A host's hours decide some of another branch's dates, so edits and
// exports are made here, and not to one branch alone.
part removal

import ./branch { Branch, Branches }
import ./calendar { Exception }
import ./days { Day }
import ./hosting { Neighbor }
import ./moves
import ./plan { Action, Plan, Step }
import ./records { Pickup, Records }

pub type County { pub readonly branches: Branches, pub readonly last_export: Int }
  claim are_in_step(@branches)

spec fn as_neighbors(branches: Branches) -> [Neighbor] {
  branches.map(branch => Neighbor { name: branch.name, calendar: branch.calendar })
}

// Whether each branch's dates were worked out from the calendars that its hosts have now.
pub spec fn are_in_step(branches: Branches) -> Bool {
  every branch in branches {
    branch.hosts == as_neighbors(branches).filter(other => branch.calendar.has_host(other.name))
  }
}

// What the files say about one branch.
pub data Loaded { name: Text, plan: Plan, lists: Frozen<Records> }

pub fn County.new(loaded: [Loaded], last_export: Int) -> County {
  neighbors = loaded.map(one => Neighbor { name: one.name, calendar: one.plan.calendar() })
  branches = List.filled_by(loaded.size, row => {
    Loaded { name, plan, lists } = loaded[row]
    Frozen.of(Branch.new(name, plan, hosts_of(row, neighbors), lists))
  })

  County { branches, last_export }
}

fn hosts_of(row: Size, neighbors: [Neighbor]) -> List<Neighbor> {
  neighbors.filter(other => neighbors[row].calendar.has_host(other.name))
}

pub fn has_transfers(branches: Branches) -> Bool { branches.any(branch => branch.sent_count() > 0) }

// Changes the plans from `top` to `bottom`. Only they and the branches that they host are redone.
pub fn after(branches: Branches, top: Size, bottom: Size, action: Action) -> Branches {
  claim if succeeds { are_in_step(result) and result.size == branches.size }
  claim if succeeds {
    every row, was in branches {
      result[row].has_steps(
        was.value,
        if top <= row <= bottom { plan.after_one(was.plan.steps, action) } else { was.plan.steps },
      )
    }
  }

  plans = List.filled_by(branches.size, row => {
    if top <= row <= bottom { branches[row].plan.after(action) } else { branches[row].plan }
  })

  neighbors = List.filled_by(branches.size, row => branches[row].as_neighbor(plans[row]))
  List.filled_by(branches.size, row => redone(branches[row], plans[row], hosts_of(row, neighbors)))
}

fn redone(was: Frozen<Branch>, plan: Plan, take hosts: List<Neighbor>) -> Frozen<Branch> {
  if plan == was.plan and hosts == was.hosts { return was }
  Frozen.of(Branch.new(was.name, plan, hosts, was.lists))
}

// The name of the branch where a pickup ends up.
spec fn holder(branch: Branch, at: Int) -> Text {
  if branch.dates.places.get(at) is some(:sent(transfer)) { transfer.to } else { branch.name }
}

// A pickup as the branch where it ends up has it.
spec fn as_held(branch: Branch, at: Int, pickup: Pickup) -> Pickup {
  if branch.dates.places.get(at) is some(:sent(transfer)) {
    pickup.sent_on(transfer.now)
  } else {
    pickup
  }
}

spec fn holds(branch: Branch, pickup: Pickup) -> Bool {
  any held in branch.lists.pickups { held.only_postpones(pickup) }
}

// Whether no record is lost or has an earlier date, and no book that was sent has gone elsewhere.
pub spec fn takes_nothing_back(now: Branches, before: Branches) -> Bool {
  now.size == before.size and every row, was in before {
    now[row].lists.only_postpones_returns(was.lists.value)
      and every at, pickup in was.lists.pickups {
        holds(now[row].value, pickup)
          or (pickup.received is none
            and any host in now { holds(host.value, as_held(was.value, at, pickup)) })
      }
  }
}

// Whether the preview has the pickup end up as `held`, at the branch called `name`.
spec fn is_previewed(branch: Branch, at: Int, name: Str, held: Pickup) -> Bool {
  branch.lists.pickups.get(at) is some(pickup)
    and name == holder(branch, at)
    and held.only_postpones(as_held(branch, at, pickup))
    and branch.dates.deadlines.get(at) == held.deadline
}

// Whether people have been told just the places and dates of `previewed`, and none is disputed.
pub spec fn are_told(now: Branches, previewed: Branches) -> Bool {
  now.size == previewed.size
    and if every was in previewed { was.lists.has_unique_ids() } {
      every row, was in previewed {
        moves.are_returns_told(now[row].lists.value, was.dates)
          and now[row].lists.has_no_disputes()
          and (every at in 0..was.lists.pickups.size {
            any host in now {
              any held in host.lists.pickups { is_previewed(was.value, at, host.name, held) }
            }
          })
          and every held in now[row].lists.pickups {
            any sender in previewed {
              any at in 0..sender.lists.pickups.size {
                is_previewed(sender.value, at, was.name, held)
              }
            }
          }
      }
    }
}

// Once they're exported, the previewed dates are the ones that people have been told, and each book
// that was sent is its host's.
pub fn after_export(branches: Branches) -> Branches {
  claim are_in_step(result) and takes_nothing_back(result, branches) and are_told(result, branches)

  var told = branches.map(branch => branch.told_lists())
  shelves = shelve(branches, told)
  for row, branch in branches {
    told[row].pickups = (shelves.get(branch.name) else []).sorted_by(pickup => pickup.position)
  }

  var exported = List<Frozen<Branch>>()
  for row, lists in take told { exported.push(Frozen.of(branches[row].with_told(lists))) }
  exported
}

// Returns the reserved books by the name of the branch where they end up.
fn shelve(branches: Branches, told: [Records]) -> Map<Text, List<Pickup>> {
  var shelves = Map<Text, List<Pickup>>()
  for row, branch in branches {
    for at, pickup in told[row].pickups {
      if branch.dates.places[at] is :sent(transfer) {
        shelves.get_or_insert(transfer.to, []).push(pickup.sent_on(transfer.now))
      } else {
        shelves.get_or_insert(branch.name, []).push(pickup)
      }
    }
  }

  shelves
}

// Whatever the plans become after an export, no date is earlier than the one that was exported, and
// a book that was sent stays with its host.
pub proof fn exported_dates_hold(branches: Branches, later: Branches) {
  require every branch in branches { branch.lists.has_unique_ids() }

  claim if after_export(branches) returns exported and are_edited_from(later, exported) {
    every row, was in branches {
      are_no_earlier(later[row].dates.dues, was.dates.dues)
        and are_no_earlier(later[row].dates.deliveries, was.dates.deliveries)
        and every at in 0..was.lists.pickups.size {
          any host in later { still_has(host.value, was.value, at) }
        }
    }
  }
}

spec fn are_no_earlier(now: [Day], was: [Day]) -> Bool {
  now.size == was.size and every at, day in was { now[at] >= day }
}

spec fn still_has(host: Branch, sender: Branch, at: Int) -> Bool {
  sender.lists.pickups.get(at) is some(pickup)
    and host.name == holder(sender, at)
    and any here, held in host.lists.pickups {
      held.id == pickup.id
        and host.dates.deadlines[here] >= sender.dates.deadlines[at]
        and if sender.dates.places[at] is :sent(_) { host.dates.places[here] is :stays }
    }
}
