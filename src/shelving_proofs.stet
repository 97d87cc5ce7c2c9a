// Why an export tells people just what the preview showed, and nothing later takes that back.
part of county

// The name of the branch where a pickup ends up.
spec fn holder(branch: Branch, at: Int) -> Text {
  if branch.dates.places.get(at) is some(:sent(transfer)) { transfer.to } else { branch.name }
}

// A pickup as the branch where it ends up has it.
spec fn as_held(branch: Branch, at: Int, pickup: Pickup) -> Pickup {
  if branch.dates.places.get(at) is some(:sent(transfer)) {
    pickup.sent_on(transfer.now)
  } else {
    pickup
  }
}

spec fn holds(branch: Branch, pickup: Pickup) -> Bool {
  any held in branch.lists.pickups { held.only_postpones(pickup) }
}

// Whether no record is lost or has an earlier date, and no book that was sent has gone elsewhere.
pub spec fn takes_nothing_back(now: Branches, before: Branches) -> Bool {
  now.size == before.size and every row, was in before {
    now[row].lists.only_postpones_returns(was.lists.value)
      and every at, pickup in was.lists.pickups {
        holds(now[row].value, pickup)
          or (pickup.received is none
            and any host in now { holds(host.value, as_held(was.value, at, pickup)) })
      }
  }
}

// Whether the preview has the pickup end up as `held`, at the branch called `name`.
spec fn is_previewed(branch: Branch, at: Int, name: Str, held: Pickup) -> Bool {
  branch.lists.pickups.get(at) is some(pickup)
    and name == holder(branch, at)
    and held.only_postpones(as_held(branch, at, pickup))
    and branch.dates.deadlines.get(at) == held.deadline
}

// Whether the branch where the preview has the pickup end up now has it, with that deadline.
spec fn has_arrived(now: Branches, sender: Branch, at: Int) -> Bool {
  any host in now {
    any held in host.lists.pickups { is_previewed(sender, at, host.name, held) }
  }
}

// Whether the preview of a branch in the scope has a pickup end up as `held`, at `name`.
spec fn is_told_of(previewed: Branches, scope: Scope, name: Text, held: Pickup) -> Bool {
  any row, sender in previewed {
    scope.has(row)
      and any at in 0..sender.lists.pickups.size { is_previewed(sender.value, at, name, held) }
  }
}

// Whether people have been told just the places and dates that `previewed` has for the branches in
// the scope, and none of those is disputed.
pub spec fn are_told(now: Branches, previewed: Branches, scope: Scope) -> Bool {
  now.size == previewed.size
    and (every row, was in previewed {
      if scope.has(row) and was.lists.has_unique_ids() {
        moves.are_returns_told(now[row].lists.value, was.dates)
          and every at in 0..was.lists.pickups.size { has_arrived(now, was.value, at) }
      }
    })
    and if every was in previewed { was.lists.has_unique_ids() } {
      every row, branch in now {
        (if scope.has(row) { branch.lists.has_no_disputes() })
          and every held in branch.lists.pickups {
            (not scope.has(row) and previewed[row].lists.pickups.has(held))
              or is_told_of(previewed, scope, branch.name, held)
          }
      }
    }
}

spec fn is_on_shelf(shelves: Shelves, name: Text, held: Pickup) -> Bool {
  shelves.get(name) is some(shelf) and shelf.has(held)
}

// Whether one of the branch's `pickups` ends up as `held`, at the branch called `name`.
spec fn ends_up(branch: Branch, sends: Bool, pickups: [Pickup], name: Text, held: Pickup) -> Bool {
  any at, pickup in pickups {
    if sends {
      name == holder(branch, at) and held == as_held(branch, at, pickup)
    } else {
      name == branch.name and held == pickup
    }
  }
}

// Whether the shelves have the books of the first `count` branches, and no others.
spec fn are_shelved(
  shelves: Shelves,
  branches: Branches,
  scope: Scope,
  told: [Records],
  count: Int,
) -> Bool {
  count <= branches.size and count <= told.size and every name: Text, held: Pickup {
    is_on_shelf(shelves, name, held) == any row in 0..count {
      ends_up(branches[row].value, scope.has(row), told[row].pickups, name, held)
    }
  }
}

// Whether `now` is `was` with the `told` lists, except that its pickups are those on its shelf.
spec fn is_exported(now: Branch, was: Branch, told: Records, shelves: Shelves) -> Bool {
  now.name == was.name
    and now.plan == was.plan
    and now.hosts == was.hosts
    and now.lists.checkouts == told.checkouts
    and now.lists.vans == told.vans
    and identical(now.lists.announced, told.announced)
    and every held: Pickup {
      now.lists.pickups.has(held) == is_on_shelf(shelves, was.name, held)
    }
}

// Whether an export made `before` into the `told` lists, those into `shelves`, and both into `now`.
spec fn is_export(
  before: Branches,
  scope: Scope,
  told: [Records],
  shelves: Shelves,
  now: Branches,
) -> Bool {
  are_in_step(before)
    and has_unique_names(before)
    and told.size == before.size
    and now.size == before.size
    and (every row, was in before {
      told[row].only_postpones(was.lists.value)
        and (scope.has(row) or identical(told[row], was.lists.value))
        and if scope.has(row) and was.lists.has_unique_ids() {
          moves.are_told(told[row], was.dates) and told[row].has_no_disputes()
        }
    })
    and are_shelved(shelves, before, scope, told, before.size)
    and every row, was in before { is_exported(now[row].value, was.value, told[row], shelves) }
}

proof fn export_keeps_its_word(
  before: Branches,
  scope: Scope,
  told: [Records],
  shelves: Shelves,
  now: Branches,
) {
  require is_export(before, scope, told, shelves, now)

  claim are_in_step(now)
  claim takes_nothing_back(now, before)
  claim are_told(now, before, scope)

  prove as_neighbors(now) == as_neighbors(before)
  prove every row, was in before {
    every pickup in was.lists.pickups { scope.has(row) or now[row].lists.pickups.has(pickup) }
  }

  prove every row, was in before {
    every at, pickup in told[row].pickups {
      if scope.has(row) {
        now[holder_row(before, row, at)].lists.pickups.has(as_held(was.value, at, pickup))
      }
    }
  } by {
    prove ends_up(
      was.value,
      scope.has(row),
      told[row].pickups,
      holder(was.value, at),
      as_held(was.value, at, pickup),
    )
  }

  prove every row, was in before {
    every at in 0..was.lists.pickups.size {
      if scope.has(row) and was.lists.has_unique_ids() { has_arrived(now, was.value, at) }
    }
  } by {
    host = now[holder_row(before, row, at)]
    held = as_held(was.value, at, told[row].pickups[at])
    prove host.lists.pickups.has(held) and is_previewed(was.value, at, host.name, held)
  }

  if not every was in before { was.lists.has_unique_ids() } { return }

  prove every row, branch in now {
    every held in branch.lists.pickups {
      (not scope.has(row) and before[row].lists.pickups.has(held))
        or (held.listing is not :disputed(_) and is_told_of(before, scope, branch.name, held))
    }
  } by {
    prove every from, sender in before {
      if ends_up(sender.value, scope.has(from), told[from].pickups, branch.name, held) {
        if scope.has(from) {
          held.listing is not :disputed(_) and is_told_of(before, scope, branch.name, held)
        } else {
          from == row and before[row].lists.pickups.has(held)
        }
      }
    }
  }
}

// The position of the branch where a pickup ends up. There always is one.
spec fn holder_row(branches: Branches, row: Int, at: Int) -> Int {
  require are_in_step(branches) and 0 <= row < branches.size

  claim 0 <= result < branches.size and branches[result].name == holder(branches[row].value, at)

  some(:sent(transfer)) = branches[row].dates.places.get(at) else return row
  branches.find_where(host => host.name == transfer.to) else -1
}

// Whatever the plans become after an export, no date is earlier than the one that was exported, and
// a book that was sent stays with its host.
pub proof fn exported_dates_hold(branches: Branches, scope: Scope, later: Branches) {
  require are_in_step(branches)
    and has_unique_names(branches)
    and records.are_in_order(lists_of(branches))
  require every branch in branches { branch.lists.has_unique_ids() }

  claim if after_export(branches, scope) returns exported and are_edited_from(later, exported) {
    every row, was in branches {
      if scope.has(row) {
        are_no_earlier(later[row].dates.dues, was.dates.dues)
          and are_no_earlier(later[row].dates.deliveries, was.dates.deliveries)
          and every at in 0..was.lists.pickups.size {
            any host in later { still_has(host.value, was.value, at) }
          }
      }
    }
  }

  if after_export(branches, scope) returns exported and are_edited_from(later, exported) {
    prove every row, was in branches {
      every at in 0..was.lists.pickups.size {
        if scope.has(row) {
          any host in later { still_has(host.value, was.value, at) }
        }
      }
    } by {
      stays_once_arrived(was.value, at, exported, later)
    }
  }
}

proof fn stays_once_arrived(sender: Branch, at: Int, exported: Branches, later: Branches) {
  require has_arrived(exported, sender, at) and are_edited_from(later, exported)

  claim any host in later { still_has(host.value, sender, at) }

  prove has_arrived(later, sender, at)
  prove every host in later {
    every here, held in host.lists.pickups {
      host.dates.deadlines[here] >= held.deadline
        and (held.received is none or host.dates.places[here] is :stays)
    }
  }
}

spec fn are_no_earlier(now: [Day], was: [Day]) -> Bool {
  now.size == was.size and every at, day in was { now[at] >= day }
}

spec fn still_has(host: Branch, sender: Branch, at: Int) -> Bool {
  sender.lists.pickups.get(at) is some(pickup)
    and host.name == holder(sender, at)
    and any here, held in host.lists.pickups {
      held.id == pickup.id
        and host.dates.deadlines[here] >= sender.dates.deadlines[at]
        and if sender.dates.places[at] is :sent(_) { host.dates.places[here] is :stays }
    }
}
