// Why exporting one branch neither loses nor alters another's pending changes.
part of county

spec fn have_same_changes(now: Branch, was: Branch) -> Bool {
  every change: changes.Change { now.changes.has(change) == was.changes.has(change) }
}

// Whether each branch outside the scope has just the changes that it had, even if it's sent books.
pub spec fn leaves_others_pending(now: Branches, before: Branches, scope: Scope) -> Bool {
  now.size == before.size
    and if every was in before { was.lists.has_unique_ids() } {
      every row, was in before {
        scope.has(row) or have_same_changes(now[row].value, was.value)
      }
    }
}

// Whether the book has been sent here, with a deadline that needs no change.
spec fn needs_no_change(calendar: Calendar, held: Pickup) -> Bool {
  held.received is not none
    and held.listing is not :disputed(_)
    and held.arrival is :on_shelf(day)
    and moves.keeps_promise(calendar, held, day, held.deadline)
}

proof fn export_spares_others(
  before: Branches,
  scope: Scope,
  told: [Records],
  shelves: Shelves,
  now: Branches,
) {
  require is_export(before, scope, told, shelves, now)

  claim leaves_others_pending(now, before, scope)

  if not every was in before { was.lists.has_unique_ids() } { return }

  prove every row, was in before {
    if not scope.has(row) { have_same_changes(now[row].value, was.value) }
  } by {
    prove every pickup in was.lists.pickups { now[row].lists.pickups.has(pickup) } by {
      prove ends_up(was.value, scope.has(row), told[row].pickups, was.name, pickup)
    }

    prove every from, sender in before {
      every held: Pickup {
        if from != row
            and ends_up(sender.value, scope.has(from), told[from].pickups, was.name, held) {
          needs_no_change(was.calendar, held)
        }
      }
    } by {
      arrives_needing_no_change(before, from, row, told[from], held)
    }

    arrivals_change_nothing(now[row].value, was.value)
  }
}

proof fn arrives_needing_no_change(
  branches: Branches,
  from: Int,
  to: Int,
  told: Records,
  held: Pickup,
) {
  require are_in_step(branches) and has_unique_names(branches)
  require 0 <= from < branches.size and 0 <= to < branches.size and from != to
  require told.only_postpones(branches[from].lists.value)
  require moves.are_told(told, branches[from].dates) and told.has_no_disputes()
  require ends_up(branches[from].value, true, told.pickups, branches[to].name, held)

  claim needs_no_change(branches[to].calendar, held)

  prove every host in branches[from].hosts {
    if host.name == branches[to].name { host.calendar == branches[to].calendar }
  }
}

proof fn arrivals_change_nothing(now: Branch, was: Branch) {
  require now.calendar == was.calendar and now.hosts == was.hosts
  require now.lists.checkouts == was.lists.checkouts and now.lists.vans == was.lists.vans
  require identical(now.lists.announced, was.lists.announced)
  require every pickup in was.lists.pickups { now.lists.pickups.has(pickup) }
  require every held in now.lists.pickups {
    was.lists.pickups.has(held) or needs_no_change(was.calendar, held)
  }

  claim have_same_changes(now, was)

  prove now.dates.deliveries == was.dates.deliveries
  prove every at, held in now.lists.pickups {
    every was_at, pickup in was.lists.pickups {
      if held == pickup {
        now.dates.places[at] == was.dates.places[was_at]
          and now.dates.deadlines[at] == was.dates.deadlines[was_at]
      }
    }
  }

  prove every at, held in now.lists.pickups {
    if needs_no_change(was.calendar, held) {
      now.dates.places[at] is :stays and now.dates.deadlines[at] == held.deadline
    }
  }

  prove every moved: changes.Move {
    changes.is_previewed(now.lists.value, now.dates, moved)
      == changes.is_previewed(was.lists.value, was.dates, moved)
  }

  prove every sent: hosting.Transfer {
    now.dates.places.has(:sent(sent)) == was.dates.places.has(:sent(sent))
  }
}
