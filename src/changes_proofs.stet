// Why an export, once it's applied, leaves people told just what the preview showed.
part of changes

// Applying a preview's changes gives each record its previewed date.
pub proof fn dates_read_back(
  calendar: Calendar,
  hosts: [Neighbor],
  before: Records,
  dates: Dates,
  exported: [Change],
  after: Records,
) {
  require moves.are_fair(calendar, hosts, before, dates)
  require every moved: Move {
    exported.has(:move(moved)) == is_previewed(before, dates, moved)
  }

  require dates_follow(exported, before, after)
  require van_moves.vans_follow(exported, before.vans, after.vans)

  claim if before.has_unique_ids() { moves.are_told(after, dates) }

  if not before.has_unique_ids() { return }

  prove every at, checkout in before.checkouts { after.checkouts[at].due == dates.dues[at] } by {
    if dates.dues[at] > checkout.due {
      was = checkout.listing.start(checkout.due)
      moved = Move { kind: :due, id: checkout.id, was, now: dates.dues[at] }
      prove is_previewed(before, dates, moved)
    }
  }

  prove every at, pickup in before.pickups {
    after.pickups[at].deadline == dates.deadlines[at]
  } by {
    if dates.deadlines[at] > pickup.deadline {
      was = pickup.listing.start(pickup.deadline)
      moved = Move { kind: :pickup, id: pickup.id, was, now: dates.deadlines[at] }
      prove is_previewed(before, dates, moved)
    }
  }

  prove every at, run in before.vans { after.vans[at].day == dates.deliveries[at] } by {
    now = dates.deliveries[at]
    if now > run.day {
      kind: Kind = if any listed in before.vans { listed.day == now } { :van } else { :extra_van }
      moved = Move { kind, id: run.id, was: run.day, now }
      prove is_previewed(before, dates, moved)
    }
  }
}

// Whatever the calendar is, each disputed record has a change from its listed date.
pub proof fn disputes_are_pending(
  calendar: Calendar,
  hosts: [Neighbor],
  lists: Records,
  dates: Dates,
  found: [Change],
) {
  require moves.are_fair(calendar, hosts, lists, dates)
  require every moved: Move { found.has(:move(moved)) == is_previewed(lists, dates, moved) }

  claim every checkout in lists.checkouts {
    if checkout.listing is :disputed(was) { corrects(found, :due, checkout.id, was) }
  }

  claim every pickup in lists.pickups {
    if pickup.listing is :disputed(was) { corrects(found, :pickup, pickup.id, was) }
  }

  prove every at, checkout in lists.checkouts {
    if checkout.listing is :disputed(was) {
      found.has(:move(Move { kind: :due, id: checkout.id, was, now: dates.dues[at] }))
    }
  }

  prove every at, pickup in lists.pickups {
    if pickup.listing is :disputed(was) {
      found.has(:move(Move { kind: :pickup, id: pickup.id, was, now: dates.deadlines[at] }))
    }
  }
}

// Applying a preview's changes settles every dispute, and starts none.
pub proof fn disputes_are_settled(
  calendar: Calendar,
  hosts: [Neighbor],
  before: Records,
  dates: Dates,
  exported: [Change],
  after: Records,
) {
  require moves.are_fair(calendar, hosts, before, dates)
  require every moved: Move {
    exported.has(:move(moved)) == is_previewed(before, dates, moved)
  }

  require listings_follow(exported, before, after)

  claim if moves.are_told(after, dates) { after.has_no_disputes() }

  if not moves.are_told(after, dates) { return }

  prove every at, checkout in before.checkouts {
    after.checkouts[at].listing is not :disputed(_)
  } by {
    was = checkout.listing.start(checkout.due)
    if dates.dues[at] > was {
      prove exported.has(:move(Move { kind: :due, id: checkout.id, was, now: dates.dues[at] }))
    }
  }

  prove every at, pickup in before.pickups { after.pickups[at].listing is not :disputed(_) } by {
    was = pickup.listing.start(pickup.deadline)
    if dates.deadlines[at] > was {
      prove exported.has(:move(Move {
        kind: :pickup,
        id: pickup.id,
        was,
        now: dates.deadlines[at],
      }))
    }
  }
}

// Applying a preview's changes leaves people expecting the calendar's hours on every day.
pub proof fn hours_read_back(
  calendar: Calendar,
  before: Map<Day, Hours>,
  exported: [Change],
  after: Map<Day, Hours>,
) {
  require every new: NewHours { exported.has(:hours(new)) == are_new(calendar, before, new) }
  require hours_follow(exported, before, after)

  claim every day: Day { told_hours(calendar, after, day) == calendar.hours_on(day) }

  prove every change in exported {
    if change is :hours(new) { are_new(calendar, before, new) }
  }

  prove every day: Day { told_hours(calendar, after, day) == calendar.hours_on(day) } by {
    new = NewHours { day, was: told_hours(calendar, before, day), now: calendar.hours_on(day) }
    prove exported.has(:hours(new)) == are_new(calendar, before, new)
  }
}
