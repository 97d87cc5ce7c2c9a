// The differences between what people have been told and the preview.
import ./calendar { Calendar }
import ./days { Day }
import ./hours { Hours }
import ./moves { Dates }
import ./records { Records }

pub table Kind | title: Str {
  due          | "Due date"
  pickup       | "Pickup"
  van          | "Van load"
  extra_van    | "Extra van"
}

pub data Move { kind: Kind, id: Text, was: Day, now: Day } where was < now

pub data NewHours { day: Day, was: Hours, now: Hours }

pub type Change = hours(NewHours) | move(Move)

pub fn list(calendar: Calendar, lists: Records, dates: Dates) -> List<Change> {
  var found = new_hours(calendar, lists.announced)
  for at, run in lists.vans {
    now = dates.deliveries[at]
    kind: Kind = if lists.vans.any(listed => listed.day == now) { :van } else { :extra_van }
    add_if_moved(edit found, kind, run.id, run.day, now)
  }

  for at, pickup in lists.pickups {
    add_if_moved(edit found, :pickup, pickup.id, pickup.deadline, dates.deadlines[at])
  }

  for at, checkout in lists.checkouts {
    add_if_moved(edit found, :due, checkout.id, checkout.due, dates.dues[at])
  }

  found
}

fn add_if_moved(edit found: List<Change>, kind: Kind, id: Str, was: Day, now: Day) {
  if now != was { found.push(:move(Move { kind, id, was, now })) }
}

fn new_hours(calendar: Calendar, announced: Map<Day, Hours>) -> List<Change> {
  var touched = Set.of(announced.keys())
  for layer in calendar.exceptions {
    for day in layer.first..=layer.last { touched.add(day) }
  }

  var found = List<Change>()
  for day in touched.keys().sorted() {
    was = announced.get(day) else calendar.usual_hours(day)
    now = calendar.hours_on(day)
    if now != was { found.push(:hours(NewHours { day, was, now })) }
  }

  found
}

// Makes exported changes part of what people have been told. A date only moves if it's still what
// the export says it was, since a newer list may have the change already, or a renewal.
pub fn apply(exported: [Change], edit lists: Records) {
  var new_dates = Map<(Kind, Text, Day), Day>()
  for change in exported {
    match change {
      :hours(new) => lists.announced[new.day] = new.now
      :move(new) => {
        kind: Kind = if new.kind is :extra_van { :van } else { new.kind }
        new_dates[(kind, new.id, new.was)] = new.now
      }
    }
  }

  for edit checkout in lists.checkouts {
    if new_dates.get((:due, checkout.id, checkout.due)) is some(now) { checkout.due = now }
  }

  for edit run in lists.vans {
    if new_dates.get((:van, run.id, run.day)) is some(now) { run.day = now }
  }

  for edit pickup in lists.pickups {
    if new_dates.get((:pickup, pickup.id, pickup.deadline)) is some(now) { pickup.deadline = now }
  }
}

// As in "3 due dates, 1 pickup deadline, 0 van runs".
pub fn summary(all: [Change]) -> Text {
  var dues = 0, pickups = 0, vans = 0
  for change in all {
    :move(moved) = change else continue
    match moved.kind {
      :due => dues += 1
      :pickup => pickups += 1
      :van | :extra_van => vans += 1
    }
  }

  [
    dues.with_noun("due date", "due dates"),
    pickups.with_noun("pickup deadline", "pickup deadlines"),
    vans.with_noun("van run", "van runs"),
  ].join(", ")
}
