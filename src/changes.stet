// The differences between the preview and what people have been told, or a disputed listed date.
part changes_proofs

import ./calendar { Calendar }
import ./days { Day }
import ./hours { Hours }
import ./hosting { Neighbor, Transfer }
import ./moves { Dates }
import ./records { Listing, Records }
import ./van_moves

pub table Kind | title: Str {
  due          | "Due date"
  pickup       | "Pickup"
  van          | "Van load"
  extra_van    | "Extra van"
}

pub data Move { kind: Kind, id: Text, was: Day, now: Day } where was < now

pub data NewHours { day: Day, was: Hours, now: Hours }

pub type Change = hours(NewHours) | move(Move) | transfer(Transfer)

pub fn Change.moves_van(self) -> Bool { self is :move(moved) and moved.kind is :van | :extra_van }

// The hours that people expect on `day`.
pub spec fn told_hours(calendar: Calendar, announced: Map<Day, Hours>, day: Day) -> Hours {
  announced.get(day) else calendar.usual_hours(day)
}

pub spec fn are_new(calendar: Calendar, announced: Map<Day, Hours>, new: NewHours) -> Bool {
  new.was == told_hours(calendar, announced, new.day)
    and new.now == calendar.hours_on(new.day)
    and new.was != new.now
}

// Whether the preview moves one of the records in just this way.
pub spec fn is_previewed(lists: Records, dates: Dates, moved: Move) -> Bool {
  match moved.kind {
    :due => any at, checkout in lists.checkouts {
      checkout.id == moved.id
        and checkout.listing.start(checkout.due) == moved.was
        and dates.dues.get(at) == moved.now
    }
    :pickup => any at, pickup in lists.pickups {
      pickup.id == moved.id
        and pickup.listing.start(pickup.deadline) == moved.was
        and dates.deadlines.get(at) == moved.now
    }
    :van | :extra_van => (moved.kind is :van) == (any run in lists.vans { run.day == moved.now })
      and any at, run in lists.vans {
        run.id == moved.id and run.day == moved.was and dates.deliveries.get(at) == moved.now
      }
  }
}

// Whether `found` has every difference, and nothing else.
pub spec fn is_exact(found: [Change], calendar: Calendar, lists: Records, dates: Dates) -> Bool {
  (every moved: Move { found.has(:move(moved)) == is_previewed(lists, dates, moved) })
    and (every sent: Transfer { found.has(:transfer(sent)) == dates.places.has(:sent(sent)) })
    and every new: NewHours {
      found.has(:hours(new)) == are_new(calendar, lists.announced, new)
    }
}

pub fn list(calendar: Calendar, lists: Records, dates: Dates) -> List<Change> {
  claim is_exact(result, calendar, lists, dates)

  var found = new_hours(calendar, lists.announced)
  for at, run in lists.vans {
    now = dates.deliveries[at]
    kind: Kind = if lists.vans.any(listed => listed.day == now) { :van } else { :extra_van }
    add_if_moved(edit found, kind, run.id, run.day, now)
  }

  for place in dates.places {
    if place is :sent(transfer) { found.push(:transfer(transfer)) }
  }

  for at, pickup in lists.pickups {
    was = pickup.listing.start(pickup.deadline)
    add_if_moved(edit found, :pickup, pickup.id, was, dates.deadlines[at])
  }

  for at, checkout in lists.checkouts {
    was = checkout.listing.start(checkout.due)
    add_if_moved(edit found, :due, checkout.id, was, dates.dues[at])
  }

  prove every moved: Move { found.has(:move(moved)) == is_previewed(lists, dates, moved) }
  found
}

fn add_if_moved(edit found: List<Change>, kind: Kind, id: Str, was: Day, now: Day) {
  if now != was { found.push(:move(Move { kind, id, was, now })) }
}

fn new_hours(calendar: Calendar, announced: Map<Day, Hours>) -> List<Change> {
  claim every change in result { change is :hours(new) and are_new(calendar, announced, new) }
  claim every new: NewHours {
    if are_new(calendar, announced, new) { result.has(:hours(new)) }
  }

  touched = touched_days(calendar, announced)
  var found = List<Change>()
  for at, day in touched {
    invariant every new: NewHours {
      if are_new(calendar, announced, new) and touched[..at].has(new.day) { found.has(:hours(new)) }
    }

    was = announced.get(day) else calendar.usual_hours(day)
    now = calendar.hours_on(day)
    if now != was { found.push(:hours(NewHours { day, was, now })) }
  }

  found
}

// Returns, in order, the days whose hours may not be what people expect.
fn touched_days(calendar: Calendar, announced: Map<Day, Hours>) -> List<Day> {
  claim every day: Day {
    if announced.has(day) or (any layer in calendar.exceptions { layer.covers(day) }) {
      result.has(day)
    }
  }

  var touched = Set.of(announced.keys())
  for at, layer in calendar.exceptions {
    invariant every day: Day {
      if announced.has(day) or (any below in 0..at { calendar.exceptions[below].covers(day) }) {
        touched.has(day)
      }
    }

    spec before = touched
    for day in layer.first..layer.last + 1 {
      invariant every other: Day {
        if before.has(other) or layer.first <= other < day { touched.has(other) }
      }

      touched.add(day)
    }
  }

  touched.keys().sorted()
}

// Whether this moves the record from the date that's listed for it.
pub spec fn Move.applies_to(self, kind: Kind, id: Str, listed: Day) -> Bool {
  @id == id and match @kind {
    :due | :pickup => kind == @kind and listed < @now
    :van | :extra_van => kind is :van and listed == @was
  }
}

// Whether `now` is where the export moves this date, or else is the date unchanged.
pub spec fn follows(exported: [Change], kind: Kind, id: Str, was: Day, now: Day) -> Bool {
  if now == was {
    every change in exported {
      not (change is :move(moved) and moved.applies_to(kind, id, was))
    }
  } else {
    any change in exported {
      change is :move(moved) and moved.applies_to(kind, id, was) and moved.now == now
    }
  }
}

pub spec fn dates_follow(exported: [Change], before: Records, after: Records) -> Bool {
  after.only_postpones(before)
    and (every at, was in before.checkouts {
      follows(exported, :due, was.id, was.due, after.checkouts[at].due)
    })
    and every at, was in before.pickups {
      follows(exported, :pickup, was.id, was.deadline, after.pickups[at].deadline)
    }
}

pub spec fn hours_follow(
  exported: [Change],
  before: Map<Day, Hours>,
  after: Map<Day, Hours>,
) -> Bool {
  every day: Day {
    if any change in exported { change is :hours(new) and new.day == day } {
      any change in exported {
        change is :hours(new) and new.day == day and after.get(day) == new.now
      }
    } else {
      after.get(day) == before.get(day)
    }
  }
}

// Whether nobody's date is earlier than one that the export gave them.
pub spec fn are_honored(exported: [Change], lists: Records) -> Bool {
  every change in exported {
    if change is :move(moved) {
      (every checkout in lists.checkouts {
        if moved.kind is :due and checkout.id == moved.id { checkout.due >= moved.now }
      })
        and every pickup in lists.pickups {
          if moved.kind is :pickup and pickup.id == moved.id { pickup.deadline >= moved.now }
        }
    }
  }
}

// Whether one of the rows takes this record from `listed` to a later date.
pub spec fn corrects(rows: [Change], kind: Kind, id: Str, listed: Day) -> Bool {
  any change in rows {
    change is :move(moved) and moved.kind == kind and moved.id == id and moved.was == listed
  }
}

// Whether each listed date is remembered until an export starts from it, and no longer.
pub spec fn listings_follow(exported: [Change], before: Records, after: Records) -> Bool {
  after.only_postpones(before)
    and (every at, was in before.checkouts {
      after.checkouts[at].listing.unanswered(after.checkouts[at].due)
        == still_unanswered(exported, :due, was.id, was.listing.unanswered(was.due))
    })
    and every at, was in before.pickups {
      after.pickups[at].listing.unanswered(after.pickups[at].deadline)
        == still_unanswered(exported, :pickup, was.id, was.listing.unanswered(was.deadline))
    }
}

pub spec fn still_unanswered(rows: [Change], kind: Kind, id: Str, listed: Day?) -> Day? {
  if corrects(rows, kind, id, try listed) { none } else { listed }
}

// Makes an export's hours, due dates and deadlines part of what people have been told. A newer list
// may have renewed a book, and that stands. But it can't bring a borrower's exported date forward.
// A listed date that would is disputed, until an export starts from it.
//
// The van runs are left to `van_moves.apply`.
pub fn apply(exported: [Change], edit lists: Records) {
  claim lists.only_postpones(old lists) and lists.vans == (old lists).vans
  claim are_honored(exported, lists)
  claim dates_follow(exported, old lists, lists)
  claim listings_follow(exported, old lists, lists)
  claim hours_follow(exported, (old lists).announced, lists.announced)

  for change in exported {
    if change is :hours(new) { lists.announced[new.day] = new.now }
  }

  latest = latest_moves(exported)
  starts = starting_dates(exported)

  // A record that the loops skip has no row to settle its listed date.
  prove every kind: Kind, id: Text, day: Day {
    if corrects(exported, kind, id, day) { latest.has((kind, id)) }
  }

  for edit checkout in lists.checkouts {
    moved = latest.get((:due, checkout.id)) else continue
    listing = listing_after(checkout.listing, checkout.due, moved, starts)
    checkout.due = max(checkout.due, moved.now)
    checkout.listing = listing
  }

  for edit pickup in lists.pickups {
    moved = latest.get((:pickup, pickup.id)) else continue
    listing = listing_after(pickup.listing, pickup.deadline, moved, starts)
    pickup.deadline = max(pickup.deadline, moved.now)
    pickup.listing = listing
  }
}

// The kind, the id and the old date of each move in an export.
type Starts = Set<(Kind, Text, Day)>

// `latest` is the export's latest move of the record, and `told` is its date before that export.
fn listing_after(listing: Listing, told: Day, latest: Move, starts: Starts) -> Listing {
  if listing is :moved { return :moved }
  listed = listing.start(told)
  if starts.has((latest.kind, latest.id, listed)) { return :moved }
  if listed < latest.now { :disputed(listed) } else { listing }
}

fn starting_dates(exported: [Change]) -> Starts {
  claim every kind: Kind, id: Text, day: Day {
    result.has((kind, id, day)) == corrects(exported, kind, id, day)
  }

  var starts = Set<(Kind, Text, Day)>()
  for change in exported {
    if change is :move(moved) { starts.add((moved.kind, moved.id, moved.was)) }
  }

  starts
}

// Returns, for each kind and id, the move with the latest new date.
fn latest_moves(exported: [Change]) -> Map<(Kind, Text), Move> {
  claim every key, moved in result { key == (moved.kind, moved.id) and exported.has(:move(moved)) }
  claim every change in exported {
    if change is :move(moved) {
      result.get((moved.kind, moved.id)) is some(last) and last.now >= moved.now
    }
  }

  var latest = Map<(Kind, Text), Move>()
  for change in exported {
    :move(moved) = change else continue
    if latest.get((moved.kind, moved.id)) is some(other) and other.now >= moved.now { continue }
    latest[(moved.kind, moved.id)] = moved
  }

  latest
}

// As in "3 due dates, 1 pickup deadline, 0 van runs".
pub fn summary(all: [Change]) -> Text {
  var dues = 0, pickups = 0, vans = 0
  for change in all {
    :move(moved) = change else continue
    match moved.kind {
      :due => dues += 1
      :pickup => pickups += 1
      :van | :extra_van => vans += 1
    }
  }

  [
    dues.with_noun("due date", "due dates"),
    pickups.with_noun("pickup deadline", "pickup deadlines"),
    vans.with_noun("van run", "van runs"),
  ].join(", ")
}
