// Loads the county from the files in its folder.
import csv
import time
import ./calendar { OpenDays }
import ./changes { Change, Move }
import ./county { County, Loaded }
import ./export_count
import ./exports { Sent, SentBooks }
import ./hours { Hours }
import ./plan { Plan }
import ./plan_file
import ./records { Arrival, Checkout, Pickup, Records, VanRun }
import ./sheet { BadRow, Problem }
import ./sources { File, Sources }

data HoursRow is csv.Csv {
  branch: Text,
  mon: Hours,
  tue: Hours,
  wed: Hours,
  thu: Hours,
  fri: Hours,
  sat: Hours,
  sun: Hours,
}

data CheckoutRow is csv.Csv { id: Id, branch: Text, due: time.Date }

data VanRow is csv.Csv { id: Id, branch: Text, date: time.Date, returns: u32 }

data PickupRow is csv.Csv {
  id: Id,
  branch: Text,
  ready: time.Date?,
  van: Text?,
  deadline: time.Date,
  open_days: OpenDays,
}

type Id = Text where not it.is_empty(), "can't be blank"

// What has been read so far for one branch. Each of the `_ids` gives an id's position in its list.
type Draft {
  plan: Plan,
  lists: Records = Records {},
  checkout_ids: Map<Text, Size> = Map(),
  van_ids: Map<Text, Size> = Map(),
  pickup_ids: Map<Text, Size> = Map(),
  // The listed books that exports have sent to this branch, and away from it, by their ids.
  sent_here: Map<Text, Sent> = Map(),
  sent_away: Map<Text, Sent> = Map(),
}

fn Draft.has_left(self) -> Bool { @plan.weekly.all(day => day is :closed) }

type Drafts = Map<Text, Draft>

// Whether each branch has its books in the order of pickups.csv, and no book is at two branches.
spec fn are_in_order(drafts: Drafts) -> Bool {
  every name, one in drafts {
    one.lists.are_pickups_in_order() and every other_name, other in drafts {
      name == other_name or records.are_apart(one.lists.pickups, other.lists.pickups)
    }
  }
}

// Whether the drafts have no pickups but the first `count` that are listed.
spec fn are_read_up_to(drafts: Drafts, count: Int) -> Bool {
  every _, draft in drafts {
    every pickup in draft.lists.pickups { pickup.position < count }
  }
}

// Returns the branch that a row of a list, or an exception, names.
fn open_branch(drafts: Drafts, name: Str) -> edit Draft fails BadRow {
  edit draft = drafts.get(name) else fail BadRow { reason: "hours.csv has no branch \"{name}\"" }
  if draft.has_left() {
    fail BadRow { reason: "hours.csv marks \"{name}\" as having left" }
  }

  draft
}

pub fn load(folder: Path) -> County {
  var seen = Sources.new(folder) catch e { fail sheet.problem(e) }
  var drafts = read_hours(folder, edit seen)
  read_checkouts(folder, edit seen, edit drafts)
  read_vans(folder, edit seen, edit drafts)
  last_export = export_count.read(folder)
  sent_books = exports.sent_books(folder, edit seen, last_export, name => drafts.has(name))
  read_pickups(folder, edit seen, sent_books, edit drafts)
  apply_exports(folder, edit seen, last_export, edit drafts)
  read_exceptions(folder, edit seen, edit drafts)
  drafts.retain((_, draft) => not draft.has_left())
  loaded =
    drafts.map((name, draft) => Loaded { name, plan: draft.plan, lists: Frozen.of(draft.lists) })
  County.new(loaded, last_export, seen) catch e { fail Problem { message: e.message() } }
}

fn read_hours(folder: Path, edit seen: Sources) -> Drafts {
  claim if succeeds { are_read_up_to(result, 0) }

  var drafts = Map<Text, Draft>()
  sheet.each_row<HoursRow>(folder, File { name: "hours.csv" }, edit seen, row => {
    weekly = [row.mon, row.tue, row.wed, row.thu, row.fri, row.sat, row.sun]
    if drafts.has(row.branch) { fail BadRow { reason: "{row.branch} is listed twice" } }
    drafts[row.branch] = Draft { plan: Plan { weekly } }
  })

  if drafts.is_empty() { fail Problem { message: "hours.csv lists no branches" } }
  if drafts.all((_, draft) => draft.has_left()) {
    fail Problem { message: "hours.csv needs at least one branch that still opens" }
  }

  drafts
}

fn read_checkouts(folder: Path, edit seen: Sources, edit drafts: Drafts) {
  claim if are_read_up_to(old drafts, 0) { are_read_up_to(drafts, 0) }

  sheet.each_row<CheckoutRow>(folder, File { name: "checkouts.csv" }, edit seen, row => {
    edit draft = open_branch(edit drafts, row.branch)
    register(edit draft.checkout_ids, row.id)
    draft.lists.checkouts.push(Checkout { id: row.id, due: row.due.day_number() })
  })
}

fn read_vans(folder: Path, edit seen: Sources, edit drafts: Drafts) {
  claim if are_read_up_to(old drafts, 0) { are_read_up_to(drafts, 0) }

  sheet.each_row<VanRow>(folder, File { name: "vans.csv" }, edit seen, row => {
    edit draft = open_branch(edit drafts, row.branch)
    register(edit draft.van_ids, row.id)
    draft.lists.vans.push(VanRun { id: row.id, day: row.date.day_number(), returns: row.returns })
  })
}

// A book that an export has sent goes in its host's list, whichever branch the file has it under.
fn read_pickups(folder: Path, edit seen: Sources, sent_books: SentBooks, edit drafts: Drafts) {
  proved require are_read_up_to(drafts, 0)

  claim if succeeds { are_in_order(drafts) }

  var position = 0, listings = Map<Text, Int>()
  sheet.each_row<PickupRow>(folder, File { name: "pickups.csv" }, edit seen, row => {
    invariant are_in_order(drafts) and are_read_up_to(drafts, position)

    edit draft = open_branch(edit drafts, row.branch)
    register(edit draft.pickup_ids, row.id)
    pickup = Pickup {
      id: row.id,
      arrival: arrival_of(row, draft.van_ids),
      deadline: row.deadline.day_number(),
      promised: row.open_days,
      position,
    }

    position += 1
    listings.increment(row.id)
    if sent_books.get((row.branch, row.id)) is some(sent) {
      give_to_host(pickup, row.branch, sent, edit drafts)
    } else {
      draft.lists.pickups.push(pickup)
    }
  })

  for _, edit draft in drafts {
    invariant are_in_order(drafts)

    mark_shared_ids(edit draft.lists.pickups, listings)
  }
}

// `listings` counts the county's pickups that have each id.
fn mark_shared_ids(edit pickups: List<Pickup>, listings: Map<Text, Int>) {
  claim pickups.size == (old pickups).size
  claim every at, was in old pickups { pickups[at].position == was.position }

  for edit pickup in pickups { pickup.has_shared_id = listings[pickup.id] > 1 }
}

fn give_to_host(pickup: Pickup, listed_at: Str, sent: Sent, edit drafts: Drafts) {
  proved require are_in_order(drafts) and are_read_up_to(drafts, pickup.position)

  claim are_in_order(drafts) and are_read_up_to(drafts, pickup.position + 1)

  drafts[sent.from].sent_away[pickup.id] = sent
  edit host = drafts[sent.to]
  if host.has_left() {
    fail BadRow {
      reason: "{pickup.id} was sent to \"{sent.to}\", which hours.csv marks as having left",
    }
  }

  if host.sent_here.has(pickup.id) {
    fail BadRow { reason: "{pickup.id} is listed twice, since {sent.from} sent it to {sent.to}" }
  }

  host.sent_here[pickup.id] = sent
  host.lists.pickups.push(
    if listed_at == sent.to {
      Pickup { ..pickup, received: sent.day }
    } else {
      pickup.sent_on(sent.day)
    }
  )
}

fn arrival_of(row: PickupRow, van_ids: Map<Text, Size>) -> Arrival {
  claim if succeeds {
    match result {
      :on_shelf(day) => row.ready is some(ready) and day == ready.day_number()
      :by_van(run) => row.van is some(van) and van_ids.get(van) == run
    }
  }

  match (row.ready, row.van) {
    (some(ready), none) => :on_shelf(ready.day_number())
    (none, some(van)) => {
      run = van_ids.get(van) else fail BadRow { reason: "no van run {van} goes to {row.branch}" }
      :by_van(run)
    }
    else => fail BadRow { reason: "give either a ready date or a van" }
  }
}

fn read_exceptions(folder: Path, edit seen: Sources, edit drafts: Drafts) {
  proved require are_in_order(drafts)

  claim are_in_order(drafts)

  has_exported_hours = drafts.any((_, draft) => not draft.lists.announced.is_empty())
  plan_file.read(folder, edit seen, has_exported_hours, (name, step) => {
    if step is :layer(layer) and layer.host is some(host) {
      _ = open_branch(drafts, host)
      if host == name { fail BadRow { reason: "{name} can't be its own host" } }
    }

    edit draft = open_branch(edit drafts, name)
    draft.plan.steps.push(step)
  })
}

fn apply_exports(folder: Path, edit seen: Sources, count: Int, edit drafts: Drafts) {
  proved require are_in_order(drafts)

  claim are_in_order(drafts)

  // A van can be rebooked for a day that it once left, so all of its rows are judged together.
  var van_rows = Map<(Text, Text), List<Move>>()
  for number in 1..=count {
    var by_branch = Map<Text, List<Change>>()
    exports.read(
      folder,
      edit seen,
      number,
      name => drafts.has(name),
      (name, take change) => {
        if change is :move(moved) and moved.kind is :van | :extra_van {
          van_rows.get_or_insert((name, moved.id), []).push(moved)
          return
        }

        holder = holder_of(change, name, number, drafts) else return
        by_branch.get_or_insert(holder, []).push(change)
      },
    )

    for name, exported in by_branch {
      edit draft = drafts.get(name) else panic("any other name was refused")
      if not draft.has_left() { changes.apply(exported, edit draft.lists) }
    }
  }

  for name, edit draft in drafts {
    for edit run in draft.lists.vans {
      rows = van_rows.get((name, run.id)) else continue
      run.day = changes.told_van_day(run.day, rows)
    }
  }
}

// Returns the branch that now has the record that export `number` changed at the branch `name`.
fn holder_of(change: Change, name: Str, number: Int, drafts: Drafts) -> Str? {
  :move(moved) = change else return name
  if moved.kind is not :pickup { return name }
  draft = drafts[name]
  arrival = draft.sent_here.get(moved.id)
  if arrival is some(sent) and sent.number <= number { return name }
  if draft.sent_away.get(moved.id) is some(sent) { return sent.to }

  // Before a book was sent here, its id here was another book's.
  if arrival is none { name } else { none }
}

// An export names each record by its id, so two records can't share one.
fn register(edit ids: Map<Text, Size>, id: Str) {
  if ids.has(id) { fail BadRow { reason: "{id} is listed twice" } }
  ids[id] = ids.size
}
