// Reads the four lists that the supervisor supplies: the hours, checkouts, van runs and pickups.
import csv
import time
import ./calendar { OpenDays }
import ./hours { Hours }
import ./plan { Plan }
import ./records { Arrival, Checkout, Pickup, Records, VanRun }
import ./sheet { BadRow, Problem }
import ./sources { File, Sources }
import ./transfers { Sent, Transfers }

data HoursRow is csv.Csv {
  branch: Text,
  mon: Hours,
  tue: Hours,
  wed: Hours,
  thu: Hours,
  fri: Hours,
  sat: Hours,
  sun: Hours,
}

data CheckoutRow is csv.Csv { id: Id, branch: Text, due: time.Date }

data VanRow is csv.Csv { id: Id, branch: Text, date: time.Date, returns: u32 }

data PickupRow is csv.Csv {
  id: Id,
  branch: Text,
  ready: time.Date?,
  van: Text?,
  deadline: time.Date,
  open_days: OpenDays,
}

type Id = Text where not it.is_empty(), "can't be blank"

// What has been read so far for one branch. Each of the `_ids` gives an id's position in its list.
pub type ListedBranch {
  pub plan: Plan,
  pub lists: Records = Records {},
  checkout_ids: Map<Text, Size> = Map(),
  van_ids: Map<Text, Size> = Map(),
  pickup_ids: Map<Text, Size> = Map(),
}

pub fn ListedBranch.has_left(self) -> Bool { @plan.weekly.all(day => day is :closed) }

// By their names, in the order of hours.csv.
pub type ListedBranches = Map<Text, ListedBranch>

pub spec fn records_of(branches: ListedBranches) -> [Records] {
  branches.map((_, branch) => branch.lists)
}

// Whether the branches have no pickups but the first `count` that are listed.
pub spec fn are_read_up_to(branches: ListedBranches, count: Int) -> Bool {
  every _, branch in branches {
    every pickup in branch.lists.pickups { pickup.position < count }
  }
}

// Returns the branch that a row of a list, or an exception, names.
pub fn open_branch(branches: ListedBranches, name: Str) -> edit ListedBranch fails BadRow {
  edit branch = branches.get(name) else fail BadRow { reason: "hours.csv has no branch \"{name}\"" }
  if branch.has_left() {
    fail BadRow { reason: "hours.csv marks \"{name}\" as having left" }
  }

  branch
}

pub fn read_hours(folder: Path, edit seen: Sources) -> ListedBranches {
  claim if succeeds { are_read_up_to(result, 0) }

  var branches = Map<Text, ListedBranch>()
  sheet.each_row<HoursRow>(folder, File { name: "hours.csv" }, edit seen, row => {
    weekly = [row.mon, row.tue, row.wed, row.thu, row.fri, row.sat, row.sun]
    if branches.has(row.branch) { fail BadRow { reason: "{row.branch} is listed twice" } }
    branches[row.branch] = ListedBranch { plan: Plan { weekly } }
  })

  if branches.is_empty() { fail Problem { message: "hours.csv lists no branches" } }
  if branches.all((_, branch) => branch.has_left()) {
    fail Problem { message: "hours.csv needs at least one branch that still opens" }
  }

  branches
}

pub fn read_checkouts(folder: Path, edit seen: Sources, edit branches: ListedBranches) {
  claim if are_read_up_to(old branches, 0) { are_read_up_to(branches, 0) }

  sheet.each_row<CheckoutRow>(folder, File { name: "checkouts.csv" }, edit seen, row => {
    edit branch = open_branch(edit branches, row.branch)
    register(edit branch.checkout_ids, row.id)
    branch.lists.checkouts.push(Checkout { id: row.id, due: row.due.day_number() })
  })
}

pub fn read_vans(folder: Path, edit seen: Sources, edit branches: ListedBranches) {
  claim if are_read_up_to(old branches, 0) { are_read_up_to(branches, 0) }

  sheet.each_row<VanRow>(folder, File { name: "vans.csv" }, edit seen, row => {
    edit branch = open_branch(edit branches, row.branch)
    register(edit branch.van_ids, row.id)
    branch.lists.vans.push(VanRun { id: row.id, day: row.date.day_number(), returns: row.returns })
  })
}

// A book that an export has sent goes in its host's list, whichever branch the file has it under.
pub fn read_pickups(
  folder: Path,
  edit seen: Sources,
  edit sent_books: Transfers,
  edit branches: ListedBranches,
) {
  proved require are_read_up_to(branches, 0)

  claim if succeeds { records.are_in_order(records_of(branches)) }

  var position = 0, listings = Map<Text, Int>()
  sheet.each_row<PickupRow>(folder, File { name: "pickups.csv" }, edit seen, row => {
    invariant records.are_in_order(records_of(branches)) and are_read_up_to(branches, position)

    edit branch = open_branch(edit branches, row.branch)
    register(edit branch.pickup_ids, row.id)
    pickup = Pickup {
      id: row.id,
      arrival: arrival_of(row, branch.van_ids),
      deadline: row.deadline.day_number(),
      promised: row.open_days,
      position,
    }

    position += 1
    listings.increment(row.id)
    if sent_books.find(row.branch, row.id) is some(sent) {
      give_to_host(pickup, row.branch, sent, edit branches)
      sent_books.record_listing(row.id, sent)
    } else {
      branch.lists.pickups.push(pickup)
    }
  })

  for _, edit branch in branches {
    invariant records.are_in_order(records_of(branches))

    mark_shared_ids(edit branch.lists.pickups, listings)
  }
}

// `listings` counts the county's pickups that have each id.
fn mark_shared_ids(edit pickups: List<Pickup>, listings: Map<Text, Int>) {
  claim pickups.size == (old pickups).size
  claim every at, was in old pickups { pickups[at].position == was.position }

  for edit pickup in pickups { pickup.has_shared_id = listings[pickup.id] > 1 }
}

fn give_to_host(pickup: Pickup, listed_at: Str, sent: Sent, edit branches: ListedBranches) {
  proved require records.are_in_order(records_of(branches))
    and are_read_up_to(branches, pickup.position)

  claim records.are_in_order(records_of(branches)) and are_read_up_to(branches, pickup.position + 1)

  edit host = branches[sent.to]
  if host.has_left() {
    fail BadRow {
      reason: "{pickup.id} was sent to \"{sent.to}\", which hours.csv marks as having left",
    }
  }

  host.lists.pickups.push(
    if listed_at == sent.to {
      Pickup { ..pickup, received: sent.day }
    } else {
      pickup.sent_on(sent.day)
    }
  )
}

fn arrival_of(row: PickupRow, van_ids: Map<Text, Size>) -> Arrival {
  claim if succeeds {
    match result {
      :on_shelf(day) => row.ready is some(ready) and day == ready.day_number()
      :by_van(run) => row.van is some(van) and van_ids.get(van) == run
    }
  }

  match (row.ready, row.van) {
    (some(ready), none) => :on_shelf(ready.day_number())
    (none, some(van)) => {
      run = van_ids.get(van) else fail BadRow { reason: "no van run {van} goes to {row.branch}" }
      :by_van(run)
    }
    else => fail BadRow { reason: "give either a ready date or a van" }
  }
}

// An export names each record by its id, so two records can't share one.
fn register(edit ids: Map<Text, Size>, id: Str) {
  if ids.has(id) { fail BadRow { reason: "{id} is listed twice" } }
  ids[id] = ids.size
}
