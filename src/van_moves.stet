// Where people expect a van run, given what has been exported of it. That's worked out in the same
// way after an export and at each start.
//
// Unlike a borrower's date, a run can be rebooked for any day, even one that it once left. So all
// of its rows are judged together, and not an export at a time.
import ./changes { Change, Move }
import ./days { Day }
import ./records { VanRun }

spec fn is_row_of(change: Change, id: Str) -> Bool {
  change is :move(moved) and moved.kind is :van | :extra_van and moved.id == id
}

// Whether each run is where `exported` moves it, if all of its rows start from the day that it had.
// They do if they're one preview's changes.
pub spec fn vans_follow(exported: [Change], before: [VanRun], after: [VanRun]) -> Bool {
  after.size == before.size and every at, was in before {
    if every change in exported {
      if is_row_of(change, was.id) { change is :move(moved) and moved.was == was.day }
    } {
      changes.follows(exported, :van, was.id, was.day, after[at].day)
    }
  }
}

// `exported` has all of the rows since the runs were on these days, the oldest first.
pub fn apply(exported: [Change], edit vans: List<VanRun>) {
  claim vans_follow(exported, old vans, vans)
  claim every at, was in old vans {
    vans[at].day >= was.day and was == VanRun { ..vans[at], day: was.day }
  }

  // A run only moves if one of its rows starts from the day that it had.
  claim every at, was in old vans {
    vans[at].day == was.day or not changes.follows(exported, :van, was.id, was.day, was.day)
  }

  rows = rows_by_run(exported)
  for edit run in vans {
    if rows.get(run.id) is some(own) { run.day = told_day(run.day, own) }
  }
}

fn rows_by_run(exported: [Change]) -> Map<Text, List<Move>> {
  claim every id, rows in result {
    not rows.is_empty()
      and every row in rows { exported.has(:move(row)) and is_row_of(:move(row), id) }
  }

  claim every change in exported {
    if change is :move(moved) and change.moves_van() { result.has(moved.id) }
  }

  var found = Map<Text, List<Move>>()
  for change in exported {
    if change is :move(moved) and change.moves_van() {
      found.get_or_insert(moved.id, []).push(moved)
    }
  }

  found
}

// Returns the day that people expect a van run that's `listed`. `rows` has its exported moves, the
// oldest first. The newest that has the listed day settles it, along with those that follow on.
fn told_day(listed: Day, rows: [Move]) -> Day {
  // A van that's listed on the day that its newest export gave it stays there.
  claim if rows.last()?.now == listed { result == listed }
  claim if rows.last() is some(newest) and newest.was == listed { result == newest.now }
  claim result == listed or (result > listed and rows.any(row => row.was == listed))

  var day = listed
  for row in rows {
    if row.was == listed or row.now == listed or row.was == day { day = row.now }
  }

  day
}
