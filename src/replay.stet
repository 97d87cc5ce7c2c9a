// Applies the old exports to the lists, so that these have the dates that people have been told.
import ./changes { Change, Move }
import ./exports
import ./lists { ListedBranches }
import ./sources { Sources }
import ./transfers { Transfers }

pub fn apply_exports(
  folder: Path,
  edit seen: Sources,
  last_export: Int,
  sent_books: Transfers,
  edit branches: ListedBranches,
) {
  proved require lists.are_in_order(branches)

  claim lists.are_in_order(branches)

  // A van can be rebooked for a day that it once left, so all of its rows are judged together.
  var van_rows = Map<(Text, Text), List<Move>>()
  for number in 1..=last_export {
    var by_branch = Map<Text, List<Change>>()
    exports.read(
      folder,
      edit seen,
      number,
      name => branches.has(name),
      (name, take change) => {
        if change is :move(moved) and moved.kind is :van | :extra_van {
          van_rows.get_or_insert((name, moved.id), []).push(moved)
          return
        }

        holder = holder_of(change, name, number, sent_books) else return
        by_branch.get_or_insert(holder, []).push(change)
      },
    )

    for name, exported in by_branch {
      edit branch = branches.get(name) else panic("any other name was refused")
      if not branch.has_left() { changes.apply(exported, edit branch.lists) }
    }
  }

  for name, edit branch in branches {
    for edit run in branch.lists.vans {
      rows = van_rows.get((name, run.id)) else continue
      run.day = changes.told_van_day(run.day, rows)
    }
  }
}

// Only a reserved book can be at another branch than the one that its row names.
fn holder_of(change: Change, name: Str, number: Int, sent_books: Transfers) -> Str? {
  if change is :move(moved) and moved.kind is :pickup {
    sent_books.holder(name, moved.id, number)
  } else {
    name
  }
}
