// Applies the old exports to the lists, so that these have the dates that people have been told.
import ./changes { Change }
import ./exports
import ./lists { ListedBranches }
import ./records
import ./sources { Sources }
import ./transfers { Transfers }
import ./van_moves

pub fn apply_exports(
  folder: Path,
  edit seen: Sources,
  last_export: Int,
  sent_books: Transfers,
  edit branches: ListedBranches,
) {
  proved require records.are_in_order(lists.records_of(branches))

  claim records.are_in_order(lists.records_of(branches))

  var van_rows = Map<Text, List<Change>>()
  for number in 1..=last_export {
    for name, exported in read_by_holder(folder, edit seen, number, sent_books, branches) {
      edit branch = branches.get(name) else panic("any other name was refused")
      if branch.has_left() { continue }
      changes.apply(exported, edit branch.lists)
      van_rows.get_or_insert(name, []).append(exported.filter(change => change.moves_van()))
    }
  }

  for name, edit branch in branches {
    if van_rows.get(name) is some(rows) { van_moves.apply(rows, edit branch.lists.vans) }
  }
}

// Returns an export's changes, by the name of the branch that has their records now.
fn read_by_holder(
  folder: Path,
  edit seen: Sources,
  number: Int,
  sent_books: Transfers,
  branches: ListedBranches,
) -> Map<Text, List<Change>> {
  var found = Map<Text, List<Change>>()
  exports.read(
    folder,
    edit seen,
    number,
    name => branches.has(name),
    (name, take change) => {
      holder = holder_of(change, name, number, sent_books) else return
      found.get_or_insert(holder, []).push(change)
    },
  )

  found
}

// Only a reserved book can be at another branch than the one that its row names.
fn holder_of(change: Change, name: Str, number: Int, sent_books: Transfers) -> Str? {
  if change is :move(moved) and moved.kind is :pickup {
    sent_books.holder(name, moved.id, number)
  } else {
    name
  }
}
