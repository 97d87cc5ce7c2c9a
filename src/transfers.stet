// The reserved books that old exports sent to a host. A newer list may have one under either
// branch, and its rows are under the sender at first and the host later, so both need looking up.
import ./days { Day }
import ./exports
import ./sheet { BadRow }
import ./sources { Sources }

// A transfer in the export that has this `number`.
pub data Sent { from: Text, to: Text, day: Day, number: Int }

// The outer key is a branch's name, and the inner one a book's id. A tuple for a key would copy
// both for every row that's looked up.
type ByBook = Map<Text, Map<Text, Sent>>

fn look_up(books: ByBook, branch: Str, id: Str) -> read Sent? { (try books.get(branch)).get(id) }

fn put(edit books: ByBook, branch: Str, id: Str, sent: Sent) {
  books.get_or_insert(branch, Map())[id] = sent
}

pub type Transfers {
  // If several books with one id have come to a branch or left it, the newest counts.
  at_either_branch: ByBook,
  // These two only have the books that pickups.csv still lists.
  arrivals: ByBook = Map(),
  departures: ByBook = Map(),
}

pub fn read(
  folder: Path,
  edit seen: Sources,
  last_export: Int,
  is_branch: fn(Str) -> Bool,
) -> Transfers {
  var found: ByBook = Map()
  for number in 1..=last_export {
    if not exports.may_have_transfers(folder, number) { continue }
    exports.read(folder, edit seen, number, is_branch, (from, change) => {
      :transfer(transfer) = change else return
      sent = Sent { from, to: transfer.to, day: transfer.now, number }
      put(edit found, sent.from, transfer.id, sent)
      put(edit found, sent.to, transfer.id, sent)
    })
  }

  Transfers { at_either_branch: found }
}

// Returns the transfer of the book that pickups.csv has under this branch, if it was sent.
pub fn Transfers.find(self, listed_at: Str, id: Str) -> Sent? {
  look_up(@at_either_branch, listed_at, id)
}

// Records that pickups.csv lists this sent book, and fails if it has done so before.
pub fn Transfers.record_listing(edit self, id: Str, sent: Sent) {
  if look_up(@arrivals, sent.to, id) is not none {
    fail BadRow { reason: "{id} is listed twice, since {sent.from} sent it to {sent.to}" }
  }

  put(edit @arrivals, sent.to, id, sent)
  put(edit @departures, sent.from, id, sent)
}

// Export `number` has a row for the pickup `id` at `branch`. Returns the branch that has that book
// now, or none if it's no longer listed.
pub fn Transfers.holder(self, branch: Str, id: Str, number: Int) -> Str? {
  arrival = look_up(@arrivals, branch, id)

  // The book had been sent to this branch by then, and a book is only sent once.
  if arrival is some(sent) and sent.number <= number { return branch }

  // The book was this branch's own, and that export or another has sent it to a host.
  if look_up(@departures, branch, id) is some(sent) { return sent.to }

  // The listed book only came later, so the row is about an earlier one that had its id.
  if arrival is not none { return none }

  // No transfer involves it.
  branch
}
