// What an export does to the county: its dates become the told ones, and sent books change shelves.
//
// shelving_proofs, order_proofs and pending_proofs say why `after_export` keeps its claims.
part of county

// The branches that an export is for.
pub type Scope = all | only(row: Size)

pub fn Scope.has(self, row: Int) -> Bool {
  match self {
    :all => true
    :only(chosen) => row == chosen
  }
}

pub fn has_transfers(branches: Branches, scope: Scope = :all) -> Bool {
  for row, branch in branches {
    if scope.has(row) and branch.sent_count() > 0 { return true }
  }

  false
}

// Once they're exported, the previewed dates are the ones that people have been told, and each book
// that was sent is its host's. A branch outside the scope only gains the books that are sent to it.
pub fn after_export(branches: Branches, scope: Scope) -> Branches {
  proved require are_in_step(branches)
  proved require has_unique_names(branches)
  proved require records.are_in_order(lists_of(branches))

  claim takes_nothing_back(result, branches) and are_told(result, branches, scope)
  claim leaves_others_pending(result, branches, scope)
  claim records.are_in_order(lists_of(result)) and have_same_books(result, branches)
  claim are_in_step(result)
  claim every row, was in branches {
    result[row].name == was.name
      and result[row].plan == was.plan
      and if scope.has(row) {
        every day: Day {
          changes.told_hours(was.calendar, result[row].lists.announced, day)
            == was.calendar.hours_on(day)
        }
      }
  }

  told = List.filled_by(branches.size, row => {
    if scope.has(row) { branches[row].told_lists() } else { branches[row].lists.value }
  })

  shelves = shelve(branches, scope, told)
  var exported = List<Frozen<Branch>>()
  spec all_told = told
  for row, lists in take told {
    invariant exported.size == row and every done in 0..row {
      is_exported(exported[done].value, branches[done].value, all_told[done], shelves)
    }

    exported.push(Frozen.of(with_shelf(branches[row].value, lists, shelves)))
  }

  proof export_keeps_its_word(branches, scope, all_told, shelves, exported)
  proof export_spares_others(branches, scope, all_told, shelves, exported)
  proof export_keeps_order(branches, scope, all_told, shelves, exported)
  proof export_keeps_books(branches, scope, all_told, shelves, exported)
  exported
}

// The reserved books, by the name of the branch where they end up.
type Shelves = Map<Text, List<Pickup>>

fn shelve(branches: Branches, scope: Scope, told: [Records]) -> Shelves {
  require told.size == branches.size
  proved require records.are_in_order(told)

  claim are_shelved(result, branches, scope, told, branches.size)
  claim has_no_repeats(result)

  var shelves = Map<Text, List<Pickup>>()
  for row, branch in branches {
    invariant are_shelved(shelves, branches, scope, told, row) and has_no_repeats(shelves)

    shelve_from(branch.value, scope.has(row), told[row].pickups, edit shelves)
  }

  shelves
}

fn shelve_from(branch: Branch, sends: Bool, pickups: [Pickup], edit shelves: Shelves) {
  proved require has_no_repeats(shelves) and pickups.all_distinct(pickup => pickup.position)
  proved require every name: Text, held: Pickup {
    if is_on_shelf(shelves, name, held) {
      every pickup in pickups { pickup.position != held.position }
    }
  }

  claim has_no_repeats(shelves)
  claim every name: Text, held: Pickup {
    is_on_shelf(shelves, name, held)
      == (is_on_shelf(old shelves, name, held) or ends_up(branch, sends, pickups, name, held))
  }

  for at, pickup in pickups {
    invariant has_no_repeats(shelves)
    invariant every name: Text, held: Pickup {
      is_on_shelf(shelves, name, held)
        == (is_on_shelf(old shelves, name, held)
          or ends_up(branch, sends, pickups[..at], name, held))
    }

    if sends and branch.dates.places[at] is :sent(transfer) {
      shelves.get_or_insert(transfer.to, []).push(pickup.sent_on(transfer.now))
    } else {
      shelves.get_or_insert(branch.name, []).push(pickup)
    }
  }
}

fn with_shelf(was: Branch, take lists: Records, shelves: Shelves) -> Branch {
  claim is_exported(result, was, old lists, shelves)
  claim if has_no_repeats(shelves) { result.lists.are_pickups_in_order() }

  lists.pickups = (shelves.get(was.name) else []).sorted_by(pickup => pickup.position)
  Branch.new(was.name, was.plan, was.hosts, Frozen.of(lists)) catch _ {
    panic("every date is on an open day already")
  }
}
