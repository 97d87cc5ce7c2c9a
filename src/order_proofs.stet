// Why an export neither repeats nor reorders reserved books.
//
// A book is known by its position in pickups.csv, since its id may be shared with another branch's.
part of county

pub spec fn lists_of(branches: Branches) -> [Records] { branches.map(branch => branch.lists.value) }

spec fn has_book(branches: Branches, position: Size) -> Bool {
  any branch in branches {
    any pickup in branch.lists.pickups { pickup.position == position }
  }
}

pub spec fn have_same_books(these: Branches, those: Branches) -> Bool {
  every position: Size { has_book(these, position) == has_book(those, position) }
}

spec fn has_no_repeats(shelves: Shelves) -> Bool {
  every name: Text {
    if shelves.get(name) is some(shelf) { shelf.all_distinct(pickup => pickup.position) }
  }
}

proof fn export_keeps_order(
  before: Branches,
  scope: Scope,
  told: [Records],
  shelves: Shelves,
  now: Branches,
) {
  require is_export(before, scope, told, shelves, now) and records.are_in_order(told)
  require every branch in now { branch.lists.are_pickups_in_order() }

  claim records.are_in_order(lists_of(now))

  prove every a, one in now {
    every b, other in now {
      a == b or records.are_apart(one.lists.pickups, other.lists.pickups)
    }
  } by {
    prove every held in one.lists.pickups {
      every same in other.lists.pickups {
        if held.position == same.position { one.name == other.name }
      }
    } by {
      is_on_one_shelf(before, scope, told, shelves, one.name, held, other.name, same)
    }
  }
}

proof fn is_on_one_shelf(
  branches: Branches,
  scope: Scope,
  told: [Records],
  shelves: Shelves,
  name: Text,
  held: Pickup,
  other_name: Text,
  same: Pickup,
) {
  require are_shelved(shelves, branches, scope, told, branches.size) and records.are_in_order(told)
  require is_on_shelf(shelves, name, held) and is_on_shelf(shelves, other_name, same)
  require held.position == same.position

  claim name == other_name
}

proof fn export_keeps_books(
  before: Branches,
  scope: Scope,
  told: [Records],
  shelves: Shelves,
  now: Branches,
) {
  require is_export(before, scope, told, shelves, now) and takes_nothing_back(now, before)

  claim have_same_books(now, before)

  prove every branch in now {
    every held in branch.lists.pickups { has_book(before, held.position) }
  } by {
    prove is_on_shelf(shelves, branch.name, held)
  }
}
