// Why a date that the lists have lost is always corrected, however many exports there have been.
part of branch

// If a list has my date earlier than I was told, some export, past or pending, takes it from that
// listed date to a later one.
pub proof fn lost_dates_are_corrected(
  listed: Records,
  exports: [List<Change>],
  stages: [Records],
  branch: Branch,
) {
  require is_history(listed, exports, stages)
    and identical(stages[exports.size], branch.lists.value)

  claim every at, checkout in listed.checkouts {
    if checkout.listing is :current and checkout.due < branch.lists.checkouts[at].due {
      any_corrects(exports, :due, checkout.id, checkout.due)
        or changes.corrects(branch.changes, :due, checkout.id, checkout.due)
    }
  }

  claim every at, pickup in listed.pickups {
    if pickup.listing is :current and pickup.deadline < branch.lists.pickups[at].deadline {
      any_corrects(exports, :pickup, pickup.id, pickup.deadline)
        or changes.corrects(branch.changes, :pickup, pickup.id, pickup.deadline)
    }
  }

  listed_dates_are_kept(listed, exports, stages, exports.size)
  changes.disputes_are_pending(
    branch.calendar, branch.hosts, branch.lists.value, branch.dates, branch.changes,
  )
}

// Whether `stages` has the lists as they were read, and then after `changes.apply` of each export.
spec fn is_history(listed: Records, exports: [List<Change>], stages: [Records]) -> Bool {
  stages.size == exports.size + 1
    and identical(stages[0], listed)
    and every n, exported in exports { changes.listings_follow(exported, stages[n], stages[n + 1]) }
}

spec fn any_corrects(exports: [List<Change>], kind: changes.Kind, id: Str, listed: Day) -> Bool {
  any exported in exports { changes.corrects(exported, kind, id, listed) }
}

// After `count` exports, a record still has its listed date, unless an export starts from that.
proof fn listed_dates_are_kept(
  listed: Records,
  exports: [List<Change>],
  stages: [Records],
  count: Int,
) {
  require is_history(listed, exports, stages) and 0 <= count <= exports.size

  spec told = stages[count]
  claim told.only_postpones(listed)
  claim every at, checkout in listed.checkouts {
    if checkout.listing is :current and not any_corrects(exports, :due, checkout.id, checkout.due) {
      told.checkouts[at].listing.unanswered(told.checkouts[at].due) == checkout.due
    }
  }

  claim every at, pickup in listed.pickups {
    if pickup.listing is :current
        and not any_corrects(exports, :pickup, pickup.id, pickup.deadline) {
      told.pickups[at].listing.unanswered(told.pickups[at].deadline) == pickup.deadline
    }
  }

  decreases count

  if count > 0 { listed_dates_are_kept(listed, exports, stages, count - 1) }
}
