// Why a sent book gets its days at its host.
part of county

// My book gets all its promised open days by the real hours of the branch where it ends up, and its
// deadline never comes forward. And no branch that a closure names is overlooked.
pub proof fn hosts_keep_promises(branches: Branches, row: Size) {
  require are_in_step(branches) and row < branches.size

  spec sender = branches[row].value
  claim every at, pickup in sender.lists.pickups {
    if sender.dates.places[at] is :sent(transfer) {
      sender.dates.deadlines[at] >= pickup.deadline and any host in branches {
        host.name == transfer.to
          and host.calendar.is_open(sender.dates.deadlines[at])
          and host.calendar.open_count(transfer.now, sender.dates.deadlines[at]) >= pickup.promised
      }
    }
  }

  claim every layer in sender.calendar.exceptions {
    every host in as_neighbors(branches) { layer.host != host.name or sender.hosts.has(host) }
  }

  prove every neighbor in sender.hosts {
    any host in branches {
      host.name == neighbor.name and host.calendar == neighbor.calendar
    }
  }
}
