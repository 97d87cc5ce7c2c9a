// Finds what exporting one branch would make final of another's draft closures.
//
// A host's hours decide when a book is sent, and its deadline. Once those are exported, removing
// the host's closure can't bring back what they would have been without it.
import ./branch { Branch, Branches }
import ./calendar { Calendar }
import ./hosting { Neighbor }
import ./moves

// A reserved book whose rows would be different without a draft closure at `host`.
pub data Dependent { id: Text, host: Text }

pub fn first_dependent(sender: Branch, branches: Branches) -> Dependent? {
  for at, neighbor in sender.hosts {
    host = branches.first_where(other => other.name == neighbor.name) else panic("it's a branch")
    var reopened = copy sender.hosts
    reopened[at].calendar = without_draft_closures(host.value)
    if reopened[at] == neighbor { continue }
    id = first_sent_otherwise(sender, reopened) else continue
    return Dependent { id, host: host.name }
  }

  none
}

// These `hosts` only have more open days, so a book that they don't take has the same rows as now.
fn first_sent_otherwise(sender: Branch, hosts: [Neighbor]) -> Text? {
  (lists, dates) = (sender.lists, sender.dates)
  for at, pickup in lists.pickups {
    (place, deadline) = moves.place_and_deadline(
      sender.calendar, hosts, lists.vans, dates.deliveries, pickup,
    ) catch _ {
      return pickup.id
    }  // It would be sent to a host where dates run out.

    if place is :sent(_) and (place != dates.places[at] or deadline != dates.deadlines[at]) {
      return pickup.id
    }
  }

  none
}

fn without_draft_closures(branch: Branch) -> Calendar {
  (layers, first) = (branch.calendar.exceptions, first_draft(branch))
  openings = layers[first..].filter(layer => layer.hours is :open(_))
  Calendar { ..branch.calendar, exceptions: layers[..first] + openings }
}

// The drafts are the oldest exception that gives a day its pending hours, and all that follow it.
fn first_draft(branch: Branch) -> Size {
  layers = branch.calendar.exceptions
  var first = layers.size
  for change in branch.changes {
    :hours(new) = change else continue
    for at, layer in reverse layers {
      if not layer.covers(new.day) { continue }
      if layer.hours != new.now { break }
      first = min(first, at)
    }
  }

  first
}
