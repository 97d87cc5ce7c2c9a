// Which reserved books a closed branch sends to a neighbor.
import ./calendar { Calendar }
import ./days { Day }
import ./records { Pickup }

// All that one branch needs to know about another.
pub data Neighbor { name: Text, calendar: Calendar }

// A book whose wait starts on `was` reaches the shelf of the branch called `to` on `now`.
pub data Transfer { id: Text, was: Day, now: Day, to: Text } where was <= now

pub type Place =
  | stays
  | stays_for_id  // It would be sent, but another branch lists a pickup with its id.
  | sent(Transfer)

// Whether the top exception on `day` is a closure whose host is `host`, and that's open.
pub spec fn takes_books(calendar: Calendar, host: Neighbor, day: Day) -> Bool {
  host.calendar.is_open(day) and any at, layer in calendar.exceptions {
    layer.covers(day)
      and layer.hours is :closed
      and layer.host == host.name
      and every above in at + 1..calendar.exceptions.size {
        not calendar.exceptions[above].covers(day)
      }
  }
}

// Whether a book that waits from `first` to `last` goes on the first day that it can, if any.
pub spec fn is_right_place(
  calendar: Calendar,
  hosts: [Neighbor],
  pickup: Pickup,
  first: Day,
  last: Day,
  place: Place,
) -> Bool {
  can_go = pickup.received is none and any day in first..=last {
    any host in hosts { takes_books(calendar, host, day) }
  }

  match place {
    :stays => not can_go
    :stays_for_id => can_go and pickup.has_shared_id
    :sent(transfer) => pickup.received is none
      and not pickup.has_shared_id
      and transfer.id == pickup.id
      and transfer.was == first
      and transfer.now <= last
      and (any host in hosts {
        host.name == transfer.to and takes_books(calendar, host, transfer.now)
      })
      and every day in first..transfer.now {
        every host in hosts { not takes_books(calendar, host, day) }
      }
  }
}

// The book's wait is from `first` to `last`, inclusive.
pub fn place(
  calendar: Calendar,
  hosts: [Neighbor],
  pickup: Pickup,
  first: Day,
  last: Day,
) -> Place {
  claim is_right_place(calendar, hosts, pickup, first, last, result)

  if hosts.is_empty() or pickup.received is not none { return :stays }
  for day in first..=last {
    host = open_host(calendar, hosts, day) else continue
    if pickup.has_shared_id { return :stays_for_id }
    return :sent(Transfer { id: pickup.id, was: first, now: day, to: host.name })
  }

  :stays
}

fn open_host(calendar: Calendar, hosts: [Neighbor], day: Day) -> read Neighbor? {
  name = try calendar.exceptions[try calendar.top_exception(day, day)].host
  hosts.first_where(host => host.name == name and host.calendar.is_open(day))
}
