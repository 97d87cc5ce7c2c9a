// One branch's anonymous lists, with the dates that people have been told.
import ./calendar { OpenDays }
import ./days { Day }
import ./hours { Hours }

// What has become of the due date or deadline that the list has for a record.
pub type Listing =
  | current        // It's the date that people have been told.
  | moved          // An export takes the record from it to a later one.
  | disputed(Day)  // It's earlier than an exported date, and no export starts from it.

// The date that the record's next change starts from, if people have been told `told`.
pub fn Listing.start(self, told: Day) -> Day {
  if self is :disputed(listed) { listed } else { told }
}

// The date that the list has, unless an export starts from it.
pub spec fn Listing.unanswered(self, told: Day) -> Day? {
  match self {
    :current => told
    :moved => none
    :disputed(listed) => listed
  }
}

pub data Checkout { id: Text, due: Day, listing: Listing = :current }
  where not (listing is :disputed(listed) and listed >= due)

// A van's stop at this branch, with how many returned books it brings.
pub data VanRun { id: Text, day: Day, returns: u32 }

// A reserved book is on the pickup shelf from some day, or comes with one of the branch's van runs.
pub type Arrival = on_shelf(Day) | by_van(run: Size)

pub data Pickup {
  id: Text,
  arrival: Arrival,
  deadline: Day,
  promised: OpenDays,
  listing: Listing = :current,
  position: Size = 0,           // among all of the county's pickups, as they're listed
  received: Day? = none,        // the day that an export sent it here from another branch
  has_shared_id: Bool = false,  // whether another branch lists a pickup with this id
} where not (listing is :disputed(listed) and listed >= deadline)

// Returns the book as its host has it. Its old branch's vans no longer matter to it.
pub fn Pickup.sent_on(self, day: Day) -> Pickup {
  claim result.received == day and result.promised == @promised and result.deadline == @deadline

  arrival = if @arrival is :by_van(_) { Arrival.on_shelf(day) } else { @arrival }
  Pickup { ..self, arrival, received: day }
}

pub data Records {
  checkouts: List<Checkout> = [],
  vans: List<VanRun> = [],
  pickups: List<Pickup> = [],
  // The hours that were exported for single days. On others, people expect the weekly pattern.
  announced: Map<Day, Hours> = Map(),
}

// The ids of the books, and then the pickups, whose listed dates are disputed.
pub fn Records.disputed_ids(self) -> List<Text> {
  @checkouts.filter(checkout => checkout.listing is :disputed(_)).map(checkout => checkout.id)
    + @pickups.filter(pickup => pickup.listing is :disputed(_)).map(pickup => pickup.id)
}

pub spec fn Records.has_no_disputes(self) -> Bool {
  (every checkout in @checkouts { checkout.listing is not :disputed(_) })
    and every pickup in @pickups { pickup.listing is not :disputed(_) }
}

// Whether these are the same records as `before`, except that some of their dates may be later.
pub spec fn Records.only_postpones(self, before: Records) -> Bool {
  @only_postpones_returns(before)
    and @pickups.size == before.pickups.size
    and every at, was in before.pickups { @pickups[at].only_postpones(was) }
}

pub spec fn Pickup.only_postpones(self, was: Pickup) -> Bool {
  @deadline >= was.deadline
    and was == Pickup { ..self, deadline: was.deadline, listing: was.listing }
}

// The same, of just the checkouts and the van runs.
pub spec fn Records.only_postpones_returns(self, before: Records) -> Bool {
  @checkouts.size == before.checkouts.size
    and @vans.size == before.vans.size
    and (every at, was in before.checkouts {
      @checkouts[at].due >= was.due
        and was == Checkout { ..@checkouts[at], due: was.due, listing: was.listing }
    })
    and every at, was in before.vans {
      @vans[at].day >= was.day and was == VanRun { ..@vans[at], day: was.day }
    }
}

// Whether the pickups are in the order that they're listed in, with none repeated.
pub spec fn Records.are_pickups_in_order(self) -> Bool {
  every a, one in @pickups {
    every b, other in @pickups { a >= b or one.position < other.position }
  }
}

// Whether no book is in both lists.
pub spec fn are_apart(these: [Pickup], those: [Pickup]) -> Bool {
  every one in these {
    every other in those { one.position != other.position }
  }
}

// Whether each branch has its books in the order of pickups.csv, and no book is at two branches.
pub spec fn are_in_order(county: [Records]) -> Bool {
  every a, one in county {
    one.are_pickups_in_order()
      and every b, other in county { a == b or are_apart(one.pickups, other.pickups) }
  }
}

pub spec fn Records.has_unique_ids(self) -> Bool {
  (every a, one in @checkouts {
    every b, other in @checkouts { a == b or one.id != other.id }
  })
    and (every a, one in @vans {
      every b, other in @vans { a == b or one.id != other.id }
    })
    and every a, one in @pickups {
      every b, other in @pickups { a == b or one.id != other.id }
    }
}
