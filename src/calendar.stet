// When one branch is open: a weekly pattern, with exceptions layered over it.
import ./days { Day }
import ./hours { Hours }

pub type OpenDays = Int where it >= 1

// Replaces the hours from `first` to `last`, inclusive. If `hours` is closed, it's a closure,
// and the books that it displaces are shared among `spread` open days.
pub data Exception {
  first: Day,
  last: Day,
  hours: Hours,
  spread: OpenDays = 1,
  host: Text? = none,  // the name of the branch that takes a closure's reserved books
} where first <= last and (host is none or hours is :closed)

pub fn Exception.covers(self, day: Day) -> Bool { @first <= day <= @last }

pub spec fn Exception.is_same_but_for_spread(self, other: Exception) -> Bool {
  @first == other.first and @last == other.last and @hours == other.hours and @host == other.host
}

pub data Calendar {
  weekly: [Hours; 7],                // Monday first
  exceptions: List<Exception> = [],  // Where they overlap, the later one wins.
}

pub fn Calendar.usual_hours(self, day: Day) -> Hours { @weekly[days.weekday(day)] }

pub fn Calendar.hours_on(self, day: Day) -> Hours {
  claim if @exceptions.all(layer => day < layer.first or day > layer.last) {
    result == @usual_hours(day)
  }

  claim every at, layer in @exceptions {
    if layer.first <= day <= layer.last
        and every above in at + 1..@exceptions.size { not @exceptions[above].covers(day) } {
      result == layer.hours
    }
  }

  top = @top_exception(day, day) else return @usual_hours(day)
  @exceptions[top].hours
}

pub fn Calendar.is_open(self, day: Day) -> Bool { @hours_on(day) is :open(_) }

pub fn Calendar.has_host(self, name: Str) -> Bool { @exceptions.any(layer => layer.host == name) }

// Returns the first open day from `from` on, or none if dates run out first.
pub fn Calendar.next_open(self, from: Day) -> Day? {
  claim match result {
    some(found) => found >= from
      and @is_open(found)
      and every day in from..found { not @is_open(day) }
    none => every day in from..=days.latest { not @is_open(day) }
  }

  for day in from..=days.latest {
    if @is_open(day) { return day }
  }

  none
}

// Returns the position of the top exception among those that touch these days.
pub fn Calendar.top_exception(self, first: Day, last: Day) -> Size? {
  @exceptions.find_last_where(layer => layer.first <= last and first <= layer.last)
}

// Returns the first `count` open days from `from` on, or fewer if dates run out.
pub fn Calendar.open_days(self, from: Day, count: Int) -> List<Day> {
  claim every day in result { day >= from and @is_open(day) }
  claim if count >= 1 and @is_open(from) { result.first() == from }

  var found = List<Day>()
  for day in from..=days.latest {
    if found.size >= count { break }
    if @is_open(day) { found.push(day) }
  }

  found
}

// Returns the first of the closed days that lead up to `reopening`, or that day if there are none.
pub fn Calendar.closed_since(self, reopening: Day) -> Day {
  var since = reopening
  while since > days.earliest and not @is_open(since - 1) { since -= 1 }
  since
}

// Returns the positions of the closures that touch the closed days just before `reopening`.
pub fn Calendar.closures_before(self, reopening: Day) -> List<Size> {
  since = @closed_since(reopening)
  var found = List<Size>()
  for at, layer in @exceptions {
    if layer.hours is :closed and max(layer.first, since) <= min(layer.last, reopening - 1) {
      found.push(at)
    }
  }

  found
}

// Returns the next open day, if it's the one that ends a closure.
pub fn Calendar.reopening_from(self, day: Day) -> Day? {
  next = try @next_open(day)
  if @closures_before(next).is_empty() { none } else { next }
}

// Where several closures share a reopening, the widest spread applies.
pub fn Calendar.spread_at(self, reopening: Day) -> OpenDays {
  @closures_before(reopening).map(at => @exceptions[at].spread).max() else 1
}

pub type Direction = widen | narrow

// Changes, by one open day, the spread for the reopening that follows `day`, if there is one. Where
// several closures share that, only one is widened: the one on `day`, or else the newest.
pub fn Calendar.change_spread(edit self, day: Day, direction: Direction) {
  claim @weekly == old @weekly and @exceptions.size == (old @exceptions).size
  claim every at, was in old @exceptions { @exceptions[at].is_same_but_for_spread(was) }

  reopening = @reopening_from(day) else return
  closures = @closures_before(reopening)
  spread = @spread_at(reopening)
  match direction {
    :widen => {
      owner =
        closures.max_by(at => (@exceptions[at].covers(day), at)) else panic("there's a closure")
      @exceptions[owner].spread = spread.checked_add(1) else return
    }
    :narrow => if spread > 1 {
      for at in closures {
        @exceptions[at].spread = min(@exceptions[at].spread, spread - 1)
      }
    }
  }
}

// How many days from `first` to `last`, inclusive, are open.
pub spec fn Calendar.open_count(self, first: Day, last: Day) -> Int {
  claim result >= 0
  decreases max(last - first, 0)

  if last < first { return 0 }
  (if last == first { 0 } else { @open_count(first, last - 1) })
    + if @is_open(last) { 1 } else { 0 }
}

pub proof fn Calendar.count_grows(self, first: Day, sooner: Day, later: Day) {
  require sooner <= later

  claim @open_count(first, sooner) <= @open_count(first, later)
  decreases later - sooner

  if sooner < later { @count_grows(first, sooner, later - 1) }
}

// Returns the `n`th open day, counting from `from`, or none if dates run out first.
pub fn Calendar.nth_open(self, from: Day, n: Int) -> Day? {
  require n >= 1

  claim if result is some(found) {
    found >= from
      and @open_count(from, found) == n
      and every day in from..found { @open_count(from, day) < n }
  }

  var count = 0
  for day in from..days.latest + 1 {
    invariant count < n and count == if day == from { 0 } else { @open_count(from, day - 1) }

    if @is_open(day) { count += 1 }
    if count == n { return day }
  }

  none
}
