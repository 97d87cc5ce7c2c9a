// When one branch is open: a weekly pattern, with exceptions layered over it.
import ./days { Day }
import ./hours { Hours }

// Replaces the hours from `first` to `last`, inclusive. If `hours` is closed, it's a closure.
pub data Exception { first: Day, last: Day, hours: Hours } where first <= last

pub fn Exception.covers(self, day: Day) -> Bool { @first <= day <= @last }

pub data Calendar {
  weekly: [Hours; 7],                // Monday first
  exceptions: List<Exception> = [],  // Where they overlap, the later one wins.
}

pub fn Calendar.usual_hours(self, day: Day) -> Hours { @weekly[days.weekday(day)] }

pub fn Calendar.hours_on(self, day: Day) -> Hours {
  claim if @exceptions.all(layer => day < layer.first or day > layer.last) {
    result == @usual_hours(day)
  }

  claim every at, layer in @exceptions {
    if layer.first <= day <= layer.last
        and every above in at + 1..@exceptions.size { not @exceptions[above].covers(day) } {
      result == layer.hours
    }
  }

  top = @top_exception(day, day) else return @usual_hours(day)
  @exceptions[top].hours
}

pub fn Calendar.is_open(self, day: Day) -> Bool { @hours_on(day) is :open(_) }

// Returns the first open day from `from` on, or none if dates run out first.
pub fn Calendar.next_open(self, from: Day) -> Day? {
  claim match result {
    some(found) => found >= from
      and @is_open(found)
      and every day in from..found { not @is_open(day) }
    none => every day in from..=days.latest { not @is_open(day) }
  }

  for day in from..=days.latest {
    if @is_open(day) { return day }
  }

  none
}

// Returns the position of the top exception among those that touch these days.
pub fn Calendar.top_exception(self, first: Day, last: Day) -> Size? {
  @exceptions.find_last_where(layer => layer.first <= last and first <= layer.last)
}
