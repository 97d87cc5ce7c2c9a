// One branch of the county library.
import ./calendar { Calendar, Exception }

pub type Branch { pub readonly name: Text, pub readonly calendar: Calendar }

pub fn Branch.new(name: Str, take calendar: Calendar) -> Branch { Branch { name, calendar } }

pub fn Branch.with_exception(self, added: Exception) -> Branch {
  @with_exceptions(@calendar.exceptions + [added])
}

pub fn Branch.without_exception(self, at: Size) -> Branch {
  require at < @calendar.exceptions.size

  @with_exceptions(@calendar.exceptions[..at] + @calendar.exceptions[at + 1..])
}

fn Branch.with_exceptions(self, take exceptions: List<Exception>) -> Branch {
  Branch.new(@name, Calendar { ..@calendar, exceptions })
}

// The screen copies its state for every key, so the copies share each branch.
pub type Branches = List<Frozen<Branch>> where it.size > 0
