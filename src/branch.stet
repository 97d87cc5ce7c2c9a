// One branch of the county library.
import ./calendar { Calendar }

pub type Branch { pub readonly name: Text, pub readonly calendar: Calendar }

pub fn Branch.new(name: Str, take calendar: Calendar) -> Branch { Branch { name, calendar } }

// The screen copies its state for every key, so the copies share each branch.
pub type Branches = List<Frozen<Branch>> where it.size > 0
