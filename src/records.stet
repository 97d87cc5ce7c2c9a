// One branch's anonymous lists, with the dates that people have been told.
import ./days { Day }

pub data Checkout { id: Text, due: Day }

pub data Records { checkouts: List<Checkout> = [] }
