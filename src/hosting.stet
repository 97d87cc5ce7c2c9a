// Which reserved books a closed branch sends to a neighbor.
import ./days { Day }

// A book whose wait starts on `was` reaches the shelf of the branch called `to` on `now`.
pub data Transfer { id: Text, was: Day, now: Day, to: Text } where was <= now
