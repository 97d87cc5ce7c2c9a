// Reopening early: first through the files and the screen, and then what becomes of the spread.
import ./fixtures { closure, jan, opening, six_days }
import ./office {
  Desk, choose_central, close_days, down, exported, left, lines_of, list_pickups, right,
}
import ./plan { Step }
import ./records { Records }

with Fs, Disk, FileInfo, FileControl = office.bare_county()

// Types the keys at Eastside on the 13th, where P5 is waiting, and then restarts on `today`.
fn restart_after(keys: Str, today: Int = 18) -> Desk {
  list_pickups(["P5,Eastside,#12,,#18,6"])
  var desk = Desk.new()
  _ = desk.press(keys)
  Desk.new(today)
}

fn saved_rows() -> List<Text> { lines_of("exceptions.csv")[1..] }

test "reopening early leaves the past days closed, so a reader still gets every open day" {
  var desk = restart_after("{close_days(7)}ey")
  expect desk.books() == ["P5 at Eastside until 25"]
  expect desk.press("x")
    .has("The closure at Eastside now ends yesterday, Sun 17 Jan. Past days stay closed.")
  expect saved_rows() == ["Eastside,#13,#17,closed,1"]
  expect desk.state.change_count() == 2 and Desk.new(18).state.change_count() == 2

  _ = desk.press("ey{right}{close_days(7)}")
  expect exported(2)[1..]
    == ["hours,Eastside,#18,closed,09:00-17:00", "hours,Eastside,#19,closed,09:00-17:00"]
  expect desk.books() == ["P5 at Eastside until 29"]
}

test "x removes all of an exported closure from a past day, or if none of it is past" {
  (today, keys) = each((18, left.repeat(4)), (13, right.repeat(5)))
  var desk = restart_after("{close_days(7)}ey", today)
  _ = desk.press("{keys}x")
  expect saved_rows().is_empty() and desk.state.change_count() == 6
}

test "x removes all of a closure that was never exported" {
  var desk = restart_after(close_days(7))
  _ = desk.press("x")
  expect saved_rows().is_empty() and desk.state.change_count() == 0
}

test "an exported closure is whole again after u, or once a draft over it is removed" {
  var desk = restart_after("{close_days(7)}ey")
  _ = desk.press(each("xu", "{left.repeat(3)} ]c{left.repeat(4)}x"))
  expect saved_rows() == ["Eastside,#13,#19,closed,1"] and desk.state.change_count() == 0
}

test "a closure that ends early keeps its host and spread, wherever + and - were pressed" {
  var desk = restart_after("")
  presses = each("++", "{right}++{left}", "{left.repeat(5)}+++{right.repeat(5)}-")
  _ = desk.press("{left.repeat(5)}{close_days(7)}{choose_central}{presses}ey")
  if each(true, false) { desk = Desk.new(18) }
  _ = desk.press("x")
  expect saved_rows() == ["Eastside,#13,#17,closed,3,Central"]
  expect desk.state.current().calendar.spread_at(jan(18)) == 3
}

test "a closure that ends early stays under the hours that were layered over it" {
  var desk = restart_after("{close_days(7)}{left.repeat(4)}h9-12\rey")
  _ = desk.press("x")
  expect saved_rows() == ["Eastside,#13,#17,closed,1", "Eastside,#15,#15,09:00-12:00,1"]
}

test "a selected closure that's already over isn't made longer, and there's nothing to undo" {
  var desk = restart_after(" {right}cey")
  expect desk.press("[ ]x")
    .has("The closure at Eastside had already ended by yesterday. Past days stay closed.")
  expect saved_rows() == ["Eastside,#13,#14,closed,1"]
  expect desk.press("u").has("There's nothing to undo.")
}

test "each selected branch is judged by itself, in one step to undo" {
  var desk = restart_after(" ]{left}aceb{down}eb")  // Mill Road's closure is still a draft.
  before = saved_rows()
  expect desk.press("ax").any(line => line.starts_with("The closure at 2 branches now ends"))
  expect saved_rows() == ["Central,#13,#17,closed,1", "Eastside,#13,#17,closed,1"]
  _ = desk.press("u")
  expect saved_rows() == before and before.size == 3
}

// Each is before the closure from the 13th to the 19th, inside it or after it.
const choices: List<Step> = [
  :layer(closure(11, 12)),
  :layer(closure(19, 21)),
  :layer(closure(22, 22)),
  :layer(opening(14, 14)),
  :spread(jan(12), :widen),
  :spread(jan(15), :widen),
  :spread(jan(15), :narrow),
  :spread(jan(18), :widen),
  :spread(jan(18), :narrow),
  :spread(jan(20), :widen),
]

type Choice = Int where 0 <= it < choices.size
type Choices = List<Choice> where it.size <= 8

// Reopens on the 18th, after the 13th to the 16th were exported as closed.
fn reopened(steps: [Step]) -> Plan {
  var lists = Records {}
  for day in 13..=16 { lists.announced[jan(day)] = :closed }
  branch = Branch.new("Eastside", Plan { weekly: six_days().weekly, steps }, [], Frozen.of(lists))
  plan_for(branch, jan(18), jan(18), jan(18)) else panic("the closure would be removed")
}

test "whatever else was pressed, the new reopening has the old one's spread, and no edit is lost" (
  before: Choices,
  after: Choices,
) {
  (earlier, later) = (before.map(at => choices[at]), after.map(at => choices[at]))
  steps = earlier + [:layer(closure(13, 19))] + later
  ended = reopened(steps)
  expect ended.steps[..earlier.size] == earlier
  expect ended.steps[earlier.size + 1..steps.size] == later

  was = Plan { ..ended, steps }.calendar().exceptions
  wanted = six_days(was.map(layer => {
    if layer.first == jan(13) { Exception { ..layer, last: jan(17) } } else { layer }
  }))

  now = ended.calendar()
  expect now.spread_at(jan(18)) == wanted.spread_at(jan(18))
  for day in jan(10)..jan(24) { expect now.hours_on(day) == wanted.hours_on(day) }
}

test "a closure keeps a huge spread that came from its neighbor's" {
  wide = Exception { ..closure(20, 21), spread: 1_000_000_000 }
  ended = reopened([:layer(closure(13, 19)), :layer(wide), :spread(jan(19), :widen)])
  expect ended.calendar().spread_at(jan(18)) == 1_000_000_001
}
