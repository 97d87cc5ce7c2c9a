import ./fixtures { closure, jan, opening, six_days }
import ./plan { Step }
import ./records { Records }

// Each is before the closure from the 13th to the 19th, inside it or after it.
const choices: List<Step> = [
  :layer(closure(11, 12)),
  :layer(closure(19, 21)),
  :layer(closure(22, 22)),
  :layer(opening(14, 14)),
  :spread(jan(12), :widen),
  :spread(jan(15), :widen),
  :spread(jan(15), :narrow),
  :spread(jan(18), :widen),
  :spread(jan(18), :narrow),
  :spread(jan(20), :widen),
]

type Choice = Int where 0 <= it < choices.size
type Choices = List<Choice> where it.size <= 8

// Reopens on the 18th, after the 13th to the 16th were exported as closed.
fn reopened(steps: [Step]) -> Plan {
  var lists = Records {}
  for day in 13..=16 { lists.announced[jan(day)] = :closed }
  branch = Branch.new("Eastside", Plan { weekly: six_days().weekly, steps }, [], Frozen.of(lists))
  plan_for(branch, jan(18), jan(18), jan(18)) else panic("the closure would be removed")
}

test "whatever else was pressed, the new reopening has the old one's spread, and no edit is lost" (
  before: Choices,
  after: Choices,
) {
  (earlier, later) = (before.map(at => choices[at]), after.map(at => choices[at]))
  steps = earlier + [:layer(closure(13, 19))] + later
  ended = reopened(steps)
  expect ended.steps[..earlier.size] == earlier
  expect ended.steps[earlier.size + 1..steps.size] == later

  was = Plan { ..ended, steps }.calendar().exceptions
  wanted = six_days(was.map(layer => {
    if layer.first == jan(13) { Exception { ..layer, last: jan(17) } } else { layer }
  }))

  now = ended.calendar()
  expect now.spread_at(jan(18)) == wanted.spread_at(jan(18))
  for day in jan(10)..jan(24) { expect now.hours_on(day) == wanted.hours_on(day) }
}

test "a closure keeps a huge spread that came from its neighbor's" {
  wide = Exception { ..closure(20, 21), spread: 1_000_000_000 }
  ended = reopened([:layer(closure(13, 19)), :layer(wide), :spread(jan(19), :widen)])
  expect ended.calendar().spread_at(jan(18)) == 1_000_000_001
}
