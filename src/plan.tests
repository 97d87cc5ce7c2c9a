import ./fixtures { closure, jan, opening, six_days }

// Closures that overlap, meet across Sunday the 10th or stand apart, with hours that split them.
const choices: List<Step> = [
  :layer(closure(8, 9)),
  :layer(closure(9, 11)),
  :layer(closure(11, 11)),
  :layer(closure(13, 13)),
  :layer(opening(9, 10)),
  :spread(jan(8), :widen),
  :spread(jan(10), :widen),
  :spread(jan(12), :widen),
  :spread(jan(12), :narrow),
]

fn expect_alike(full: Plan, short: Plan) {
  expect short.calendar() == full.calendar()
  for at in 0..full.calendar().exceptions.size {
    expect_alike(without_layer(full, at), without_layer(short, at))
  }
}

fn without_layer(plan: Plan, nth: Size) -> Plan {
  places = List.filled_by(plan.steps.size, at => at).filter(at => plan.steps[at] is :layer(_))
  Plan { ..plan, steps: plan.steps[..places[nth]] + plan.steps[places[nth] + 1..] }
}

fn try_all_after(plan: Plan, more: Int) {
  short = plan.shortened()
  if short != plan { expect_alike(plan, short) }
  if more == 0 { return }
  for step in choices { try_all_after(plan.after(:add(step)), more - 1) }
}

test "no removals can tell a small plan from its shortened form" {
  set_time_limit(120s)
  try_all_after(Plan { weekly: six_days().weekly, steps: [choices[each(0, 1, 2, 4)]] }, 4)
}

test "a request is kept even if a closure leaves no reopening" {
  day = days.latest - 2
  brief = Exception { first: day, last: day, hours: :closed }
  endless = Exception { ..brief, last: days.latest }
  steps: List<Step> = [:layer(brief), :layer(endless), :spread(day, :widen)]
  plan = Plan { weekly: six_days().weekly, steps }
  expect_alike(plan, plan.shortened())
}
