// Why a closure that's removed before an export leaves no trace.
part of branch

// Removing a closure restores exactly the dates that it displaced.
pub proof fn removal_restores(branch: Branch, closure: Exception) {
  claim if branch.after(:add(:layer(closure))) returns closed
      and closed.after(:remove(closure.first, closure.last)) returns restored {
    restored.dates == branch.dates
  }
}

// That's so even if another exception has been layered over the closure since.
pub proof fn removal_from_below(branch: Branch, closure: Exception, later: Exception, day: Day) {
  require closure.covers(day) and not later.covers(day)

  claim if branch.after(:add(:layer(closure))) returns closed
      and closed.after(:add(:layer(later))) returns both
      and branch.after(:add(:layer(later))) returns never_closed
      and both.after(:remove(day, day)) returns restored {
    restored.dates == never_closed.dates
  }
}

// And it's so whatever was added, spread or removed in between. `restored` is what `start` becomes
// by adding the closure, then `between`, and then removing it. `never_closed` only has `between`.
pub proof fn removal_leaves_no_trace(
  start: Branch,
  closure: Exception,
  between: [Action],
  removal: Action,
  restored: Branch,
  never_closed: Branch,
) {
  spec closed = start.plan.steps + [:layer(closure)]
  claim if place_after(closed, start.plan.steps.size, between) is some(at)
      and plan.target(after_all(closed, between), removal) == at
      and restored.has_steps(start, plan.after_one(after_all(closed, between), removal))
      and never_closed.has_steps(start, after_all(start.plan.steps, between)) {
    restored.plan == never_closed.plan and restored.dates == never_closed.dates
  }

  others_ignore(closed, start.plan.steps.size, between)
}

spec fn after_all(steps: [Step], actions: [Action]) -> [Step] {
  last = actions.last() else return steps
  plan.after_one(after_all(steps, actions[..actions.size - 1]), last)
}

// Where the step at `at` is after the actions, or none if one of them removes it.
spec fn place_after(steps: [Step], at: Int, actions: [Action]) -> Int? {
  last = actions.last() else return at
  earlier = actions[..actions.size - 1]
  next_place(after_all(steps, earlier), try place_after(steps, at, earlier), last)
}

spec fn next_place(steps: [Step], at: Int, action: Action) -> Int? {
  removed = plan.target(steps, action) else return at
  if removed == at { none } else if removed < at { at - 1 } else { at }
}

// Actions that don't remove a step do the same to the other steps whether it's there or not.
proof fn others_ignore(steps: [Step], at: Int, actions: [Action]) {
  require 0 <= at < steps.size

  claim if place_after(steps, at, actions) is some(now) {
    0 <= now < after_all(steps, actions).size
      and after_all(steps, actions)[now] == steps[at]
      and after_all(steps, actions).without(now) == after_all(steps.without(at), actions)
  }

  last = actions.last() else return
  earlier = actions[..actions.size - 1]
  others_ignore(steps, at, earlier)
  if place_after(steps, at, earlier) is some(place) {
    one_ignores(after_all(steps, earlier), place, last)
  }
}

proof fn one_ignores(steps: [Step], at: Int, action: Action) {
  require 0 <= at < steps.size

  claim if next_place(steps, at, action) is some(now) {
    0 <= now < plan.after_one(steps, action).size
      and plan.after_one(steps, action)[now] == steps[at]
      and plan.after_one(steps, action).without(now) == plan.after_one(steps.without(at), action)
  }
}
