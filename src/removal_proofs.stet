// Why a closure that's removed before an export leaves no trace.
//
// `removal_leaves_no_trace` is the rule. The two lemmas at the end prove what it takes as given, in
// the commonest cases.
part of county

// Whether every book has the same place and dates, at every branch.
spec fn have_same_dates(these: Branches, those: Branches) -> Bool {
  these.size == those.size and every row, other in those { these[row].dates == other.dates }
}

// Whether these are the branches of `start` with nothing changed but their steps.
spec fn are_edited_from(these: Branches, start: Branches) -> Bool {
  are_in_step(these)
    and these.size == start.size
    and every row, was in start { these[row].has_steps(was.value, these[row].plan.steps) }
}

// The dates follow from the plans as they are now, however they came about.
pub proof fn plans_decide(these: Branches, those: Branches) {
  claim if are_in_step(those)
      and are_edited_from(these, those)
      and every row, other in those { these[row].plan.steps == other.plan.steps } {
    have_same_dates(these, those)
  } by {
    prove as_neighbors(these) == as_neighbors(those)
  }
}

// Removing a closure restores exactly the places and dates that it displaced, whatever was added,
// spread, hosted or removed in between. At `row`, `restored` is what `start` becomes by adding the
// closure, then `between`, and then removing it. `never_closed` only has `between`, less any
// changes to the closure itself. Other branches are edited alike.
pub proof fn removal_leaves_no_trace(
  start: Branches,
  row: Size,
  closure: Exception,
  between: [Action],
  removal: Action,
  restored: Branches,
  never_closed: Branches,
) {
  require row < start.size
    and are_edited_from(restored, start)
    and are_edited_from(never_closed, start)

  spec steps = start[row].plan.steps
  spec closed = steps + [:layer(closure)]
  claim if place_after(closed, steps.size, between) is some(at)
      and plan.target(after_all(closed, between), removal) == at
      and restored[row].plan.steps == plan.after_one(after_all(closed, between), removal)
      and never_closed[row].plan.steps == after_others(closed, steps.size, between)
      and every other in 0..start.size {
        other == row or restored[other].plan == never_closed[other].plan
      } {
    restored[row].plan == never_closed[row].plan and have_same_dates(restored, never_closed)
  }

  others_ignore(closed, steps.size, between)
  plans_decide(restored, never_closed)
}

spec fn after_all(steps: [Step], actions: [Action]) -> [Step] {
  last = actions.last() else return steps
  plan.after_one(after_all(steps, actions[..actions.size - 1]), last)
}

// What the actions make of the steps without the one at `at`, leaving out any changes to it.
spec fn after_others(steps: [Step], at: Int, actions: [Action]) -> [Step] {
  require 0 <= at < steps.size

  last = actions.last() else return steps.without(at)
  earlier = actions[..actions.size - 1]
  others = after_others(steps, at, earlier)
  is_its_own = plan.amended(after_all(steps, earlier), last) is some(top)
    and place_after(steps, at, earlier) == top
  if is_its_own { others } else { plan.after_one(others, last) }
}

// Where the step at `at` is after the actions, or none if one of them removes it.
spec fn place_after(steps: [Step], at: Int, actions: [Action]) -> Int? {
  last = actions.last() else return at
  earlier = actions[..actions.size - 1]
  next_place(after_all(steps, earlier), try place_after(steps, at, earlier), last)
}

// Whether one of the actions puts another exception in the place of the step at `at`.
spec fn is_replaced(steps: [Step], at: Int, actions: [Action]) -> Bool {
  last = actions.last() else return false
  earlier = actions[..actions.size - 1]
  is_replaced(steps, at, earlier)
    or (last is :alter(_, _, :replace(_))
      and plan.amended(after_all(steps, earlier), last) == place_after(steps, at, earlier))
}

spec fn next_place(steps: [Step], at: Int, action: Action) -> Int? {
  removed = plan.target(steps, action) else return at
  if removed == at { none } else if removed < at { at - 1 } else { at }
}

// Actions that don't remove a step do the same to the other steps whether it's there or not.
proof fn others_ignore(steps: [Step], at: Int, actions: [Action]) {
  require 0 <= at < steps.size

  claim if place_after(steps, at, actions) is some(now) {
    0 <= now < after_all(steps, actions).size
      and (is_replaced(steps, at, actions)
        or after_all(steps, actions)[now].with_host(none) == steps[at].with_host(none))
      and after_all(steps, actions).without(now) == after_others(steps, at, actions)
  }

  last = actions.last() else return
  earlier = actions[..actions.size - 1]
  others_ignore(steps, at, earlier)
  if place_after(steps, at, earlier) is some(place) {
    one_ignores(after_all(steps, earlier), place, last)
  }
}

proof fn one_ignores(steps: [Step], at: Int, action: Action) {
  require 0 <= at < steps.size

  claim if next_place(steps, at, action) is some(now) {
    0 <= now < plan.after_one(steps, action).size
      and ((action is :alter(_, _, :replace(_)) and plan.amended(steps, action) == at)
        or plan.after_one(steps, action)[now].with_host(none) == steps[at].with_host(none))
      and plan.after_one(steps, action).without(now)
        == if plan.amended(steps, action) == at {
          steps.without(at)
        } else {
          plan.after_one(steps.without(at), action)
        }
  }
}

// What `App.revise` makes of an action at the branches from `top` to `bottom`.
fn after(branches: Branches, top: Size, bottom: Size, action: Action) -> Branches {
  claim if succeeds { are_in_step(result) and result.size == branches.size }
  claim if succeeds {
    every row, was in branches {
      result[row].has_steps(
        was.value,
        if top <= row <= bottom { plan.after_one(was.plan.steps, action) } else { was.plan.steps },
      )
    }
  }

  with_plans(branches, plans_after(branches, top, bottom, action))
}

// `removal_leaves_no_trace` is about one branch, and takes as given that the others are edited
// alike. This adds that a closure of several branches at once comes off them all.
pub proof fn removal_restores(start: Branches, top: Size, bottom: Size, closure: Exception) {
  require are_in_step(start)

  spec removal = Action.alter(closure.first, closure.last, :remove)
  claim if after(start, top, bottom, :add(:layer(closure))) returns closed
      and after(closed, top, bottom, removal) returns restored {
    have_same_dates(restored, start)
  }

  if after(start, top, bottom, :add(:layer(closure))) returns closed
      and after(closed, top, bottom, removal) returns restored {
    plans_decide(restored, start)
  }
}

// `removal_leaves_no_trace` also takes as given that x finds the closure. This adds that it does,
// from any of its days that a later exception leaves uncovered.
pub proof fn removal_from_below(
  start: Branches,
  row: Size,
  closure: Exception,
  later: Exception,
  day: Day,
) {
  require closure.covers(day) and not later.covers(day)

  claim if after(start, row, row, :add(:layer(closure))) returns closed
      and after(closed, row, row, :add(:layer(later))) returns both
      and after(start, row, row, :add(:layer(later))) returns never_closed
      and after(both, row, row, :alter(day, day, :remove)) returns restored {
    have_same_dates(restored, never_closed)
  }

  if after(start, row, row, :add(:layer(closure))) returns closed
      and after(closed, row, row, :add(:layer(later))) returns both
      and after(start, row, row, :add(:layer(later))) returns never_closed
      and after(both, row, row, :alter(day, day, :remove)) returns restored {
    // The closure is the step after those that the branch started with.
    prove if row < start.size {
      plan.target(both[row].plan.steps, :alter(day, day, :remove)) == start[row].plan.steps.size
    }

    plans_decide(restored, never_closed)
  }
}
