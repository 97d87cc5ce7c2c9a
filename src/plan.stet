// What the supervisor has asked for at one branch, in order.
//
// What + or - does depends on which closures there are. So the plan keeps the request and not its
// effect, and the calendar is worked out afresh. That's why a removed closure leaves no trace.
import ./calendar { Calendar, Direction, Exception }
import ./days { Day }
import ./hours { Hours }

pub type Step = layer(Exception) | spread(Day, Direction)

pub data Plan { weekly: [Hours; 7], steps: List<Step> = [] }

pub type Action =
  | add(Step)
  // This is done to the newest exception that touches these days, if there is one.
  | alter(first: Day, last: Day, how: Alteration)

// An alteration isn't kept as a step. It changes the exception where it stands, so it goes when
// that's removed. A + or - is a step of its own, and may then pass to another closure.
pub type Alteration =
  | remove
  | host(name: Text?)  // Only a closure takes a host.
  | replace(Exception)

pub fn Step.touches(self, first: Day, last: Day) -> Bool {
  self is :layer(layer) and layer.first <= last and first <= layer.last
}

pub fn Step.with_host(self, host: Text?) -> Step {
  if self is :layer(layer) and layer.hours is :closed {
    :layer(Exception { ..layer, host })
  } else {
    self
  }
}

// The position of the step that `action` changes where it stands.
pub spec fn amended(steps: [Step], action: Action) -> Int? {
  :alter(first, last, :host(_) | :replace(_)) = action else return none
  steps.find_last_where(step => step.touches(first, last))
}

// The position of the step that `action` takes away.
pub spec fn target(steps: [Step], action: Action) -> Int? {
  :alter(first, last, :remove) = action else return none
  steps.find_last_where(step => step.touches(first, last))
}

pub spec fn after_one(steps: [Step], action: Action) -> [Step] {
  if action is :add(step) { return steps + [step] }
  if action is :alter(_, _, :host(name)) and amended(steps, action) is some(top) {
    return steps[..top] + [steps[top].with_host(name)] + steps[top + 1..]
  }

  if action is :alter(_, _, :replace(layer)) and amended(steps, action) is some(top) {
    return steps[..top] + [:layer(layer)] + steps[top + 1..]
  }

  at = target(steps, action) else return steps
  steps.without(at)
}

pub fn Plan.after(self, action: Action) -> Plan {
  claim result.weekly == @weekly and result.steps == after_one(@steps, action)

  var steps = @steps
  match action {
    :add(step) => steps.push(step)
    :alter(first, last, how) => {
      top = steps.find_last_where(step => step.touches(first, last)) else return self
      match how {
        :remove => _ = steps.remove(top)
        :host(name) => steps[top] = steps[top].with_host(name)
        :replace(layer) => steps[top] = :layer(layer)
      }
    }
  }

  Plan { weekly: @weekly, steps }
}

spec fn layers(steps: [Step]) -> [Exception] {
  last = steps.last() else return []
  layers(steps[..steps.size - 1]) + if last is :layer(layer) { [layer] } else { [] }
}

spec fn has_layers(built: Calendar, steps: [Step]) -> Bool {
  built.exceptions.size == layers(steps).size
    and every at, layer in layers(steps) { built.exceptions[at].is_same_but_for_spread(layer) }
}

pub spec fn Step.hours_on(self, day: Day) -> Hours? {
  if self is :layer(layer) and layer.covers(day) { layer.hours } else { none }
}

// The hours of the newest exception on `day`, if there is one.
pub spec fn top_hours(steps: [Step], day: Day) -> Hours? {
  (try steps.last()).hours_on(day) else top_hours(steps[..steps.size - 1], day)
}

pub proof fn Plan.top_hours_decide(self, day: Day) {
  claim @calendar().hours_on(day) == (top_hours(@steps, day) else @weekly[days.weekday(day)])

  top_is_last_layer(@steps, day)
}

proof fn top_is_last_layer(steps: [Step], day: Day) {
  claim top_hours(steps, day) == layers(steps).last_where(layer => layer.covers(day))?.hours

  if not steps.is_empty() { top_is_last_layer(steps[..steps.size - 1], day) }
}

pub fn Plan.calendar(self) -> Calendar {
  claim result.weekly == @weekly and has_layers(result, @steps)

  var built = Calendar { weekly: @weekly }
  for step in @steps {
    match step {
      :layer(layer) => built.exceptions.push(layer)
      :spread(day, direction) => built.change_spread(day, direction)
    }
  }

  built
}

// Returns a shorter plan that has the same calendar, whichever exceptions are later removed.
pub fn Plan.shortened(self) -> Plan {
  var kept = List<Step>(), actual = Calendar { weekly: @weekly }

  // No removal can close more days than this does, since it has the closures alone.
  var most_closed = Calendar { weekly: @weekly }
  for step in @steps {
    match step {
      :layer(layer) => {
        kept.push(step)
        actual.exceptions.push(layer)
        if layer.hours is :closed { most_closed.exceptions.push(layer) }
      }
      :spread(day, direction) => {
        in_reach = most_closed.next_open(day).map(next => most_closed.closures_before(next).size)
        if in_reach == 0 { continue }

        // A request that could only ever change one closure becomes part of it, unless that would
        // put it ahead of a request that was kept.
        has_only_layers = kept.size == actual.exceptions.size
        if in_reach == 1 and has_only_layers and actual.reopening_from(day) is not none {
          actual.change_spread(day, direction)
          kept = actual.exceptions.map(layer => Step.layer(layer))
        } else {
          kept.push(step)
        }
      }
    }
  }

  Plan { weekly: @weekly, steps: kept }
}
