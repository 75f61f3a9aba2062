// Why the transition that's found wins every tie.

part of transition

// Any lower throw either can't be made, or leaves the goal out of reach of the throws after it.
spec fn nothing_lower_will_do(state: Catches, height: Height, goal: Catches, left: Int) -> Bool {
  0 < left <= 35 and every lower: Height {
    if lower < height and can_throw(state, lower) {
      not can_reach(after_throw(state, lower), goal, left - 1)
    }
  }
}

// That's true of each of these throws, which are the first of `count`.
spec fn stays_lowest(start: Catches, throws: [Height], goal: Catches, count: Int) -> Bool {
  every at in 0..throws.size {
    after_throws(start, throws[..at]) is some(state)
      and nothing_lower_will_do(state, throws[at], goal, count - at)
  }
}

// Throws that end at the goal keep it within reach all the way.
proof fn goal_stays_in_reach(start: Catches, throws: [Height], goal: Catches, done: Int) {
  require 0 <= done <= throws.size <= 35, after_throws(start, throws) == goal
  decreases throws.size - done
  claim after_throws(start, throws[..done]) is some(state)
    and can_reach(state, goal, throws.size - done)

  if done < throws.size { goal_stays_in_reach(start, throws, goal, done + 1) }
}

proof fn no_way_is_lower(start: Catches, throws: [Height], other: [Height], goal: Catches) {
  require other.size == throws.size <= 35, after_throws(start, other) == goal
  require stays_lowest(start, throws, goal, throws.size)
  claim is_lower_first(throws, other)

  prove every at in 0..throws.size {
    if throws[..at] == other[..at] { throws[at] <= other[at] }
  } by {
    goal_stays_in_reach(start, other, goal, at + 1)
  }
}

proof fn bridge_is_lowest(from: Pattern, way: Transition, to: Pattern) {
  require way.exit < from.states.size, way.entry < to.states.size, way.throws.size <= 35
  require stays_lowest(from.states[way.exit], way.throws, to.states[way.entry], way.throws.size)
  claim is_lowest(from, way, to)

  prove every other: Transition {
    if joins(from, way.exit, other.throws, to, way.entry) and other.throws.size == way.throws.size {
      is_lower_first(way.throws, other.throws)
    }
  } by {
    no_way_is_lower(from.states[way.exit], way.throws, other.throws, to.states[way.entry])
  }
}
