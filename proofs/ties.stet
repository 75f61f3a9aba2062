// Why the transition that's found wins every tie.

part of transition

// Any lower throw either can't be made, or leaves the goal out of reach of the throws after it.
spec fn nothing_lower_will_do(state: Catches, height: Height, goal: Catches, left: Int) -> Bool {
  0 < left <= 35 and every lower: Height {
    if lower < height and can_throw(state, lower) {
      not can_reach(after_throw(state, lower), goal, left - 1)
    }
  }
}

// That's true of each of these throws, which are the first of `count`.
spec fn stays_lowest(start: Catches, throws: [Height], goal: Catches, count: Int) -> Bool {
  every at in 0..throws.size {
    after_throws(start, throws[..at]) is some(state)
      and nothing_lower_will_do(state, throws[at], goal, count - at)
  }
}

// Throws that end at the goal keep it within reach all the way.
proof fn goal_stays_in_reach(start: Catches, throws: [Height], goal: Catches, done: Int) {
  require 0 <= done <= throws.size <= 35, after_throws(start, throws) == goal
  decreases throws.size - done
  claim after_throws(start, throws[..done]) is some(state)
    and can_reach(state, goal, throws.size - done)

  if done < throws.size { goal_stays_in_reach(start, throws, goal, done + 1) }
}

proof fn no_way_is_lower(start: Catches, throws: [Height], other: [Height], goal: Catches) {
  require other.size == throws.size <= 35, after_throws(start, other) == goal
  require stays_lowest(start, throws, goal, throws.size)
  claim is_lower_first(throws, other)

  prove every at in 0..throws.size {
    if throws[..at] == other[..at] { throws[at] <= other[at] }
  } by {
    goal_stays_in_reach(start, other, goal, at + 1)
  }
}

// The search tries the exits in order, and the entries in order for each.
proof fn first_found_wins(from: Pattern, way: Transition, to: Pattern) {
  require way.exit < from.states.size, way.entry < to.states.size, way.throws.size <= 35
  require is_out_of_reach(from.states[..way.exit], to.states, way.throws.size)
  require every entry in 0..way.entry {
    not can_reach(from.states[way.exit], to.states[entry], way.throws.size)
  }

  require is_lowest(from, way, to)
  claim is_first_of_its_length(from, way, to)

  prove every other: Transition {
    if joins(from, other.exit, other.throws, to, other.entry)
        and other.throws.size == way.throws.size {
      can_reach(from.states[other.exit], to.states[other.entry], way.throws.size)
    }
  } by {
    balls_stay_in_the_air(from.states[other.exit], other.throws)
  }
}

proof fn bridge_is_lowest(from: Pattern, way: Transition, to: Pattern) {
  require way.exit < from.states.size, way.entry < to.states.size, way.throws.size <= 35
  require stays_lowest(from.states[way.exit], way.throws, to.states[way.entry], way.throws.size)
  claim is_lowest(from, way, to)

  prove every other: Transition {
    if joins(from, way.exit, other.throws, to, way.entry) and other.throws.size == way.throws.size {
      is_lower_first(way.throws, other.throws)
    }
  } by {
    no_way_is_lower(from.states[way.exit], way.throws, other.throws, to.states[way.entry])
  }
}
