// Finds the fewest throws that lead from one pattern into another.
//
// No search of the state graph is needed. After some number of throws, the balls that were due
// within that many beats have been thrown again, and can be anywhere. The rest haven't moved. So a
// goal can be reached in that many throws exactly when it has a place for each of the rest.

part proofs/transition, proofs/ties

import ./catches { Beats, Catches, after_throw, after_throws, ball_count, can_throw }
import ./notation { Height }
import ./pattern { Pattern }

// A way from one pattern into another. Its beats count from 0, in each pattern as it was written.
pub data Transition {
  // The beat of the old pattern on which she starts these throws, in place of that beat's own.
  exit: Size,
  // The extra throws. There are none if the patterns already connect.
  throws: List<Height>,
  // The beat of the new pattern that follows them.
  entry: Size,
}

// The throws can be made from beat `exit` of one pattern, and leave the balls just as they are on
// beat `entry` of the other.
pub spec fn joins(from: Pattern, exit: Int, throws: [Height], to: Pattern, entry: Int) -> Bool {
  0 <= exit < from.states.size
    and 0 <= entry < to.states.size
    and after_throws(from.states[exit], throws) == to.states[entry]
}

// No fewer than `count` throws join the patterns, at any height and between any of their beats.
pub spec fn is_fewest(from: Pattern, to: Pattern, count: Int) -> Bool {
  every other: Transition {
    if joins(from, other.exit, other.throws, to, other.entry) { other.throws.size >= count }
  }
}

// The way joins the patterns, and no fewer throws do.
pub spec fn is_shortest(from: Pattern, way: Transition, to: Pattern) -> Bool {
  joins(from, way.exit, way.throws, to, way.entry) and is_fewest(from, to, way.throws.size)
}

// Where the two first differ, `throws` has the lower throw.
pub spec fn is_lower_first(throws: [Height], other: [Height]) -> Bool {
  every at in 0..min(throws.size, other.size) {
    if throws[..at] == other[..at] { throws[at] <= other[at] }
  }
}

// The earlier exit wins, then the earlier entry, and then the lower throw on each beat in turn.
pub spec fn wins_tie(way: Transition, other: Transition) -> Bool {
  if way.exit != other.exit {
    way.exit < other.exit
  } else if way.entry != other.entry {
    way.entry < other.entry
  } else {
    is_lower_first(way.throws, other.throws)
  }
}

// It wins the tie with every way of its length.
pub spec fn is_first_of_its_length(from: Pattern, way: Transition, to: Pattern) -> Bool {
  every other: Transition {
    if joins(from, other.exit, other.throws, to, other.entry)
        and other.throws.size == way.throws.size {
      wins_tie(way, other)
    }
  }
}

// No other way of its length between the same two beats has lower throws.
pub spec fn is_lowest(from: Pattern, way: Transition, to: Pattern) -> Bool {
  every other: Transition {
    if joins(from, way.exit, other.throws, to, way.entry) and other.throws.size == way.throws.size {
      is_lower_first(way.throws, other.throws)
    }
  }
}

// Tries each length, and each exit and entry in order, so the first way that fits wins every tie.
pub fn shortest(from: Pattern, to: Pattern) -> Transition {
  proved require from.balls() == to.balls()
  claim never panics
  claim terminates
  claim is_shortest(from, result, to) and result.throws.size <= 35
  claim is_first_of_its_length(from, result, to)
  claim every height in result.throws { height <= max(from.highest_throw(), to.highest_throw()) }

  for count in 0..36 {
    invariant every fewer in 0..count { is_out_of_reach(from.states, to.states, fewer) }

    for exit, start in from.states {
      invariant is_out_of_reach(from.states[..exit], to.states, count)

      for entry, goal in to.states {
        invariant every done in 0..entry { not can_reach(start, to.states[done], count) }

        if can_reach(start, goal, count) {
          proof needs_at_least(from, to, count)
          return join(from, exit, to, entry, count)
        }
      }
    }
  }

  panic("every ball has come down after 35 beats, so any state can be reached")
}

// Whether `count` throws can lead from beat `exit` of one pattern to beat `entry` of the other.
pub fn can_join(from: Pattern, exit: Size, to: Pattern, entry: Size, count: Beats) -> Bool {
  require exit < from.states.size, entry < to.states.size

  can_reach(from.states[exit], to.states[entry], count)
}

// The lowest `count` throws that lead between those beats.
pub fn join(from: Pattern, exit: Size, to: Pattern, entry: Size, count: Beats) -> Transition {
  require exit < from.states.size, entry < to.states.size
  proved require from.balls() == to.balls() and can_join(from, exit, to, entry, count)
  claim result.exit == exit and result.entry == entry and result.throws.size == count
  claim joins(from, exit, result.throws, to, entry) and is_lowest(from, result, to)
  claim every height in result.throws { height <= max(from.highest_throw(), to.highest_throw()) }

  spec highest = max(from.highest_throw(), to.highest_throw())
  proof lands_within(from, exit, highest)
  proof lands_within(to, entry, highest)
  way = Transition { exit, throws: bridge(from.states[exit], to.states[entry], count), entry }
  proof bridge_is_lowest(from, way, to)
  way
}

// How many throws the shortest transitions have.
pub fn fewest_throws(from: Pattern, to: Pattern) -> Beats {
  proved require from.balls() == to.balls()
  claim never panics
  claim terminates
  claim is_fewest(from, to, result)
  claim any exit in 0..from.states.size {
    any entry in 0..to.states.size { can_join(from, exit, to, entry, result) }
  }

  way = shortest(from, to)
  proof balls_stay_in_the_air(from.states[way.exit], way.throws)
  Beats(way.throws.size)
}

fn can_reach(start: Catches, goal: Catches, count: Beats) -> Bool { (start >> count) & ~goal == 0 }

// Throwing each ball as low as it can go never takes it above both patterns' own throws, so the
// juggler's limit plays no part here.
fn bridge(start: Catches, goal: Catches, count: Beats) -> List<Height> {
  proved require ball_count(start) == ball_count(goal) and can_reach(start, goal, count)
  claim result.size == count and after_throws(start, result) == goal
  claim every height in result { height <= (start | goal).bit_width() }
  claim stays_lowest(start, result, goal, count)

  var throws = List<Height>(), state = start
  for done in 0..count {
    invariant throws.size == done and after_throws(start, throws) == state
    invariant ball_count(state) == ball_count(goal) and can_reach(state, goal, count - done)
    invariant (state | goal).bit_width() <= (start | goal).bit_width()

    height = lowest_useful_throw(state, goal, count - done)
    throws.push(height)
    state = after_throw(state, height)
  }

  throws
}

// A throw is useful if it lands on a free beat, either in time to be thrown again or where the goal
// has a ball. If the hand is empty, that's a 0.
fn lowest_useful_throw(state: Catches, goal: Catches, throws_left: Beats) -> Height {
  proved require throws_left > 0
  proved require ball_count(state) == ball_count(goal) and can_reach(state, goal, throws_left)
  claim can_throw(state, result) and can_reach(after_throw(state, result), goal, throws_left - 1)
  claim result <= (state | goal).bit_width()
  claim nothing_lower_will_do(state, result, goal, throws_left)

  useful = ((u64(1) << throws_left) - 1) | (goal <<% throws_left)
  proof some_low_beat_is_free(state, goal, throws_left, (state | goal).bit_width())
  Height((useful & ~state).trailing_zeros())
}
