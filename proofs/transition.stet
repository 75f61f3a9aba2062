// Why no transition is shorter than the one that's found, and why it stays as low as its patterns.

part of transition

spec fn is_out_of_reach(starts: [Catches], goals: [Catches], count: Beats) -> Bool {
  every start in starts {
    every goal in goals { not can_reach(start, goal, count) }
  }
}

// No throw moves a ball that's still in the air.
proof fn balls_stay_in_the_air(start: Catches, throws: [Height]) {
  require throws.size <= 35
  claim if after_throws(start, throws) is some(end) { can_reach(start, end, throws.size) }

  if throws.size > 0 { balls_stay_in_the_air(start, throws[..throws.size - 1]) }
}

// A search of the beats that `count` throws can join misses none of the shortest ways.
pub proof fn shortest_can_join(
  from: Pattern,
  way: Transition,
  to: Pattern,
  exit: Size,
  entry: Size,
  count: Beats,
) {
  require is_shortest(from, way, to), is_fewest(from, to, count), from.balls() == to.balls()
  require exit < from.states.size, entry < to.states.size, can_join(from, exit, to, entry, count)
  claim way.throws.size == count and can_join(from, way.exit, to, way.entry, count)

  spec found = join(from, exit, to, entry, count)
  prove joins(from, found.exit, found.throws, to, found.entry)
  balls_stay_in_the_air(from.states[way.exit], way.throws)
}

proof fn needs_at_least(from: Pattern, to: Pattern, count: Beats) {
  require every fewer in 0..count { is_out_of_reach(from.states, to.states, fewer) }
  claim is_fewest(from, to, count)

  prove every other: Transition {
    if joins(from, other.exit, other.throws, to, other.entry) { other.throws.size >= count }
  } by {
    if other.throws.size < count { balls_stay_in_the_air(from.states[other.exit], other.throws) }
  }
}

// No ball is due later than the pattern's highest throw could put it.
proof fn lands_within(pattern: Pattern, at: Int, highest: Beats) {
  require 0 <= at < pattern.states.size, every height in pattern.heights { height <= highest }
  claim pattern.states[at].bit_width() <= highest

  settles(pattern, at, highest, 35 - highest)
}

// Any ball that was due later than that would come a beat closer with each throw.
proof fn settles(pattern: Pattern, at: Int, highest: Beats, beats: Beats) {
  require 0 <= at < pattern.states.size, every height in pattern.heights { height <= highest }
  require highest + beats <= 35
  decreases beats
  claim pattern.states[at].bit_width() <= 35 - beats

  spec before = if at > 0 { at - 1 } else { pattern.states.size - 1 }
  if beats > 0 {
    settles(pattern, before, highest, beats - 1)
    prove pattern.states[at] == after_throw(pattern.states[before], pattern.heights[before])
  }
}

spec fn first_beats(count: Beats) -> Catches { (u64(1) << count) - 1 }

// If every useful beat up to `highest` were taken, the state would have more balls than the goal.
proof fn some_low_beat_is_free(state: Catches, goal: Catches, left: Beats, highest: Beats) {
  require left > 0, ball_count(state) == ball_count(goal)
  require state >> highest == 0, goal >> highest == 0
  claim ((first_beats(left) | (goal <<% left)) & ~state).trailing_zeros() <= highest

  if ((first_beats(left) | (goal <<% left)) & ~state).trailing_zeros() > highest {
    taken_beats(state, goal, left, highest)
    full_beats_count(state, left)
    late_beats_count(goal, highest - left + 1, highest)
  }
}

proof fn taken_beats(state: Catches, goal: Catches, left: Beats, highest: Beats) {
  require left > 0, state >> highest == 0
  require ((first_beats(left) | (goal <<% left)) & ~state).trailing_zeros() > highest
  claim left <= highest by bits
  claim state & first_beats(left) == first_beats(left) by bits
  claim goal & first_beats(highest - left + 1) & ~(state >> left) == 0 by bits
}

proof fn full_beats_count(state: Catches, count: Beats) {
  require state & first_beats(count) == first_beats(count)
  decreases count
  claim ball_count(state) == count + ball_count(state >> count)

  if count > 0 {
    prove ball_count(state) == 1 + ball_count(state >> 1)
    prove (state >> 1) >> (count - 1) == state >> count
    full_beats_count(state >> 1, count - 1)
  }
}

proof fn late_beats_count(state: Catches, from: Beats, highest: Beats) {
  require from <= highest, state >> highest == 0
  decreases highest - from
  claim ball_count(state) <= ball_count(state & first_beats(from)) + highest - from

  if from < highest {
    late_beats_count(state, from + 1, highest)
    prove ball_count(state & first_beats(from + 1)) <= ball_count(state & first_beats(from)) + 1
  }
}
