// Why a pattern's number of balls is the average of its throws. A throw adds its height to the time
// that the balls have left in the air, each beat takes one off for each ball, and a round leaves
// that time as it was.

part of pattern

// The beats until each ball comes down, added up.
spec fn time_left(state: Catches) -> Int {
  decreases state

  if state == 0 { 0 } else { time_left(state >> 1) + ball_count(state >> 1) }
}

proof fn throw_adds_time(state: Catches, height: Height) {
  require not is_due(state, height)
  decreases height
  claim time_left(after_throw(state, height)) + ball_count(after_throw(state, height))
    == time_left(state) + height

  if height == 0 {
    prove after_throw(state, height) == state >> 1
  } else {
    spec after = after_throw(state, height)
    prove after != 0 and after >> 1 == after_throw(state >> 1, height - 1)
    prove ball_count(after) == ball_count(state >> 1) + 1
    throw_adds_time(state >> 1, height - 1)
  }
}

proof fn heights_add_up(pattern: Pattern, count: Int) {
  require 0 <= count <= pattern.heights.size
  decreases count

  spec now = pattern.states[if count < pattern.states.size { count } else { 0 }]
  claim ball_count(now) == ball_count(pattern.states[0])
  claim pattern.heights[..count].sum() + time_left(pattern.states[0])
    == count * ball_count(pattern.states[0]) + time_left(now)

  if count > 0 {
    heights_add_up(pattern, count - 1)
    prove now == after_throw(pattern.states[count - 1], pattern.heights[count - 1])
    throw_adds_time(pattern.states[count - 1], pattern.heights[count - 1])
  }
}
