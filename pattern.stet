// A pattern that's known to be possible, with its upcoming catches on each beat.

part proofs/pattern, proofs/average

import ./catches { Catches, after_throw, after_throws, ball_count, can_throw, is_cycle, is_due }
import ./collisions { Collision, are_all_collisions, is_jugglable, landing }
import ./notation { Height, NotationError, spells }

// A siteswap pattern that can be juggled.
pub type Pattern {
  pub readonly heights: List<Height>,
  // The upcoming catches just before each of those throws.
  pub readonly states: List<Catches>,
} where heights.size > 0 and states.size == heights.size
  claim is_cycle(@heights, @states)

// A pattern that can't be juggled, with every group of its throws that would land together.
pub data Unjugglable { throws: List<Height>, collisions: List<Collision> }

Unjugglable is Shown {
  fn text(self) -> Text {
    reasons = @collisions.map(collision => "{collision}").join("; ")
    "{notation.write_throws(@throws)} can't be juggled: {reasons}"
  }
}

Pattern is Shown {
  fn text(self) -> Text {
    // This is what the animator saves, so it has to give the same pattern again.
    claim notation.read_throws(result) == @heights

    notation.write_throws(@heights)
  }
}

// Reads and checks a pattern such as "531". The letters a to z are the throws 10 to 35.
export fn Pattern.parse(text: Str) -> Pattern fails NotationError | Unjugglable {
  claim never panics
  claim terminates

  // A text that isn't siteswap is refused for the reader's own reason.
  claim if notation.read_throws(text) fails problem {
    fails NotationError(given) and given == problem
  }

  // Otherwise the pattern, or the refusal, has just the throws that she typed.
  claim if succeeds { spells(text.char_list(), result.throws()) }
  claim if notation.read_throws(text) returns typed {
    if is_jugglable(typed) {
      succeeds and result.heights == typed
    } else {
      fails Unjugglable { throws: shown, collisions: found }
        and shown == typed
        and are_all_collisions(typed, found)
    }
  }

  Pattern.of(notation.read_throws(text))
}

pub fn Pattern.of(throws: [Height]) -> Pattern fails Unjugglable {
  require throws.size > 0
  claim if is_jugglable(throws) {
    succeeds and result.heights == throws
  } else {
    fails Unjugglable { throws: shown, collisions: found }
      and shown == throws
      and are_all_collisions(throws, found)
  }

  found = collisions.find(throws)
  if not found.is_empty() { fail Unjugglable { throws: copy throws, collisions: found } }
  Pattern { heights: copy throws, states: states_of(throws) }
}

// One round of the pattern, as it was written.
export fn Pattern.throws(self) -> List<Height> {
  claim result == @heights

  @heights
}

export fn Pattern.balls(self) -> Size {
  claim every state in @states { ball_count(state) == result }

  // The count of bits agrees with the juggler's rule, that it's the average of the throws.
  claim result * @heights.size == @heights.sum()

  proof heights_add_up(self, @heights.size)

  ball_count(@states[0])
}

export fn Pattern.highest_throw(self) -> Height {
  claim @heights.has(result) and every height in @heights { height <= result }

  @heights.max() else panic("a pattern has at least one throw")
}

// How many times she can ask for a pattern to be thrown.
pub type Rounds = Int where 1 <= it <= 999

// Beats enough for the rounds that she asked for. If she didn't, enough for a whole round, and for
// any ball that's in the air to come down.
pub spec fn is_long_enough(pattern: Pattern, beats: Int, rounds: Rounds?) -> Bool {
  if rounds is some(count) { return beats >= count * pattern.heights.size }
  beats >= pattern.heights.size and every height in pattern.heights { beats >= height }
}

// The throws are the pattern's own, in order from beat `start`. They stop the first time that
// they're long enough and beat `end` comes next.
pub spec fn is_stretch(
  pattern: Pattern,
  start: Int,
  throws: [Height],
  end: Int,
  rounds: Rounds?,
) -> Bool {
  period = pattern.heights.size
  start >= 0
    and is_long_enough(pattern, throws.size, rounds)
    and (start + throws.size) % period == end
    and (every fewer in 0..throws.size {
      if is_long_enough(pattern, fewer, rounds) { (start + fewer) % period != end }
    })
    and every k in 0..throws.size { throws[k] == pattern.heights[(start + k) % period] }
}

// The fewest beats that a stretch may last.
pub fn Pattern.least_beats(self, rounds: Rounds?) -> Int {
  if rounds is some(count) { return count * @heights.size }
  max(@heights.size, Int(@highest_throw()))
}

// Returns the throws from beat `start`, going round, up to but not including beat `end`. They last
// for `rounds` at least, or else for a whole round and long enough for every ball to be thrown.
pub fn Pattern.stretch(self, start: Size, end: Size, rounds: Rounds? = none) -> List<Height> {
  require start < @heights.size, end < @heights.size
  claim is_stretch(self, start, result, end, rounds)
  claim after_throws(@states[start], result) == @states[end]
  claim every height in result { height <= @highest_throw() }

  least = @least_beats(rounds)
  var throws = List<Height>(), at = start
  while throws.size < least or at != end {
    decreases (
      max(least - throws.size, 0),
      if at <= end { end - at } else { end + @heights.size - at },
    )
    invariant at == (start + throws.size) % @heights.size
    invariant after_throws(@states[start], throws) == @states[at]

    throws.push(@heights[at])
    at = (at + 1) % @heights.size
  }

  throws
}

fn states_of(throws: [Height]) -> List<Catches> {
  proved require throws.size > 0 and is_jugglable(throws)
  claim is_cycle(throws, result)

  // Whatever is in the air as a round starts was thrown in the 35 beats before it.
  var state: Catches = 0
  for beat in -35..0 {
    // The bits are just the balls that have been thrown so far, and haven't come down.
    invariant is_state_on(throws, beat, state)

    proof state_advances(throws, beat, state)
    state = after_throw(state, throws[beat.floor_mod(throws.size)])
  }

  var states = List<Catches>()
  for at, height in throws {
    invariant states.size == at and is_state_on(throws, at, state)

    proof state_advances(throws, at, state)
    states.push(state)
    state = after_throw(state, height)
  }

  proof states_form_a_cycle(throws, states)
  states
}
