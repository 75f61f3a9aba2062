// A pattern that's known to be possible, with its upcoming catches on each beat.

import ./catches { Catches, after_throw, ball_count }
import ./collisions { Collision }
import ./notation { Height, NotationError }

// A siteswap pattern that can be juggled.
pub type Pattern {
  pub readonly heights: List<Height>,
  // The upcoming catches just before each of those throws.
  pub readonly states: List<Catches>,
} where heights.size > 0 and states.size == heights.size

// A pattern that can't be juggled, with every group of its throws that would land together.
pub data Unjugglable { throws: List<Height>, collisions: List<Collision> }

Unjugglable is Shown {
  fn text(self) -> Text {
    reasons = @collisions.map(collision => "{collision}").join("; ")
    "{notation.write_throws(@throws)} can't be juggled: {reasons}"
  }
}

Pattern is Shown {
  fn text(self) -> Text { notation.write_throws(@heights) }
}

// Reads and checks a pattern such as "531". The letters a to z are the throws 10 to 35.
export fn Pattern.parse(text: Str) -> Pattern fails NotationError | Unjugglable {
  Pattern.of(notation.read_throws(text))
}

pub fn Pattern.of(throws: [Height]) -> Pattern fails Unjugglable {
  require throws.size > 0

  found = collisions.find(throws)
  if not found.is_empty() { fail Unjugglable { throws: copy throws, collisions: found } }
  Pattern { heights: copy throws, states: states_of(throws) }
}

// One round of the pattern, as it was written.
export fn Pattern.throws(self) -> List<Height> { @heights }

export fn Pattern.balls(self) -> Size { ball_count(@states[0]) }

export fn Pattern.highest_throw(self) -> Height {
  @heights.max() else panic("a pattern has at least one throw")
}

// Returns the throws from beat `start`, going round, up to but not including beat `end`. They last
// a whole round at least, and long enough for every ball to be thrown.
pub fn Pattern.stretch(self, start: Size, end: Size) -> List<Height> {
  require start < @heights.size, end < @heights.size

  least = max(@heights.size, Int(@highest_throw()))
  var throws = List<Height>(), at = start
  while throws.size < least or at != end {
    throws.push(@heights[at])
    at = (at + 1) % @heights.size
  }

  throws
}

fn states_of(throws: [Height]) -> List<Catches> {
  // Whatever is in the air as a round starts was thrown in the 35 beats before it.
  var state: Catches = 0
  for beat in -35..0 {
    state = after_throw(state, throws[beat.floor_mod(throws.size)])
  }

  var states = List<Catches>()
  for height in throws {
    states.push(state)
    state = after_throw(state, height)
  }

  states
}
