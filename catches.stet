// Tracks upcoming catches as bits. Jugglers call these the states of a pattern.

import ./notation { Height }

// Bit k is set if a ball comes down k beats from now. Nothing is thrown above 35, so once that beat
// has passed, every ball is due within 34 more.
pub type Catches = u64 where it < 1 << 35

// A number of beats, up to the longest that a ball can be in the air.
pub type Beats = Int where 0 <= it <= 35

pub fn is_due(catches: Catches, beats: Beats) -> Bool { (catches >> beats) & 1 == 1 }

// A ball that comes down has to be thrown, to a beat that's free. An empty hand can only do a 0.
pub fn can_throw(catches: Catches, height: Height) -> Bool {
  is_due(catches, 0) == (height > 0) and not is_due(catches, height)
}

// Returns the catches as they are one beat later. A 0 sets the bit that's shifted out.
pub fn after_throw(catches: Catches, height: Height) -> Catches {
  claim every k in 0..35 {
    is_due(result, k) == (is_due(catches, k + 1) or k + 1 == height)
  }

  claim if can_throw(catches, height) { ball_count(result) == ball_count(catches) }

  (catches | (u64(1) << height)) >> 1
}

// The catches after these throws, or none if one of them can't be made.
pub spec fn after_throws(start: Catches, throws: [Height]) -> Catches? {
  last = throws.last() else return start
  before = try after_throws(start, throws[..throws.size - 1])
  if can_throw(before, last) { after_throw(before, last) } else { none }
}

pub proof fn one_after_another(start: Catches, earlier: [Height], later: [Height]) {
  claim after_throws(start, earlier + later)
    == if after_throws(start, earlier) is some(between) {
      after_throws(between, later)
    } else {
      none
    }

  if later.size > 0 { one_after_another(start, earlier, later[..later.size - 1]) }
}

// Each throw can be made from its state, and leads to the next. The last leads back to the first.
pub spec fn is_cycle(throws: [Height], states: [Catches]) -> Bool {
  states.size == throws.size and every at in 0..throws.size {
    can_throw(states[at], throws[at])
      and after_throw(states[at], throws[at])
        == states[if at + 1 < states.size { at + 1 } else { 0 }]
  }
}

pub fn ball_count(catches: Catches) -> Size { catches.count_ones() }
