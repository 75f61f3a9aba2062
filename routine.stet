// A routine goes from one pattern into another and back.

part proofs/routine

import ./catches { Catches, after_throws, one_after_another }
import ./collisions { is_jugglable }
import ./notation { Height }
import ./pattern { Pattern, is_stretch, loop_is_jugglable }
import ./transition { Transition, is_shortest, is_first_of_its_length }

// One pattern, another, and the first again. Its fields are in the order they're thrown.
pub data Routine {
  // The first pattern, from its first throw up to the exit of `way_in`.
  opening: List<Height>,
  way_in: Transition,
  // The second pattern, from the entry of `way_in` up to the exit of `way_out`.
  middle: List<Height>,
  way_out: Transition,
  // The first pattern, from the entry of `way_out` to the end of a round.
  closing: List<Height>,
}

pub type Which = first | second

// Why there's no routine for two patterns.
pub type NoRoutine =
  | different_balls(first: Size, second: Size)
  // `height` is that pattern's highest throw.
  | too_high(pattern: Which, height: Height, limit: Int)

NoRoutine is Shown {
  fn text(self) -> Text {
    match self {
      :different_balls(first, second) => {
        counts =
          "the first pattern uses {first.with_noun("ball", "balls")} and the second uses {second}"
        "{counts}, and no throw can add a ball or take one away"
      }
      :too_high(which, height, limit) =>
        "the {which.name} pattern has a throw of {height}, which is above your limit of {limit}"
    }
  }
}

// Plans a routine from one pattern into another and back, with the fewest extra throws each way and
// no throw above `limit`.
export fn plan_routine(first: Pattern, second: Pattern, limit: Int) -> Routine fails NoRoutine {
  // She gets a routine unless there's a true reason why not, and is told of the first. For a
  // pattern that's too high, she's told the least limit that would allow it.
  claim never panics
  claim terminates
  claim if first.balls() != second.balls() {
    fails :different_balls(a, b) and a == first.balls() and b == second.balls()
  } else if first.heights.any(own => own > limit) {
    fails :too_high(:first, height, allowed) and height == first.heights.max() and allowed == limit
  } else if second.heights.any(own => own > limit) {
    fails :too_high(:second, height, allowed)
      and height == second.heights.max()
      and allowed == limit
  } else {
    succeeds
  }

  // It can be juggled, within her limit.
  claim if succeeds { is_jugglable(result.throws()) }
  claim if succeeds {
    every height in result.throws() { height <= limit }
  }

  // Neither transition could be shorter, and patterns that share a state get no extra throws.
  claim if succeeds {
    is_shortest(first, result.way_in, second) and is_shortest(second, result.way_out, first)
  }

  claim if succeeds and first.states.any(state => second.states.has(state)) {
    result.way_in.throws.is_empty() and result.way_out.throws.is_empty()
  }

  // Only one transition wins every tie, so neither depends on the limit or on the other.
  claim if succeeds {
    is_first_of_its_length(first, result.way_in, second)
      and is_first_of_its_length(second, result.way_out, first)
  }

  // The rest of it is her two patterns.
  claim if succeeds {
    is_stretch(first, 0, result.opening, result.way_in.exit, rounds: none)
      and is_stretch(second, result.way_in.entry, result.middle, result.way_out.exit, rounds: none)
      and is_stretch(first, result.way_out.entry, result.closing, 0, rounds: none)
  }

  if first.balls() != second.balls() { fail :different_balls(first.balls(), second.balls()) }
  if first.highest_throw() > limit { fail :too_high(:first, first.highest_throw(), limit) }
  if second.highest_throw() > limit { fail :too_high(:second, second.highest_throw(), limit) }

  way_in = transition.shortest(first, second)
  way_out = transition.shortest(second, first)
  routine = Routine {
    opening: first.stretch(0, way_in.exit),
    way_in,
    middle: second.stretch(way_in.entry, way_out.exit),
    way_out,
    closing: first.stretch(way_out.entry, 0),
  }

  proof routine_is_jugglable(first.states[0], routine)
  proof connected_need_no_throws(first, routine.way_in, second)
  proof connected_need_no_throws(second, routine.way_out, first)
  routine
}

// Every throw of the routine. It ends as it began, so it's a pattern too, and can be repeated.
export fn Routine.throws(self) -> List<Height> {
  claim result == @opening + @way_in.throws + @middle + @way_out.throws + @closing

  @opening + @way_in.throws + @middle + @way_out.throws + @closing
}
