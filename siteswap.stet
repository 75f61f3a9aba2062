// Checks siteswap patterns, and finds the fewest throws that lead from one into another and back.
//
// Read each pattern with `Pattern.parse`, and pass them to `plan_routine`.

import ./notation { Height }
import ./pattern { Pattern }
import ./transition { Transition }

// One pattern, another, and the first again. The parts are thrown in the order they're listed.
pub data Routine {
  // The first pattern, from its first throw up to the exit of `way_in`.
  opening: List<Height>,
  way_in: Transition,
  // The second pattern, from the entry of `way_in` up to the exit of `way_out`.
  middle: List<Height>,
  way_out: Transition,
  // The first pattern, from the entry of `way_out` to the end of a round.
  closing: List<Height>,
}

pub type Which = first | second

// Why there's no routine for two patterns.
pub type NoRoutine =
  | different_balls(first: Size, second: Size)
  // `height` is that pattern's highest throw.
  | too_high(pattern: Which, height: Height, limit: Int)

NoRoutine is Shown {
  fn text(self) -> Text {
    match self {
      :different_balls(first, second) => {
        counts =
          "the first pattern uses {first.with_noun("ball", "balls")} and the second uses {second}"
        "{counts}, and no throw can add a ball or take one away"
      }
      :too_high(which, height, limit) =>
        "the {which.name} pattern has a throw of {height}, which is above your limit of {limit}"
    }
  }
}

// Plans a routine from one pattern into another and back, with the fewest extra throws each way and
// no throw above `limit`.
export fn plan_routine(first: Pattern, second: Pattern, limit: Int) -> Routine fails NoRoutine {
  if first.balls() != second.balls() { fail :different_balls(first.balls(), second.balls()) }
  if first.highest_throw() > limit { fail :too_high(:first, first.highest_throw(), limit) }
  if second.highest_throw() > limit { fail :too_high(:second, second.highest_throw(), limit) }

  way_in = transition.shortest(first, second)
  way_out = transition.shortest(second, first)
  Routine {
    opening: first.stretch(0, way_in.exit),
    way_in,
    middle: second.stretch(way_in.entry, way_out.exit),
    way_out,
    closing: first.stretch(way_out.entry, 0),
  }
}

// Every throw of the routine. It ends as it began, so it's a pattern too, and can be repeated.
export fn Routine.throws(self) -> List<Height> {
  @opening + @way_in.throws + @middle + @way_out.throws + @closing
}
