// Finds the fewest throws that lead from one pattern into another.
//
// No search of the state graph is needed. After some number of throws, the balls that were due
// within that many beats have been thrown again, and can be anywhere. The rest haven't moved. So a
// goal can be reached in that many throws exactly when it has a place for each of the rest.

import ./catches { Beats, Catches, after_throw }
import ./notation { Height }
import ./pattern { Pattern }

// A way from one pattern into another. Its beats count from 0, in each pattern as it was written.
pub data Transition {
  // The beat of the old pattern on which she starts these throws, in place of that beat's own.
  exit: Size,
  // The extra throws. There are none if the patterns already connect.
  throws: List<Height>,
  // The beat of the new pattern that follows them.
  entry: Size,
}

// Ties go to the earliest exit, and then to the earliest entry.
pub fn shortest(from: Pattern, to: Pattern) -> Transition {
  require from.balls() == to.balls()

  for count in 0..=35 {
    for exit, start in from.states {
      for entry, goal in to.states {
        if can_reach(start, goal, count) {
          return Transition { exit, throws: bridge(start, goal, count), entry }
        }
      }
    }
  }

  panic("every ball has come down after 35 beats, so any state can be reached")
}

fn can_reach(start: Catches, goal: Catches, count: Beats) -> Bool { (start >> count) & ~goal == 0 }

// Throwing each ball as low as it can go never takes it above both patterns' own throws, so the
// juggler's limit plays no part here.
fn bridge(start: Catches, goal: Catches, count: Beats) -> List<Height> {
  var throws = List<Height>(), state = start
  for done in 0..count {
    height = lowest_useful_throw(state, goal, count - done)
    throws.push(height)
    state = after_throw(state, height)
  }

  throws
}

// A throw is useful if it lands on a free beat, either in time to be thrown again or where the goal
// has a ball. If the hand is empty, that's a 0.
fn lowest_useful_throw(state: Catches, goal: Catches, throws_left: Beats) -> Height {
  useful = ((u64(1) << throws_left) - 1) | (goal <<% throws_left)
  Height((useful & ~state).trailing_zeros())
}
