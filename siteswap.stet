// Checks siteswap patterns, and finds the fewest throws that lead from one into another and back.
//
// Read each pattern with `Pattern.parse`, and pass them to `plan_routine`. For a whole act, give
// each its rounds with `Part.new`, and pass those to `plan_act`, or to `plan_finished_act` to end
// with a finishing throw.

import ./act {
  Act, FinishedAct, Part, are_shortest, comes_first, has_stretches, is_allowed, land_apart,
  throws_of,
}
import ./catches { after_throws, is_due }
import ./choices
import ./notation { Height }
import ./routine

// Why there's no act for some parts. `at` is a part's position, from 0.
pub type NoAct =
  | too_few_parts(count: Size)
  | too_many_parts(count: Size)
  // `first` is the first part's number of balls.
  | different_balls(at: Position, balls: Size, first: Size)
  // `height` is that part's highest throw.
  | too_high(at: Position, height: Height, limit: Int)

NoAct is Shown {
  fn text(self) -> Text {
    match self {
      :too_few_parts(count) => "an act needs at least 2 parts, and this has {count}"
      :too_many_parts(count) => "an act can have at most 26 parts, and this has {count}"
      :different_balls(at, balls, first) => {
        own = "part {part_letter(at)} uses {balls.with_noun("ball", "balls")}"
        "{own} and part A uses {first}, and no throw can add a ball or take one away"
      }
      :too_high(at, height, limit) =>
        "part {part_letter(at)} has a throw of {height}, which is above your limit of {limit}"
    }
  }
}

// A part's place in its act. There's one for each letter.
pub type Position = Size where it < 26

// The letter that names a part, from A for position 0.
export fn part_letter(at: Position) -> Char { Char(u8('A' + at)) }

// Refuses a number of parts as `plan_act` would. A caller that names parts by their letters as it
// reads them can ask this first.
export fn check_part_count(count: Size) fails NoAct {
  claim fails == (count < 2 or count > 26)

  if count < 2 { fail :too_few_parts(count) }
  if count > 26 { fail :too_many_parts(count) }
}

// Plans an act of these parts in this order, with the shortest transitions, the fewest beats in all
// and no throw above `limit`.
export fn plan_act(parts: [Part], limit: Int) -> Act fails NoAct {
  // She gets an act unless there's a true reason why not, and is told of the first.
  claim never panics
  claim terminates
  claim if parts.size < 2 {
    fails :too_few_parts(count) and count == parts.size
  } else if parts.size > 26 {
    fails :too_many_parts(count) and count == parts.size
  } else if parts.find_where(it => it.pattern.balls() != parts[0].pattern.balls()) is some(odd) {
    fails :different_balls(at, own, first)
      and at == odd
      and own == parts[odd].pattern.balls()
      and first == parts[0].pattern.balls()
  } else if parts.find_where(it => it.pattern.heights.any(own => own > limit)) is some(high) {
    fails :too_high(at, height, allowed)
      and at == high
      and height == parts[high].pattern.heights.max()
      and allowed == limit
  } else {
    succeeds
  }

  // It can be juggled from the first pattern's first beat to the last's, within her limit.
  claim if succeeds {
    after_throws(parts[0].pattern.states[0], result.throws())
      == parts[parts.size - 1].pattern.states[0]
  }

  claim if succeeds { land_apart(result.throws()) }
  claim if succeeds {
    every height in result.throws() { height <= limit }
  }

  // It's her patterns in her order, with only shortest transitions between them.
  claim if succeeds {
    has_stretches(parts, result) and are_shortest(parts, result.transitions)
  }

  // No such act has fewer beats, and it wins the tie with any that has as many.
  claim if succeeds { is_allowed(parts, result) }
  claim if succeeds {
    every other: Act {
      if is_allowed(parts, other) {
        throws_of(other).size >= result.throws().size
          and if throws_of(other).size == result.throws().size {
            comes_first(result.transitions, other.transitions)
          }
      }
    }
  }

  check_part_count(parts.size)
  balls = parts[0].pattern.balls()
  if parts.find_where(other => other.pattern.balls() != balls) is some(at) {
    fail :different_balls(at, parts[at].pattern.balls(), balls)
  }

  if parts.find_where(other => other.pattern.highest_throw() > limit) is some(at) {
    fail :too_high(at, parts[at].pattern.highest_throw(), limit)
  }

  planned = Act.of(parts, choices.best_transitions(parts))
  proof act.can_be_juggled(parts, planned)
  proof act.stays_within(planned, limit, parts.size)
  proof choices.no_act_is_better(parts, planned)
  planned
}

// Why an act can't end with a throw. Its beats count from 0, at the start of the act.
pub type BadFinish =
  | out_of_range(height: Int)
  | too_high(height: Height, limit: Int)
  // No ball comes down on the finish's beat, so there's none to throw.
  | empty_hand(beat: Size)
  // Thrown on `beat`, it would come down with another ball on `landing`.
  | collision(beat: Size, landing: Size)

BadFinish is Shown {
  fn text(self) -> Text {
    match self {
      :out_of_range(height) => "a finish can be a throw of 1 to 35, and not {height}"
      :too_high(height, limit) =>
        "the finish is a throw of {height}, which is above your limit of {limit}"
      :empty_hand(beat) => "the finish needs a ball, but your hand is empty on beat {beat + 1}"
      :collision(beat, landing) =>
        "the finish on beat {beat + 1} would land on beat {landing + 1}, when another ball is due"
    }
  }
}

// Plans the act that `plan_act` would, and ends it with a throw of `finish`. If that throw can't be
// made there, it's refused, since the act is never changed to suit it.
export fn plan_finished_act(parts: [Part], limit: Int, finish: Int) -> FinishedAct
    fails NoAct | BadFinish {
  claim never panics
  claim terminates

  // It ends with the very throw that she asked for, and changes nothing before it.
  claim if succeeds {
    plan_act(parts, limit) returns plain
      and result.act == plain
      and result.finish == finish
      and result.throws() == plain.throws() + [result.finish]
  }

  // It can still be juggled, within her limit.
  claim if succeeds {
    after_throws(parts[0].pattern.states[0], result.throws()) is not none
  }

  claim if succeeds { land_apart(result.throws()) }
  claim if succeeds {
    every height in result.throws() { height <= limit }
  }

  // She gets it unless there's a true reason why not, and is told of the first.
  claim if plan_act(parts, limit) fails reason { fails NoAct(given) and given == reason }
  claim if plan_act(parts, limit) returns plain {
    if not (1 <= finish <= 35) {
      fails BadFinish(:out_of_range(height)) and height == finish
    } else if finish > limit {
      fails BadFinish(:too_high(height, allowed)) and height == finish and allowed == limit
    } else if after_throws(parts[0].pattern.states[0], throws_of(plain) + [Height(finish)])
        is not none {
      succeeds
    } else if parts[parts.size - 1].pattern.heights[0] == 0 {
      fails BadFinish(:empty_hand(beat)) and beat == throws_of(plain).size
    } else {
      fails BadFinish(:collision(beat, landing))
        and beat == throws_of(plain).size
        and landing == beat + finish
    }
  }

  planned = plan_act(parts, limit)
  if not (1 <= finish <= 35) { fail BadFinish.out_of_range(finish) }
  height = Height(finish)
  if height > limit { fail BadFinish.too_high(height, limit) }

  // The act ends with a whole round, so the balls are as they'd be for another.
  state = parts[parts.size - 1].pattern.states[0]
  proof act.can_be_finished(parts[0].pattern.states[0], throws_of(planned), state, height)
  if not is_due(state, 0) { fail BadFinish.empty_hand(planned.throws().size) }
  if is_due(state, height) {
    beat = planned.throws().size
    fail BadFinish.collision(beat, beat + height)
  }

  FinishedAct { act: planned, finish: height }
}
