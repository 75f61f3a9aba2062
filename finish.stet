// A finish is one more throw after an act, which sends a ball up to end it.

// As a module of its own, this would reorder the cases of Rust's `PlanFinishedActFailure`.
part of act

// An act, and one more throw on the beat after its last. It's a type of its own because Rust
// callers build an `Act` and take it apart by its fields, so a new field would break them.
pub data FinishedAct { act: Act, finish: Height }

// Every throw of the act, and then the finish.
export fn FinishedAct.throws(self) -> List<Height> {
  claim never panics
  claim terminates
  claim result == throws_of(@act) + [@finish]

  var throws = @act.throws()
  throws.push(@finish)
  throws
}

// Why an act can't end with a throw. Its beats count from 0, at the start of the act.
pub type BadFinish =
  | out_of_range(height: Int)
  | too_high(height: Height, limit: Int)
  // No ball comes down on the finish's beat, so there's none to throw.
  | empty_hand(beat: Size)
  // Thrown on `beat`, it would come down with another ball on `landing`.
  | collision(beat: Size, landing: Size)

BadFinish is Shown {
  fn text(self) -> Text {
    match self {
      :out_of_range(height) => finish_out_of_range("{height}")
      :too_high(height, limit) =>
        "the finish is a throw of {height}, which is above your limit of {limit}"
      :empty_hand(beat) => "the finish needs a ball, but your hand is empty on beat {beat + 1}"
      :collision(beat, landing) =>
        "the finish on beat {beat + 1} would land on beat {landing + 1}, when another ball is due"
    }
  }
}

// The sentence for `out_of_range`, which a caller can also give for a number too long for an Int.
export fn finish_out_of_range(number: Str) -> Text {
  "a finish can be a throw of 1 to 35, and not {number}"
}

// Plans the act that `plan_act` would, and ends it with a throw of `finish`. If that throw can't be
// made there, it's refused, since the act is never changed to suit it.
export fn plan_finished_act(parts: [Part], limit: Int, finish: Int) -> FinishedAct
    fails NoAct | BadFinish {
  claim never panics
  claim terminates

  // It ends with the very throw that she asked for, and changes nothing before it.
  claim if succeeds {
    plan_act(parts, limit) returns plain
      and result.act == plain
      and result.finish == finish
      and result.throws() == plain.throws() + [result.finish]
  }

  // It can still be juggled, within her limit.
  claim if succeeds {
    after_throws(parts[0].pattern.states[0], result.throws()) is not none
  }

  claim if succeeds { land_apart(result.throws()) }
  claim if succeeds {
    every height in result.throws() { height <= limit }
  }

  // She gets it unless there's a true reason why not, and is told of the first.
  claim if plan_act(parts, limit) fails reason { fails NoAct(given) and given == reason }
  claim if plan_act(parts, limit) returns plain {
    if not (1 <= finish <= 35) {
      fails BadFinish(:out_of_range(height)) and height == finish
    } else if finish > limit {
      fails BadFinish(:too_high(height, allowed)) and height == finish and allowed == limit
    } else if after_throws(parts[0].pattern.states[0], throws_of(plain) + [Height(finish)])
        is not none {
      succeeds
    } else if parts[parts.size - 1].pattern.heights[0] == 0 {
      fails BadFinish(:empty_hand(beat)) and beat == throws_of(plain).size
    } else {
      fails BadFinish(:collision(beat, landing))
        and beat == throws_of(plain).size
        and landing == beat + finish
    }
  }

  planned = plan_act(parts, limit)
  if not (1 <= finish <= 35) { fail BadFinish.out_of_range(finish) }
  height = Height(finish)
  if height > limit { fail BadFinish.too_high(height, limit) }

  // The act ends with a whole round, so the balls are as they'd be for another.
  state = parts[parts.size - 1].pattern.states[0]
  proof can_be_finished(parts[0].pattern.states[0], throws_of(planned), state, height)
  if not is_due(state, 0) { fail BadFinish.empty_hand(planned.throws().size) }
  if is_due(state, height) {
    beat = planned.throws().size
    fail BadFinish.collision(beat, beat + height)
  }

  FinishedAct { act: planned, finish: height }
}
