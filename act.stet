// An act is a string of patterns, each thrown for some rounds, with transitions between them.

part finish, proofs/act

import ./catches { Catches, after_throws, is_due, one_after_another }
import ./choices
import ./notation { Height }
import ./pattern { Pattern, Rounds, is_long_enough, is_stretch }
import ./transition { Transition, is_shortest, wins_tie }

// One pattern of an act, and how many rounds it lasts at least, if she said.
pub type Part { pub readonly pattern: Pattern, pub readonly rounds: Rounds? }

// A count that isn't 1 to 999.
pub data BadRounds { rounds: Int }

BadRounds is Shown {
  fn text(self) -> Text { "a part can have 1 to 999 rounds, and not {@rounds}" }
}

// Without a count, a part lasts a whole round at least, and until every ball has been thrown.
export fn Part.new(pattern: Pattern, rounds: Int?) -> Part fails BadRounds {
  claim never panics
  claim if rounds is some(given) and not (1 <= given <= 999) {
    fails BadRounds { rounds: shown } and shown == given
  } else {
    succeeds and identical(result.pattern, pattern) and result.rounds == rounds
  }

  count = rounds else return Part { pattern, rounds: none }
  Part { pattern, rounds: Rounds.of(count) else fail BadRounds { rounds: count } }
}

// A part's place in its act. There's one for each letter.
pub type Position = Size where it < 26

// The letter that names a part, from A for position 0.
export fn part_letter(at: Position) -> Char { Char(u8('A' + at)) }

// Why there's no act for some parts. `at` is a part's position, from 0.
pub type NoAct =
  | too_few_parts(count: Size)
  | too_many_parts(count: Size)
  // `first` is the first part's number of balls.
  | different_balls(at: Position, balls: Size, first: Size)
  // `height` is that part's highest throw.
  | too_high(at: Position, height: Height, limit: Int)

NoAct is Shown {
  fn text(self) -> Text {
    match self {
      :too_few_parts(count) => "an act needs at least 2 parts, and this has {count}"
      :too_many_parts(count) => "an act can have at most 26 parts, and this has {count}"
      :different_balls(at, balls, first) => {
        own = "part {part_letter(at)} uses {balls.with_noun("ball", "balls")}"
        "{own} and part A uses {first}, and no throw can add a ball or take one away"
      }
      :too_high(at, height, limit) =>
        "part {part_letter(at)} has a throw of {height}, which is above your limit of {limit}"
    }
  }
}

// Refuses a number of parts as `plan_act` would. A caller that names parts by their letters as it
// reads them can ask this first.
export fn check_part_count(count: Size) fails NoAct {
  claim fails == (count < 2 or count > 26)

  if count < 2 { fail :too_few_parts(count) }
  if count > 26 { fail :too_many_parts(count) }
}

// Refuses the parts as `plan_act` would, without planning anything.
export fn check_act(parts: [Part], limit: Int) fails NoAct {
  claim never panics
  claim terminates

  check_part_count(parts.size)
  balls = parts[0].pattern.balls()
  if parts.find_where(other => other.pattern.balls() != balls) is some(at) {
    fail :different_balls(at, parts[at].pattern.balls(), balls)
  }

  if parts.find_where(other => other.pattern.highest_throw() > limit) is some(at) {
    fail :too_high(at, parts[at].pattern.highest_throw(), limit)
  }
}

// The first stretch is thrown, then the first transition, then the second stretch, and so on.
pub data Act {
  // Each part's own throws, from its entry up to its exit.
  stretches: List<List<Height>>,
  // The way from each part into the next.
  transitions: List<Transition>,
} where stretches.size == transitions.size + 1

// Every throw of the act, in order. Unlike a routine, it may not be repeatable as a pattern.
export fn Act.throws(self) -> List<Height> {
  claim never panics
  claim terminates
  claim result == throws_of(self)

  var throws = List<Height>()
  for at, own in @stretches {
    throws.extend(own)
    if at < @transitions.size { throws.extend(@transitions[at].throws) }
  }

  throws
}

// Plans an act of these parts in this order, with the shortest transitions, the fewest beats in all
// and no throw above `limit`.
export fn plan_act(parts: [Part], limit: Int) -> Act fails NoAct {
  // She gets an act unless there's a true reason why not, and is told of the first.
  claim never panics
  claim terminates
  claim if parts.size < 2 {
    fails :too_few_parts(count) and count == parts.size
  } else if parts.size > 26 {
    fails :too_many_parts(count) and count == parts.size
  } else if parts.find_where(it => it.pattern.balls() != parts[0].pattern.balls()) is some(odd) {
    fails :different_balls(at, own, first)
      and at == odd
      and own == parts[odd].pattern.balls()
      and first == parts[0].pattern.balls()
  } else if parts.find_where(it => it.pattern.heights.any(own => own > limit)) is some(high) {
    fails :too_high(at, height, allowed)
      and at == high
      and height == parts[high].pattern.heights.max()
      and allowed == limit
  } else {
    succeeds
  }

  // A caller that asks `check_act` first gets the same refusal, or none.
  claim if check_act(parts, limit) fails reason {
    fails given and given == reason
  } else {
    succeeds
  }

  // It can be juggled from the first pattern's first beat to the last's, within her limit.
  claim if succeeds {
    after_throws(parts[0].pattern.states[0], result.throws())
      == parts[parts.size - 1].pattern.states[0]
  }

  claim if succeeds { land_apart(result.throws()) }
  claim if succeeds {
    every height in result.throws() { height <= limit }
  }

  // It's her patterns in her order, with only shortest transitions between them.
  claim if succeeds {
    has_stretches(parts, result) and are_shortest(parts, result.transitions)
  }

  // No such act has fewer beats, and it wins the tie with any that has as many.
  claim if succeeds { is_allowed(parts, result) }
  claim if succeeds {
    every other: Act {
      if is_allowed(parts, other) {
        throws_of(other).size >= result.throws().size
          and if throws_of(other).size == result.throws().size {
            comes_first(result.transitions, other.transitions)
          }
      }
    }
  }

  check_act(parts, limit)
  planned = Act.of(parts, choices.best_transitions(parts))
  proof can_be_juggled(parts, planned)
  proof stays_within(planned, limit, parts.size)
  proof choices.no_act_is_better(parts, planned)
  planned
}

// The beat at which a part is entered. An act starts on the first part's first throw.
pub spec fn entry_of(transitions: [Transition], at: Int) -> Int {
  if 0 < at <= transitions.size { transitions[at - 1].entry } else { 0 }
}

// The beat before which a part is left. An act ends with a round of the last part.
pub spec fn exit_of(transitions: [Transition], at: Int) -> Int {
  if 0 <= at < transitions.size { transitions[at].exit } else { 0 }
}

// The throws between a part and the next, if there is one.
pub spec fn extra_throws(transitions: [Transition], at: Int) -> [Height] {
  if 0 <= at < transitions.size { transitions[at].throws } else { [] }
}

// The throws of the first `count` parts, each followed by its transition.
pub spec fn throws_before(act: Act, count: Int) -> [Height] {
  if not (0 < count <= act.stretches.size) { return [] }
  throws_before(act, count - 1)
    + act.stretches[count - 1]
    + extra_throws(act.transitions, count - 1)
}

pub spec fn throws_of(act: Act) -> [Height] { throws_before(act, act.stretches.size) }

// One transition leads from each part into the next, and none could be shorter.
pub spec fn are_shortest(parts: [Part], transitions: [Transition]) -> Bool {
  parts.size == transitions.size + 1
    and every at, way in transitions { is_shortest(parts[at].pattern, way, parts[at + 1].pattern) }
}

// Each part has its own throws from its entry, for its rounds and then until its exit comes up.
pub spec fn has_stretches(parts: [Part], act: Act) -> Bool {
  parts.size == act.stretches.size and every at, own in act.stretches {
    is_stretch(
      parts[at].pattern,
      entry_of(act.transitions, at),
      own,
      exit_of(act.transitions, at),
      parts[at].rounds,
    )
  }
}

// The act has shortest transitions, and each part lasts long enough to go from its entry to its
// exit and make its rounds. It may go on for longer.
pub spec fn is_allowed(parts: [Part], act: Act) -> Bool {
  are_shortest(parts, act.transitions) and every at, own in act.stretches {
    is_long_enough(parts[at].pattern, own.size, parts[at].rounds)
      and (entry_of(act.transitions, at) + own.size) % parts[at].pattern.heights.size
        == exit_of(act.transitions, at)
  }
}

// Where the two first differ, `transitions` wins the tie.
pub spec fn comes_first(transitions: [Transition], other: [Transition]) -> Bool {
  every at in 0..min(transitions.size, other.size) {
    if transitions[..at] == other[..at] { wins_tie(transitions[at], other[at]) }
  }
}

// No two throws land on one beat, where a 0 lands on its own.
pub spec fn land_apart(throws: [Height]) -> Bool {
  every i in 0..throws.size {
    every j in 0..i { i + throws[i] != j + throws[j] }
  }
}

// Builds the act that joins the parts by these transitions.
pub fn Act.of(parts: [Part], transitions: [Transition]) -> Act {
  proved require are_shortest(parts, transitions)
  claim result.transitions == transitions and has_stretches(parts, result)
  claim follows_states(parts, result)

  stretches = List.filled_by(parts.size, at => {
    start = if at > 0 { transitions[at - 1].entry } else { 0 }
    end = if at < transitions.size { transitions[at].exit } else { 0 }
    parts[at].pattern.stretch(start, end, parts[at].rounds)
  })

  Act { stretches, transitions: copy transitions }
}
