// An act is a string of patterns, each thrown for some rounds, with transitions between them.

part proofs/act

import ./catches { Catches, after_throws, is_due, one_after_another }
import ./notation { Height }
import ./pattern { Pattern, Rounds, is_long_enough, is_stretch }
import ./transition { Transition, is_shortest, wins_tie }

// One pattern of an act, and how many rounds it lasts at least, if she said.
pub type Part { pub readonly pattern: Pattern, pub readonly rounds: Rounds? }

// A count that isn't 1 to 999.
pub data BadRounds { rounds: Int }

BadRounds is Shown {
  fn text(self) -> Text { "a part can have 1 to 999 rounds, and not {@rounds}" }
}

// Without a count, a part lasts a whole round at least, and until every ball has been thrown.
export fn Part.new(pattern: Pattern, rounds: Int?) -> Part fails BadRounds {
  claim never panics
  claim if rounds is some(given) and not (1 <= given <= 999) {
    fails BadRounds { rounds: shown } and shown == given
  } else {
    succeeds and identical(result.pattern, pattern) and result.rounds == rounds
  }

  count = rounds else return Part { pattern, rounds: none }
  Part { pattern, rounds: Rounds.of(count) else fail BadRounds { rounds: count } }
}

// The first stretch is thrown, then the first transition, then the second stretch, and so on.
pub data Act {
  // Each part's own throws, from its entry up to its exit.
  stretches: List<List<Height>>,
  // The way from each part into the next.
  transitions: List<Transition>,
} where stretches.size == transitions.size + 1

// The beat at which a part is entered. An act starts on the first part's first throw.
pub spec fn entry_of(transitions: [Transition], at: Int) -> Int {
  if 0 < at <= transitions.size { transitions[at - 1].entry } else { 0 }
}

// The beat before which a part is left. An act ends with a round of the last part.
pub spec fn exit_of(transitions: [Transition], at: Int) -> Int {
  if 0 <= at < transitions.size { transitions[at].exit } else { 0 }
}

// The throws between a part and the next, if there is one.
pub spec fn extra_throws(transitions: [Transition], at: Int) -> [Height] {
  if 0 <= at < transitions.size { transitions[at].throws } else { [] }
}

// The throws of the first `count` parts, each followed by its transition.
pub spec fn throws_before(act: Act, count: Int) -> [Height] {
  if not (0 < count <= act.stretches.size) { return [] }
  throws_before(act, count - 1)
    + act.stretches[count - 1]
    + extra_throws(act.transitions, count - 1)
}

pub spec fn throws_of(act: Act) -> [Height] { throws_before(act, act.stretches.size) }

// One transition leads from each part into the next, and none could be shorter.
pub spec fn are_shortest(parts: [Part], transitions: [Transition]) -> Bool {
  parts.size == transitions.size + 1
    and every at, way in transitions { is_shortest(parts[at].pattern, way, parts[at + 1].pattern) }
}

// Each part has its own throws from its entry, for its rounds and then until its exit comes up.
pub spec fn has_stretches(parts: [Part], act: Act) -> Bool {
  parts.size == act.stretches.size and every at, own in act.stretches {
    is_stretch(
      parts[at].pattern,
      entry_of(act.transitions, at),
      own,
      exit_of(act.transitions, at),
      parts[at].rounds,
    )
  }
}

// The act has shortest transitions, and each part lasts long enough to go from its entry to its
// exit and make its rounds. It may go on for longer.
pub spec fn is_allowed(parts: [Part], act: Act) -> Bool {
  are_shortest(parts, act.transitions) and every at, own in act.stretches {
    is_long_enough(parts[at].pattern, own.size, parts[at].rounds)
      and (entry_of(act.transitions, at) + own.size) % parts[at].pattern.heights.size
        == exit_of(act.transitions, at)
  }
}

// Where the two first differ, `transitions` wins the tie.
pub spec fn comes_first(transitions: [Transition], other: [Transition]) -> Bool {
  every at in 0..min(transitions.size, other.size) {
    if transitions[..at] == other[..at] { wins_tie(transitions[at], other[at]) }
  }
}

// No two throws land on one beat, where a 0 lands on its own.
pub spec fn land_apart(throws: [Height]) -> Bool {
  every i in 0..throws.size {
    every j in 0..i { i + throws[i] != j + throws[j] }
  }
}

// Builds the act that joins the parts by these transitions.
pub fn Act.of(parts: [Part], transitions: [Transition]) -> Act {
  proved require are_shortest(parts, transitions)
  claim result.transitions == transitions and has_stretches(parts, result)
  claim follows_states(parts, result)

  stretches = List.filled_by(parts.size, at => {
    start = if at > 0 { transitions[at - 1].entry } else { 0 }
    end = if at < transitions.size { transitions[at].exit } else { 0 }
    parts[at].pattern.stretch(start, end, parts[at].rounds)
  })

  Act { stretches, transitions: copy transitions }
}

// Every throw of the act, in order. Unlike a routine, it may not be repeatable as a pattern.
export fn Act.throws(self) -> List<Height> {
  claim never panics
  claim terminates
  claim result == throws_of(self)

  var throws = List<Height>()
  for at, own in @stretches {
    throws.extend(own)
    if at < @transitions.size { throws.extend(@transitions[at].throws) }
  }

  throws
}

// An act, and one more throw on the beat after its last. It's a type of its own because Rust
// callers build an `Act` and take it apart by its fields, so a new field would break them.
pub data FinishedAct { act: Act, finish: Height }

// Every throw of the act, and then the finish.
export fn FinishedAct.throws(self) -> List<Height> {
  claim never panics
  claim terminates
  claim result == throws_of(@act) + [@finish]

  var throws = @act.throws()
  throws.push(@finish)
  throws
}
