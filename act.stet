// An act is a string of patterns, each thrown for some rounds, with transitions between them.

import ./notation { Height }
import ./pattern { Pattern, Rounds }
import ./transition { Transition }

// One pattern of an act, and how many rounds it lasts at least, if she said.
pub type Part { pub readonly pattern: Pattern, pub readonly rounds: Rounds? }

// A count that isn't 1 to 999.
pub data BadRounds { rounds: Int }

BadRounds is Shown {
  fn text(self) -> Text { "a part can have 1 to 999 rounds, and not {@rounds}" }
}

// Without a count, a part lasts a whole round at least, and until every ball has been thrown.
export fn Part.new(pattern: Pattern, rounds: Int?) -> Part fails BadRounds {
  count = rounds else return Part { pattern, rounds: none }
  Part { pattern, rounds: Rounds.of(count) else fail BadRounds { rounds: count } }
}

// The first stretch is thrown, then the first transition, then the second stretch, and so on.
pub data Act {
  // Each part's own throws, from its entry up to its exit.
  stretches: List<List<Height>>,
  // The way from each part into the next.
  transitions: List<Transition>,
} where stretches.size == transitions.size + 1

// Builds the act that joins the parts by these transitions. It starts on the first part's first
// throw, and ends with a round of the last.
pub fn Act.of(parts: [Part], transitions: [Transition]) -> Act {
  stretches = List.filled_by(parts.size, at => {
    start = if at > 0 { transitions[at - 1].entry } else { 0 }
    end = if at < transitions.size { transitions[at].exit } else { 0 }
    parts[at].pattern.stretch(start, end, parts[at].rounds)
  })

  Act { stretches, transitions: copy transitions }
}

// Every throw of the act, in order. Unlike a routine, it may not be repeatable as a pattern.
export fn Act.throws(self) -> List<Height> {
  var throws = copy @stretches[0]
  for at, way in @transitions {
    throws.extend(way.throws)
    throws.extend(@stretches[at + 1])
  }

  throws
}
