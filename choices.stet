// Chooses among equally short transitions, so that a whole act has the fewest beats.
//
// All that the rest of an act depends on is the beat at which a part is entered. So this works back
// from the last part, finding the best way to finish from each beat of each, and then follows those
// choices forward from the first throw.

import ./act { Part }
import ./catches { Beats }
import ./pattern { Pattern }
import ./transition { Transition, can_join }

// The best way to carry on after entering a part at some beat: leave it at `exit`, make `extra`
// throws, and enter the next part at `entry`. The act then ends `beats` after the part began.
data Choice { beats: Int, exit: Size, extra: Beats, entry: Size }

pub fn best_transitions(parts: [Part]) -> List<Transition> {
  tables = choices_by_part(parts)
  var transitions = List<Transition>(), start = 0
  for at in 0..parts.size - 1 {
    choice = tables[at][start]
    (from, to) = (parts[at].pattern, parts[at + 1].pattern)
    transitions.push(transition.join(from, choice.exit, to, choice.entry, choice.extra))
    start = choice.entry
  }

  transitions
}

// For each part, the choice for each beat at which it might be entered.
fn choices_by_part(parts: [Part]) -> List<List<Choice>> {
  last = parts.size - 1
  var tables = List.filled(parts.size, List<Choice>())
  tables[last] = endings(parts[last])
  for at in reverse 0..last {
    tables[at] = best_choices(parts[at], parts[at + 1].pattern, tables[at + 1])
  }

  tables
}

// The last part has no choice but to finish its round.
fn endings(last: Part) -> List<Choice> {
  period = last.pattern.heights.size
  least = last.pattern.least_beats(last.rounds)
  List.filled_by(period, start => {
    Choice { beats: stretch_size(period, least, start, 0), exit: 0, extra: 0, entry: 0 }
  })
}

// `later` has the choices for the next part, whose pattern is `to`.
fn best_choices(from: Part, to: Pattern, later: [Choice]) -> List<Choice> {
  period = from.pattern.heights.size
  least = from.pattern.least_beats(from.rounds)
  extra = Beats(transition.shortest(from.pattern, to).throws.size)
  entries = List.filled_by(period, exit => best_entry(from.pattern, exit, to, extra, later))
  List.filled_by(period, start => best_exit(start, least, extra, entries, later))
}

// Of the entries that `extra` throws can reach from this exit, the earliest that finishes soonest.
fn best_entry(from: Pattern, exit: Size, to: Pattern, extra: Beats, later: [Choice]) -> Size? {
  var best: Size? = none
  for entry, rest in later {
    if not can_join(from, exit, to, entry, extra) { continue }
    if best is some(known) and later[known].beats <= rest.beats { continue }
    best = entry
  }

  best
}

// Of the exits that lead to an entry, the earliest that finishes soonest.
fn best_exit(start: Size, least: Int, extra: Beats, entries: [Size?], later: [Choice]) -> Choice {
  var best: Choice? = none
  for exit, reached in entries {
    entry = reached else continue
    beats = stretch_size(entries.size, least, start, exit) + extra + later[entry].beats
    if best is some(known) and known.beats <= beats { continue }
    best = Choice { beats, exit, extra, entry }
  }

  best else panic("the shortest transition has an exit")
}

// A stretch lasts `least` beats from beat `start`, and then waits for beat `end` to come up.
fn stretch_size(period: Size, least: Int, start: Size, end: Size) -> Int {
  least + (end - start - least).floor_mod(period)
}
