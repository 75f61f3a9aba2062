// Chooses among equally short transitions, so that a whole act has the fewest beats.
//
// All that the rest of an act depends on is the beat at which a part is entered. So this works back
// from the last part, finding the best way to finish from each beat of each, and then follows those
// choices forward from the first throw.

part proofs/choices, proofs/fewest

import ./act {
  Act, Part, are_shortest, comes_first, entry_of, exit_of, extra_throws, has_stretches, is_allowed,
  throws_before, throws_of,
}
import ./catches { Beats }
import ./notation { Height }
import ./pattern { Pattern, is_long_enough, is_stretch }
import ./transition { Transition, can_join, is_fewest, is_lowest, is_shortest, wins_tie }

// The best way to carry on after entering a part at some beat: leave it at `exit`, make `extra`
// throws, and enter the next part at `entry`. The act then ends `beats` after the part began.
data Choice { beats: Int, exit: Size, extra: Beats, entry: Size }

// These only show that a count of beats can't overflow. An act has up to 26 parts, each with up to
// 999 rounds, and a round is a list, which Stet limits to 2^48 items.
const most_parts = 26
const longest_round = 1 << 48
const longest_minimum = 999 * longest_round

// After its minimum, a part waits less than a round for its exit. Its transition has at most 35
// throws, which is less than the longest round too.
const longest_part = longest_minimum + 2 * longest_round

// The parts have the same number of balls, and are few enough that their beats can be counted.
spec fn can_plan(parts: [Part]) -> Bool {
  1 <= parts.size <= most_parts
    and every other in parts { other.pattern.balls() == parts[0].pattern.balls() }
}

pub fn best_transitions(parts: [Part]) -> List<Transition> {
  proved require can_plan(parts)
  claim never panics
  claim terminates
  claim are_shortest(parts, result) and is_best_route(parts, result)
  claim every at, way in result {
    every height in way.throws {
      height <= max(parts[at].pattern.highest_throw(), parts[at + 1].pattern.highest_throw())
    }
  }

  tables = choices_by_part(parts)
  var transitions = List<Transition>(), start = 0
  for at in 0..parts.size - 1 {
    invariant transitions.size == at and 0 <= start < parts[at].pattern.states.size
    invariant start == entry_of(transitions, at) and follows_choices(parts, tables, transitions)
    invariant every done, way in transitions {
      is_shortest(parts[done].pattern, way, parts[done + 1].pattern)
    }

    choice = tables[at][start]
    (from, to) = (parts[at].pattern, parts[at + 1].pattern)
    transitions.push(transition.join(from, choice.exit, to, choice.entry, choice.extra))
    start = choice.entry
  }

  proof choices_are_best(parts, tables, transitions)
  transitions
}

// For each part but the last, the choice for each beat at which it might be entered.
fn choices_by_part(parts: [Part]) -> List<List<Choice>> {
  proved require can_plan(parts)
  claim never panics
  claim terminates
  claim are_tables_from(parts, result, 0)

  last = parts.size - 1
  var tables = List.filled(last, List<Choice>()), later = endings(parts[last])
  for at in reverse 0..last {
    // The parts from `at` on are done, and each one's choices are the best given the next one's.
    invariant are_tables_from(parts, tables, at)
    invariant later == beats_left(parts, tables, at) and fits(later, parts.size - at)

    tables[at] = best_choices(parts[at], parts[at + 1].pattern, later)
    later = tables[at].map(choice => choice.beats)
  }

  tables
}

// How many beats the last part lasts, from each entry. It has no choice but to finish its round.
fn endings(last: Part) -> List<Int> {
  claim never panics
  claim result == ending_beats(last) and fits(result, 1)

  period = last.pattern.heights.size
  least = last.pattern.least_beats(last.rounds)
  List.filled_by(period, start => stretch_size(period, least, start, 0))
}

// The next part's pattern is `to`, and `later` has the beats left in the act from each of its
// entries.
fn best_choices(from: Part, to: Pattern, later: [Int]) -> List<Choice> {
  proved require from.pattern.balls() == to.balls() and later.size == to.states.size
  proved require fits(later, most_parts - 1)
  claim never panics
  claim terminates
  claim is_table(from, to, later, result)
  claim every count in 0..most_parts {
    if fits(later, count) { fits(beats_of(result), count + 1) }
  }

  period = from.pattern.heights.size
  least = from.pattern.least_beats(from.rounds)
  extra = transition.fewest_throws(from.pattern, to)
  entries = List.filled_by(period, exit => best_entry(from.pattern, exit, to, extra, later))
  choices = List.filled_by(period, start => best_exit(start, least, extra, entries, later))
  prove every start, choice in choices { is_best_choice(from, to, later, start, choice) } by {
    best_of_best(from, to, extra, entries, later, start, choice)
  }

  choices
}

// Of the entries that `extra` throws can reach from this exit, the earliest that finishes soonest.
fn best_entry(from: Pattern, exit: Size, to: Pattern, extra: Beats, later: [Int]) -> Size? {
  require exit < from.states.size, later.size == to.states.size
  claim never panics
  claim is_best_entry(from, exit, to, extra, later, later.size, result)

  var best: Size? = none
  for entry, rest in later {
    if not can_join(from, exit, to, entry, extra) { continue }
    if best is some(known) and later[known] <= rest { continue }
    best = entry
  }

  best
}

// Of the exits that lead to an entry, the earliest that finishes soonest.
fn best_exit(start: Size, least: Int, extra: Beats, entries: [Size?], later: [Int]) -> Choice {
  proved require start < entries.size
    and 0 <= least <= longest_minimum
    and fits(later, most_parts - 1)
  proved require every reached in entries {
    if reached is some(entry) { entry < later.size }
  }

  proved require any reached in entries { reached is not none }
  claim never panics
  claim is_best_exit(start, least, extra, entries, later, entries.size, result)

  var best: Choice? = none
  for exit, reached in entries {
    invariant is_best_exit(start, least, extra, entries, later, exit, best)

    entry = reached else continue
    beats = stretch_size(entries.size, least, start, exit) + extra + later[entry]
    if best is some(known) and known.beats <= beats { continue }
    best = Choice { beats, exit, extra, entry }
  }

  best else panic("the shortest transition has an exit")
}

// A stretch lasts `least` beats from beat `start`, and then waits for beat `end` to come up.
fn stretch_size(period: Size, least: Int, start: Size, end: Size) -> Int {
  least + (end - start - least).floor_mod(period)
}
