// What makes a choice the best one, given how many beats are left from each entry of the next part.
// Those are called `later`. fewest.stet shows that following such choices gives the best act.

part of choices

// No count of beats is more than this many parts could last, so adding a part can't overflow it.
spec fn fits(counts: [Int], parts: Int) -> Bool {
  every beats in counts { 0 <= beats <= parts * longest_part }
}

// How long a stretch lasts: `least` beats from beat `start`, and then until beat `end` comes up.
// It's the rule that `stretch_size` is checked against, so the two have to stay apart.
spec fn stretch_beats(period: Int, least: Int, start: Int, end: Int) -> Int {
  claim if period > 0 { least <= result < least + period }

  if period > 0 { least + (end - start - least).floor_mod(period) } else { 0 }
}

// Of the first `count` entries that `extra` throws can reach from `exit`, `best` leaves the fewest
// beats, and is the earliest that does. It's none if they reach none.
spec fn is_best_entry(
  from: Pattern,
  exit: Int,
  to: Pattern,
  extra: Beats,
  later: [Int],
  count: Int,
  best: Size?,
) -> Bool {
  0 <= exit < from.states.size
    and count <= later.size
    and later.size == to.states.size
    and (if best is some(entry) { entry < count and can_join(from, exit, to, entry, extra) })
    and every other in 0..count {
      if can_join(from, exit, to, other, extra) {
        best is some(entry) and (later[entry], Int(entry)) <= (later[other], other)
      }
    }
}

// `entries` has each exit's best entry. Of the first `count` exits that have one, `best` ends the
// act soonest, and is the earliest that does. It's none if none has an entry.
spec fn is_best_exit(
  start: Int,
  least: Int,
  extra: Beats,
  entries: [Size?],
  later: [Int],
  count: Int,
  best: Choice?,
) -> Bool {
  count <= entries.size
    and (if best is some(choice) {
      choice.exit < count
        and entries[choice.exit] == choice.entry
        and choice.extra == extra
        and choice.beats
          == stretch_beats(entries.size, least, start, choice.exit)
            + extra
            + beats_at(later, choice.entry)
    })
    and every exit in 0..count {
      if entries[exit] is some(entry) {
        best is some(choice)
          and (choice.beats, Int(choice.exit))
            <= (
              stretch_beats(entries.size, least, start, exit) + extra + beats_at(later, entry),
              exit,
            )
      }
    }
}

// The count for an entry. The 0 is only there to define it for a beat that the pattern doesn't
// have.
spec fn beats_at(counts: [Int], start: Int) -> Int {
  if 0 <= start < counts.size { counts[start] } else { 0 }
}

// How long a part lasts if it's entered at `start`, and left at `end` as soon as it may be.
spec fn part_beats(from: Part, start: Int, end: Int) -> Int {
  stretch_beats(from.pattern.heights.size, from.pattern.least_beats(from.rounds), start, end)
}

// For a part that's entered at `start`, the choice is a shortest transition with its beats counted
// rightly. No other ends the act sooner, or as soon with an earlier exit and then entry.
spec fn is_best_choice(from: Part, to: Pattern, later: [Int], start: Int, choice: Choice) -> Bool {
  choice.exit < from.pattern.states.size
    and choice.entry < to.states.size
    and can_join(from.pattern, choice.exit, to, choice.entry, choice.extra)
    and is_fewest(from.pattern, to, choice.extra)
    and choice.beats
      == part_beats(from, start, choice.exit) + choice.extra + beats_at(later, choice.entry)
    and every exit in 0..from.pattern.states.size {
      every entry in 0..to.states.size {
        if can_join(from.pattern, exit, to, entry, choice.extra) {
          (choice.beats, Int(choice.exit), Int(choice.entry))
            <= (part_beats(from, start, exit) + choice.extra + beats_at(later, entry), exit, entry)
        }
      }
    }
}

// The best exit, with its best entry, beats every other pair.
proof fn best_of_best(
  from: Part,
  to: Pattern,
  extra: Beats,
  entries: [Size?],
  later: [Int],
  start: Int,
  choice: Choice,
) {
  require entries.size == from.pattern.states.size, is_fewest(from.pattern, to, extra)
  require every exit, entry in entries {
    is_best_entry(from.pattern, exit, to, extra, later, later.size, entry)
  }

  require is_best_exit(
    start,
    from.pattern.least_beats(from.rounds),
    extra,
    entries,
    later,
    entries.size,
    choice,
  )
  claim is_best_choice(from, to, later, start, choice)
}

// There's a best choice for each beat at which the part might be entered.
spec fn is_table(from: Part, to: Pattern, later: [Int], choices: [Choice]) -> Bool {
  choices.size == from.pattern.states.size
    and every start, choice in choices { is_best_choice(from, to, later, start, choice) }
}

// How long the last part lasts from each entry, given that it ends with a round.
spec fn ending_beats(last: Part) -> [Int] {
  range_list(0, last.pattern.states.size).map(start => part_beats(last, start, 0))
}

// The beats left in the act from each entry, if she follows that entry's choice.
spec fn beats_of(choices: [Choice]) -> [Int] { choices.map(choice => choice.beats) }

// The beats left in the act from each entry of part `at`. The last part has no table of choices.
spec fn beats_left(parts: [Part], tables: [List<Choice>], at: Int) -> [Int] {
  if not (0 <= at < parts.size) { return [] }
  if at < tables.size { beats_of(tables[at]) } else { ending_beats(parts[at]) }
}

// Each part from `first` on, but the last, has its best choices given those of the part after it.
spec fn are_tables_from(parts: [Part], tables: [List<Choice>], first: Int) -> Bool {
  0 <= first < parts.size and tables.size == parts.size - 1 and every at in first..tables.size {
    is_table(parts[at], parts[at + 1].pattern, beats_left(parts, tables, at + 1), tables[at])
  }
}
