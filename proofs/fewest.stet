// Why following the choices gives the act with the fewest beats, and the one that wins every tie.
//
// Take the beats before some part, and add those that its choice says are left. That sum stays the
// same from part to part if she follows the choices, and can only grow if she doesn't.

part of choices

// The beats of the first `count` parts and their transitions, if she takes each exit when she can.
spec fn beats_before(parts: [Part], route: [Transition], count: Int) -> Int {
  if not (0 < count <= parts.size) { return 0 }
  at = count - 1
  beats_before(parts, route, at)
    + part_beats(parts[at], entry_of(route, at), exit_of(route, at))
    + extra_throws(route, at).size
}

spec fn is_best_route(parts: [Part], route: [Transition]) -> Bool {
  every other: List<Transition> {
    if are_shortest(parts, other) { is_no_worse(parts, route, other) }
  }
}

spec fn is_no_worse(parts: [Part], route: [Transition], other: [Transition]) -> Bool {
  (own, others) = (beats_before(parts, route, parts.size), beats_before(parts, other, parts.size))
  own < others or (own == others and comes_first(route, other))
}

spec fn follows_choices(parts: [Part], tables: [List<Choice>], route: [Transition]) -> Bool {
  route.size <= tables.size < parts.size and every at, way in route {
    tables[at].get(entry_of(route, at)) is some(choice)
      and way.exit == choice.exit
      and way.entry == choice.entry
      and way.throws.size == choice.extra
      and is_lowest(parts[at].pattern, way, parts[at + 1].pattern)
  }
}

// The beats of the whole act, if she follows `route` into part `at` and the choices from there.
spec fn forecast(parts: [Part], tables: [List<Choice>], route: [Transition], at: Int) -> Int {
  beats_before(parts, route, at) + beats_at(beats_left(parts, tables, at), entry_of(route, at))
}

// A shortest way out of a part is no better than the choice, and is no earlier if it's as good.
proof fn choice_wins(parts: [Part], tables: [List<Choice>], route: [Transition], at: Int) {
  require can_plan(parts), are_tables_from(parts, tables, 0), are_shortest(parts, route)
  require 0 <= at < route.size

  spec (now, next) = (forecast(parts, tables, route, at), forecast(parts, tables, route, at + 1))
  claim tables[at].get(entry_of(route, at)) is some(choice)
    and (now, choice.exit, choice.entry) <= (next, route[at].exit, route[at].entry)
    and if (choice.exit, choice.entry) == (route[at].exit, route[at].entry) { now == next }

  spec (from, to) = (parts[at].pattern, parts[at + 1].pattern)
  spec best = tables[at][entry_of(route, at)]
  prove is_best_choice(parts[at], to, beats_left(parts, tables, at + 1), entry_of(route, at), best)
  transition.shortest_can_join(from, route[at], to, best.exit, best.entry, best.extra)
}

proof fn forecast_grows(parts: [Part], tables: [List<Choice>], route: [Transition], at: Int) {
  require can_plan(parts), are_tables_from(parts, tables, 0), are_shortest(parts, route)
  require 0 <= at < parts.size
  decreases parts.size - at

  spec total = beats_before(parts, route, parts.size)
  claim forecast(parts, tables, route, at) <= total
  claim if follows_choices(parts, tables, route) { forecast(parts, tables, route, at) == total }

  if at < route.size {
    choice_wins(parts, tables, route, at)
    forecast_grows(parts, tables, route, at + 1)
  }
}

proof fn same_start(parts: [Part], route: [Transition], other: [Transition], count: Int) {
  require 0 <= count <= min(route.size, other.size)
  require every at in 0..count { route[at] == other[at] }
  decreases count
  claim beats_before(parts, route, count) == beats_before(parts, other, count)

  if count > 0 { same_start(parts, route, other, count - 1) }
}

proof fn first_difference_wins(
  parts: [Part],
  tables: [List<Choice>],
  route: [Transition],
  other: [Transition],
  at: Int,
) {
  require can_plan(parts), are_tables_from(parts, tables, 0), follows_choices(parts, tables, route)
  require are_shortest(parts, route), are_shortest(parts, other)
  require beats_before(parts, route, parts.size) == beats_before(parts, other, parts.size)
  require 0 <= at < route.size, route[..at] == other[..at]
  claim wins_tie(route[at], other[at])

  same_start(parts, route, other, at)
  forecast_grows(parts, tables, route, at)
  forecast_grows(parts, tables, other, at + 1)
  choice_wins(parts, tables, other, at)
}

proof fn choices_are_best(parts: [Part], tables: [List<Choice>], route: [Transition]) {
  require can_plan(parts), are_tables_from(parts, tables, 0), follows_choices(parts, tables, route)
  require are_shortest(parts, route)
  claim is_best_route(parts, route)

  prove every other: List<Transition> {
    if are_shortest(parts, other) { is_no_worse(parts, route, other) }
  } by {
    forecast_grows(parts, tables, route, 0)
    forecast_grows(parts, tables, other, 0)
    if beats_before(parts, route, parts.size) == beats_before(parts, other, parts.size) {
      prove every at in 0..route.size {
        if route[..at] == other[..at] { wins_tie(route[at], other[at]) }
      } by {
        first_difference_wins(parts, tables, route, other, at)
      }
    }
  }
}

proof fn beats_add_up(parts: [Part], act: Act, count: Int) {
  require is_allowed(parts, act), 0 <= count <= parts.size
  decreases count
  claim throws_before(act, count).size >= beats_before(parts, act.transitions, count)
  claim if has_stretches(parts, act) {
    throws_before(act, count).size == beats_before(parts, act.transitions, count)
  }

  if count > 0 {
    spec at = count - 1
    beats_add_up(parts, act, at)
    part_lasts(
      parts[at],
      entry_of(act.transitions, at),
      act.stretches[at],
      exit_of(act.transitions, at),
    )
  }
}

proof fn part_lasts(from: Part, start: Int, throws: [Height], end: Int) {
  require start >= 0, is_long_enough(from.pattern, throws.size, from.rounds)
  require (start + throws.size) % from.pattern.heights.size == end
  claim throws.size >= part_beats(from, start, end)
  claim if is_stretch(from.pattern, start, throws, end, from.rounds) {
    throws.size == part_beats(from, start, end)
  }

  prove is_long_enough(from.pattern, part_beats(from, start, end), from.rounds)
}

pub proof fn no_act_is_better(parts: [Part], act: Act) {
  require are_shortest(parts, act.transitions), is_best_route(parts, act.transitions)
  require has_stretches(parts, act)
  claim is_allowed(parts, act)
  claim every other: Act {
    if is_allowed(parts, other) {
      throws_of(other).size >= throws_of(act).size
        and if throws_of(other).size == throws_of(act).size {
          comes_first(act.transitions, other.transitions)
        }
    }
  } by {
    beats_add_up(parts, act, parts.size)
    beats_add_up(parts, other, parts.size)
  }
}
