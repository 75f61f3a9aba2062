// Why a pattern without collisions goes round a cycle of states, and the other way about.

part of pattern

// The place in a round of a beat that may be in any round, even one before beat 0.
spec fn place(beat: Int, period: Int) -> Int {
  claim if period > 0 { 0 <= result < period }

  if period <= 0 { 0 } else if beat % period < 0 { beat % period + period } else { beat % period }
}

proof fn place_repeats(beat: Int, rounds: Int, period: Int) {
  require period > 0
  claim place(beat + rounds * period, period) == place(beat, period)
}

spec fn rounds_before(beat: Int, period: Int) -> Int {
  claim if period > 0 { beat == result * period + place(beat, period) }

  if period <= 0 { 0 } else if beat % period < 0 { beat / period - 1 } else { beat / period }
}

spec fn throw_on(throws: [Height], beat: Int) -> Height {
  throws.get(place(beat, throws.size)) else 0
}

proof fn lands_in_its_place(throws: [Height], beat: Int) {
  require throws.size > 0
  claim landing(throws, place(beat, throws.size))
    == place(beat + throw_on(throws, beat), throws.size)

  place_repeats(
    place(beat, throws.size) + throw_on(throws, beat),
    rounds_before(beat, throws.size),
    throws.size,
  )
}

// A ball that was thrown before `now` comes down on `beat`.
spec fn is_coming(throws: [Height], now: Int, beat: Int) -> Bool {
  any thrown in -35..now { thrown + throw_on(throws, thrown) == beat }
}

spec fn is_state_on(throws: [Height], now: Int, state: Catches) -> Bool {
  every k in 0..=35 { is_due(state, k) == is_coming(throws, now, now + k) }
}

proof fn state_advances(throws: [Height], now: Int, state: Catches) {
  require now >= -35, is_state_on(throws, now, state)
  claim is_state_on(throws, now + 1, after_throw(state, throw_on(throws, now)))
}

proof fn same_catches(a: Catches, b: Catches) {
  require every k in 0..35 { is_due(a, k) == is_due(b, k) }
  claim a == b
}

proof fn coming_repeats(throws: [Height], k: Int) {
  require throws.size > 0, k >= 0
  claim is_coming(throws, 0, k) == is_coming(throws, throws.size, throws.size + k)

  prove every thrown in -35..0 {
    throw_on(throws, thrown + throws.size) == throw_on(throws, thrown)
  }
}

proof fn target_is_free(throws: [Height], at: Int) {
  require is_jugglable(throws), 0 <= at < throws.size
  claim not is_coming(throws, at, at + throws[at])

  prove every thrown in -35..at { thrown + throw_on(throws, thrown) != at + throws[at] } by {
    lands_in_its_place(throws, thrown)
  }
}

// There are as many throws as beats, and no two land together, so one lands on each beat.
proof fn hand_has_a_ball(throws: [Height], at: Int) {
  require is_jugglable(throws), 0 <= at < throws.size, throws[at] > 0
  claim is_coming(throws, at, at)

  pigeonhole_in_range(range_list(0, throws.size), i => landing(throws, i), 0, throws.size)
  if range_list(0, throws.size).first_where(i => landing(throws, i) == at) is some(source) {
    place_repeats(source, -rounds_before(source + throws[source], throws.size), throws.size)
  }
}

proof fn states_form_a_cycle(throws: [Height], states: [Catches]) {
  require is_jugglable(throws), states.size == throws.size
  require every at in 0..throws.size { is_state_on(throws, at, states[at]) }
  claim is_cycle(throws, states)

  prove every at in 0..throws.size { can_throw(states[at], throws[at]) } by {
    target_is_free(throws, at)
    if throws[at] > 0 { hand_has_a_ball(throws, at) }
  }

  prove every at in 0..throws.size {
    after_throw(states[at], throws[at]) == states[if at + 1 < states.size { at + 1 } else { 0 }]
  } by {
    spec next = if at + 1 < states.size { at + 1 } else { 0 }
    state_advances(throws, at, states[at])
    prove every k in 0..35 {
      is_due(after_throw(states[at], throws[at]), k) == is_due(states[next], k)
    } by {
      coming_repeats(throws, k)
    }

    same_catches(after_throw(states[at], throws[at]), states[next])
  }
}

proof fn next_place(beat: Int, period: Int) {
  require period > 0
  claim place(beat + 1, period)
    == if place(beat, period) + 1 < period { place(beat, period) + 1 } else { 0 }
}

spec fn state_on(states: [Catches], beat: Int) -> Catches {
  states.get(place(beat, states.size)) else 0
}

proof fn cycle_goes_on(throws: [Height], states: [Catches], beat: Int) {
  require throws.size > 0, is_cycle(throws, states)
  claim can_throw(state_on(states, beat), throw_on(throws, beat))
  claim state_on(states, beat + 1) == after_throw(state_on(states, beat), throw_on(throws, beat))

  next_place(beat, throws.size)
}

// A ball's bit stays set from its throw to its catch.
proof fn ball_stays_due(throws: [Height], states: [Catches], thrown: Int, elapsed: Int) {
  require throws.size > 0, is_cycle(throws, states), 0 < elapsed <= throw_on(throws, thrown)
  decreases elapsed
  claim is_due(state_on(states, thrown + elapsed), throw_on(throws, thrown) - elapsed)

  cycle_goes_on(throws, states, thrown + elapsed - 1)
  if elapsed > 1 { ball_stays_due(throws, states, thrown, elapsed - 1) }
}

proof fn cycle_has_no_collision(throws: [Height], states: [Catches], earlier: Int, later: Int) {
  require throws.size > 0, is_cycle(throws, states), earlier < later
  claim earlier + throw_on(throws, earlier) != later + throw_on(throws, later)

  // The later throw goes to a free beat, and the earlier ball's beat isn't free.
  cycle_goes_on(throws, states, later)
  if later <= earlier + throw_on(throws, earlier) {
    ball_stays_due(throws, states, earlier, later - earlier)
  }
}

proof fn cycle_is_jugglable(throws: [Height], states: [Catches]) {
  require is_cycle(throws, states)
  claim is_jugglable(throws)

  prove every i in 0..throws.size {
    every j in 0..i { landing(throws, i) != landing(throws, j) }
  } by {
    landings_differ(throws, states, i, j)
  }
}

// If they were the same, throw j of some round would land on the very beat that throw i does.
proof fn landings_differ(throws: [Height], states: [Catches], i: Int, j: Int) {
  require is_cycle(throws, states), 0 <= j < i < throws.size
  claim landing(throws, i) != landing(throws, j)

  spec rounds =
    rounds_before(i + throws[i], throws.size) - rounds_before(j + throws[j], throws.size)
  spec other = j + rounds * throws.size
  place_repeats(j, rounds, throws.size)
  if i < other { cycle_has_no_collision(throws, states, i, other) }
  if other < i { cycle_has_no_collision(throws, states, other, i) }
}

proof fn each_throw_is_made(start: Catches, throws: [Height]) {
  require after_throws(start, throws) is not none
  claim every at in 0..throws.size {
    after_throws(start, throws[..at]) is some(state)
      and can_throw(state, throws[at])
      and after_throws(start, throws[..at + 1]) == after_throw(state, throws[at])
  }

  if throws.size > 0 { each_throw_is_made(start, throws[..throws.size - 1]) }
}

// Throws that bring the bits back to where they began have no collisions.
pub proof fn loop_is_jugglable(start: Catches, throws: [Height]) {
  require after_throws(start, throws) == start
  claim is_jugglable(throws)

  each_throw_is_made(start, throws)
  cycle_is_jugglable(
    throws,
    range_list(0, throws.size).map(at => after_throws(start, throws[..at]) else 0),
  )
}
