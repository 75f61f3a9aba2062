// Why an act can be juggled, within the limit.

part of act

// Each stretch leads from its entry's state to its exit's, and stays as low as its pattern.
pub spec fn follows_states(parts: [Part], act: Act) -> Bool {
  parts.size == act.stretches.size and every at, own in act.stretches {
    parts[at].pattern.states.get(entry_of(act.transitions, at)) is some(start)
      and after_throws(start, own) == parts[at].pattern.states.get(exit_of(act.transitions, at))
      and every height in own { height <= parts[at].pattern.highest_throw() }
  }
}

proof fn reaches_part(parts: [Part], act: Act, at: Int) {
  require are_shortest(parts, act.transitions), follows_states(parts, act), 0 <= at < parts.size
  decreases at
  claim after_throws(parts[0].pattern.states[0], throws_before(act, at) + act.stretches[at])
    == parts[at].pattern.states[exit_of(act.transitions, at)]

  spec start = parts[0].pattern.states[0]
  if at > 0 {
    reaches_part(parts, act, at - 1)
    one_after_another(
      start,
      throws_before(act, at - 1) + act.stretches[at - 1],
      act.transitions[at - 1].throws,
    )
  }
}

spec fn is_due_in(state: Catches, beats: Int) -> Bool { 0 <= beats <= 35 and is_due(state, beats) }

// A ball's beat stays taken until it comes down, and each throw goes to a free beat.
proof fn throws_land_apart(start: Catches, throws: [Height], end: Catches) {
  require after_throws(start, throws) == end
  decreases throws.size
  claim land_apart(throws)
  claim every at in 0..throws.size {
    if at + throws[at] >= throws.size { is_due_in(end, at + throws[at] - throws.size) }
  }

  if throws.size > 0 and after_throws(start, throws[..throws.size - 1]) is some(before) {
    throws_land_apart(start, throws[..throws.size - 1], before)
  }
}

pub proof fn can_be_juggled(parts: [Part], act: Act) {
  require are_shortest(parts, act.transitions), follows_states(parts, act)

  spec (start, end) = (parts[0].pattern.states[0], parts[parts.size - 1].pattern.states[0])
  claim after_throws(start, throws_of(act)) == end and land_apart(throws_of(act))

  reaches_part(parts, act, parts.size - 1)
  throws_land_apart(start, throws_of(act), end)
}

pub proof fn stays_within(act: Act, limit: Int, count: Int) {
  require every own in act.stretches {
    every height in own { height <= limit }
  }

  require every way in act.transitions {
    every height in way.throws { height <= limit }
  }

  decreases max(count, 0)
  claim every height in throws_before(act, count) { height <= limit }

  if count > 0 { stays_within(act, limit, count - 1) }
}

// One more throw can be made just if the balls' last state allows it, and then it lands apart.
pub proof fn can_be_finished(start: Catches, throws: [Height], state: Catches, finish: Height) {
  require after_throws(start, throws) == state
  claim (after_throws(start, throws + [finish]) is not none) == catches.can_throw(state, finish)
  claim if catches.can_throw(state, finish) { land_apart(throws + [finish]) }

  if after_throws(start, throws + [finish]) is some(end) {
    throws_land_apart(start, throws + [finish], end)
  }
}
