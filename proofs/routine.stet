// Why a routine can be juggled, and why patterns that already connect get no extra throws.

part of routine

proof fn routine_is_jugglable(start: Catches, routine: Routine) {
  require after_throws(start, routine.opening) is some(a)
    and after_throws(a, routine.way_in.throws) is some(b)
    and after_throws(b, routine.middle) is some(c)
    and after_throws(c, routine.way_out.throws) is some(d)
    and after_throws(d, routine.closing) == start
  claim is_jugglable(
    routine.opening
      + routine.way_in.throws
      + routine.middle
      + routine.way_out.throws
      + routine.closing
  )

  spec to_entry = routine.opening + routine.way_in.throws
  spec to_exit = to_entry + routine.middle
  spec to_return = to_exit + routine.way_out.throws

  // The way in starts from the bits that the opening leaves.
  one_after_another(start, routine.opening, routine.way_in.throws)
  one_after_another(start, to_entry, routine.middle)

  // The way out starts from those that the middle leaves.
  one_after_another(start, to_exit, routine.way_out.throws)

  // The closing brings the bits back to where the opening began.
  one_after_another(start, to_return, routine.closing)
  loop_is_jugglable(start, to_return + routine.closing)
}

proof fn connected_need_no_throws(from: Pattern, way: Transition, to: Pattern) {
  require is_shortest(from, way, to)
  claim every exit, start in from.states {
    every entry, goal in to.states {
      if start == goal { way.throws.is_empty() }
    }
  } by {
    spec direct = Transition { exit, throws: [], entry }
    prove transition.joins(from, direct.exit, direct.throws, to, direct.entry)
  }
}
