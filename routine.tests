import ./inputs { Period, pattern_of }
import ./model { numbers }

fn plan(first: Str, second: Str, limit: Int) -> Routine {
  plan_routine(Pattern.parse(first), Pattern.parse(second), limit)
}

// Puts a bar between its stretches and its transitions.
fn routine_in_bars(routine: Routine) -> Text {
  pieces = [
    routine.opening,
    routine.way_in.throws,
    routine.middle,
    routine.way_out.throws,
    routine.closing,
  ]
  pieces.map(piece => notation.write_throws(piece)).join("|")
}

test "from the cascade into the shower and back" {
  routine = plan("3", "51", limit: 5)
  expect routine_in_bars(routine) == "333|4|515151|2|333"
  expect notation.write_throws(routine.throws()) == "33345151512333"
}

test "patterns that connect are joined where they meet" {
  expect routine_in_bars(plan("3", "414", limit: 4)) == "333||441441||333"
  expect routine_in_bars(plan("441", "51", limit: 5)) == "4414||515151||41441"
  expect routine_in_bars(plan("0", "0", limit: 0)) == "0||0||0"
}

test "different ball counts are explained, before any limit" {
  expect plan("3", "71", limit: each(2, 9)) fails :different_balls(3, 4)
  expect "{NoRoutine.different_balls(1, 4)}"
    == "the first pattern uses 1 ball and the second uses 4, and no throw can add a ball or take one away"
}

test "a pattern above the limit is named" {
  expect plan("3", "51", limit: 4) fails :too_high(:second, 5, 4)
  expect plan("51", "3", limit: 4) fails :too_high(:first, 5, 4)
  expect plan("0", "0", limit: -1) fails :too_high(:first, 0, -1)
  expect "{NoRoutine.too_high(:second, 11, 9)}"
    == "the second pattern has a throw of 11, which is above your limit of 9"
}

test "a refusal gives the pattern's highest throw, wherever that comes" {
  high = each("56400", "64005", "40056")
  expect plan(high, "3", limit: 3) fails :too_high(:first, 6, 3)
  expect plan("3", high, limit: 3) fails :too_high(:second, 6, 3)
}

test "if both patterns are too high, the first is named" {
  expect plan("441", "51", limit: 3) fails :too_high(:first, 4, 3)
  expect plan("51", "441", limit: 3) fails :too_high(:first, 5, 3)
}

test "a higher limit changes nothing" {
  expect plan("5", "91", limit: each(10, 36, Int.max_value())) == plan("5", "91", limit: 9)
}

test "a juggler can keep up any routine, at the lowest limit that its patterns allow" (
  balls: Height,
  periods: (Period, Period),
  swaps: (List<u8>, List<u8>),
) {
  first = model.swapped(balls, periods.0, swaps.0)
  second = model.swapped(balls, periods.1, swaps.1)
  limit = (first + second).max() else panic("the patterns have throws")
  routine = plan_routine(pattern_of(first), pattern_of(second), limit)
  throws = routine.throws()

  air = model.air_before(first, 0)
  expect model.throw_all(air, numbers(throws)) == air
  expect throws.all(height => height <= limit)
  expect Pattern.of(throws).balls() == balls

  // Every ball that's in the air as a stretch begins comes down during it.
  expect air.all(beat => beat < routine.opening.size)
  expect model.air_before(second, routine.way_in.entry).all(beat => beat < routine.middle.size)
  expect model.air_before(first, routine.way_out.entry).all(beat => beat < routine.closing.size)
}
