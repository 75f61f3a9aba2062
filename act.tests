import ./inputs { read_parts }

test "a part has 1 to 999 rounds, or no count" {
  rounds = each(1, 2, 999)
  expect Part.new(Pattern.parse("51"), rounds).rounds == rounds
  expect Part.new(Pattern.parse("51"), none).rounds is none
}

test "any other count is refused" {
  bad = each(0, -1, 1000, Int.min_value(), Int.max_value())
  expect Part.new(Pattern.parse("51"), bad) fails BadRounds { rounds } and rounds == bad
  expect "{BadRounds { rounds: 0 }}" == "a part can have 1 to 999 rounds, and not 0"
}

test "each part runs from its entry to its exit, between the transitions" {
  into = Transition { exit: 0, throws: [5], entry: 2 }
  onward = Transition { exit: 2, throws: [], entry: 1 }
  act = Act.of(read_parts("3:1 612:2 531:2"), [into, onward])
  expect act.stretches.map(own => notation.write_throws(own)) == ["3", "261261", "31531531"]
  expect act.transitions == [into, onward]
  expect notation.write_throws(act.throws()) == "3526126131531531"
}

test "an act has each part's throws, each transition and all the throws" {
  planned = plan_act(read_parts("4:1 71:1"), limit: each(7, 8, Int.max_value()))
  expect planned.stretches == [[4], [7, 1]]
  expect planned.transitions == [Transition { exit: 0, throws: [5, 6], entry: 0 }]
  expect planned.throws() == [4, 5, 6, 7, 1]
}

test "an act has 2 to 26 parts" {
  count = each(0..=30)
  parts = read_parts("3 ".repeat(count))
  if count < 2 {
    expect plan_act(parts, limit: 3) fails :too_few_parts(given) and given == count
  } else if count > 26 {
    expect plan_act(parts, limit: 3) fails :too_many_parts(given) and given == count
  } else {
    expect plan_act(read_parts("3:999 ".repeat(count)), limit: 3).throws()
      == List.filled(999 * count, Height(3))
  }
}

test "the first part with other balls than A's is named, before any limit" {
  expect plan_act(read_parts("3 900 71 5"), limit: each(2, 5, 9)) fails :different_balls(2, 4, 3)
  expect plan_act(read_parts("4 3 3"), limit: 5) fails :different_balls(1, 3, 4)
}

test "the first part above the limit is named, with its highest throw" {
  expect plan_act(read_parts("3 900 612"), limit: 5) fails :too_high(1, 9, 5)
  expect plan_act(read_parts("3 40056 900"), limit: 3) fails :too_high(1, 6, 3)
  expect plan_act(read_parts("0 0"), limit: -1) fails :too_high(0, 0, -1)
}

test "parts can be checked without being planned" {
  check_act(read_parts("3 900"), limit: 9)
  expect check_act(read_parts("900"), limit: 5) fails :too_few_parts(1)
  expect check_act(read_parts("3 900 71"), limit: 5) fails :different_balls(2, 4, 3)
  expect check_act(read_parts("3 900"), limit: 5) fails :too_high(1, 9, 5)
}

test "a refused act says why, and names its parts by their letters" {
  expect "{NoAct.too_few_parts(1)}" == "an act needs at least 2 parts, and this has 1"
  expect "{NoAct.too_many_parts(27)}" == "an act can have at most 26 parts, and this has 27"
  expect "{NoAct.different_balls(25, 1, 3)}"
    == "part Z uses 1 ball and part A uses 3, and no throw can add a ball or take one away"
  expect "{NoAct.too_high(0, 11, 9)}" == "part A has a throw of 11, which is above your limit of 9"
}
