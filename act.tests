import ./inputs { read_parts }

test "a part has 1 to 999 rounds, or no count" {
  rounds = each(1, 2, 999)
  expect Part.new(Pattern.parse("51"), rounds).rounds == rounds
  expect Part.new(Pattern.parse("51"), none).rounds is none
}

test "any other count is refused" {
  bad = each(0, -1, 1000, Int.min_value(), Int.max_value())
  expect Part.new(Pattern.parse("51"), bad) fails BadRounds { rounds } and rounds == bad
  expect "{BadRounds { rounds: 0 }}" == "a part can have 1 to 999 rounds, and not 0"
}

test "each part runs from its entry to its exit, between the transitions" {
  into = Transition { exit: 0, throws: [5], entry: 2 }
  onward = Transition { exit: 2, throws: [], entry: 1 }
  act = Act.of(read_parts("3:1 612:2 531:2"), [into, onward])
  expect act.stretches.map(own => notation.write_throws(own)) == ["3", "261261", "31531531"]
  expect act.transitions == [into, onward]
  expect notation.write_throws(act.throws()) == "3526126131531531"
}
