import ./act { Act }
import ./notation

// Plans an act such as "3:2 531", and puts a bar between its stretches and its transitions.
fn written(typed: Str) -> Text {
  var parts = List<Part>()
  for word in typed.words() {
    (text, count) = word.cut(':')
    parts.push(Part.new(Pattern.parse(text), count?.to_int()))
  }

  planned = Act.of(parts, best_transitions(parts))
  var pieces: List<Text> = [notation.write_throws(planned.stretches[0])]
  for at, way in planned.transitions {
    pieces.push(notation.write_throws(way.throws))
    pieces.push(notation.write_throws(planned.stretches[at + 1]))
  }

  pieces.join("|")
}

test "from the cascade into the shower and back" {
  expect written("3:4 51:3 3:4") == "3333|4|515151|2|3333"
}

test "a count is used as it is, and a part without one throws every ball" {
  expect written("3:2 531:1 3:2") == "33||531||33"
  expect written("3:2 531 3") == "33||531531||333"
}

test "a transition that a routine wouldn't take can save beats later" {
  expect transition.shortest(Pattern.parse("3"), Pattern.parse("612")).throws == [4]
  expect written("3:1 612:2 531:2") == "3|5|261261||31531531"
  expect written("3:2 7131:2 60:2 441:1") == "33|6|317131713||6060|1|41441"
}

test "an act doesn't lead back to its start" { expect written("4:1 71:1") == "4|56|71" }

test "the earliest exit wins a tie, and then the earliest entry" {
  parts = ["33", "33", "33"].map(text => Part.new(Pattern.parse(text), 1))
  expect best_transitions(parts) == List.filled(2, Transition { exit: 0, throws: [], entry: 0 })
}
