import random
import ./inputs { parts_of, read_parts }
import ./model { Turn, numbers }

// Plans an act such as "3:2 531", and puts a bar between its stretches and its transitions.
fn act_in_bars(typed: Str) -> Text {
  planned = act.plan_act(read_parts(typed), limit: 35)
  var pieces: List<Text> = [notation.write_throws(planned.stretches[0])]
  for at, way in planned.transitions {
    pieces.push(notation.write_throws(way.throws))
    pieces.push(notation.write_throws(planned.stretches[at + 1]))
  }

  pieces.join("|")
}

test "from the cascade into the shower and back" {
  expect act_in_bars("3:4 51:3 3:4") == "3333|4|515151|2|3333"
}

test "a count is used as it is, and a part without one throws every ball" {
  expect act_in_bars("3:2 531:1 3:2") == "33||531||33"
  expect act_in_bars("3:2 531 3") == "33||531531||333"
}

test "a transition that a routine wouldn't take can save beats later" {
  expect transition.shortest(Pattern.parse("3"), Pattern.parse("612")).throws == [4]
  expect act_in_bars("3:1 612:2 531:2") == "3|5|261261||31531531"
  expect act_in_bars("3:2 7131:2 60:2 441:1") == "33|6|317131713||6060|1|41441"
}

test "an act doesn't lead back to its start" { expect act_in_bars("4:1 71:1") == "4|56|71" }

test "the earliest exit wins a tie, and then the earliest entry" {
  parts = read_parts("33:1 33:1 33:1")
  expect best_transitions(parts) == List.filled(2, Transition { exit: 0, throws: [], entry: 0 })
}

// Returns whether any transition isn't the one that a routine would take.
fn expect_best(turns: [Turn], limit: Int) -> Bool {
  parts = parts_of(turns)
  found = best_transitions(parts)
  ways = found.map(way => (Int(way.exit), Int(way.entry), numbers(way.throws)))
  expect (ways, numbers(Act.of(parts, found).throws())) == model.best_act(turns, limit)
  found != List.filled_by(found.size, at => {
    transition.shortest(parts[at].pattern, parts[at + 1].pattern)
  })
}

test "for any three small patterns, juggling every act finds the same one" {
  balls = each(0..=5)
  rounds = each<Int?>(none, 1)
  small = model.all_throws(3, 5).filter(throws => {
    throws.sum() == balls * throws.size and model.can_juggle(throws)
  })

  for a in small {
    for b in small {
      for c in small {
        _ = expect_best([(a, rounds), (b, rounds), (c, rounds)], limit: 6)
      }
    }
  }
}

test "it does for 2 to 6 patterns of up to 7 throws too" {
  (balls, highest) = each((2, 14), (3, 12), (4, 10), (5, 10), (7, 11))
  var rng = random.new(u64(balls)), unlike_routines = 0
  for _ in 0..200 {
    turns = List<Turn>.filled_by(2 + rng.below(5), _ => {
      throws = model.shuffled(edit rng, balls, period: 1 + rng.below(7), highest)
      (throws, if rng.below(3) > 0 { 1 + rng.below(3) } else { none })
    })

    if expect_best(turns, limit: highest + 1) { unlike_routines += 1 }
  }

  // Make sure that choosing the transitions together often mattered.
  expect unlike_routines >= 40
}

test "a juggler can get through an act of 26 long and high patterns" {
  balls = each(1, 3, 9, 18, 30)
  var rng = random.new(u64(balls))
  turns = List<Turn>.filled_by(26, _ => {
    (model.shuffled(edit rng, balls, period: 1 + rng.below(100), highest: 35), 1 + rng.below(3))
  })

  parts = parts_of(turns)
  throws = numbers(Act.of(parts, best_transitions(parts)).throws())
  expect model.throw_all(model.air_before(turns[0].0, 0), throws)
    == model.air_before(turns[25].0, 0)
}
