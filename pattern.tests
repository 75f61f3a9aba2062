import ./inputs { pattern_of }
import ./model

test "a pattern knows its balls and its highest throw" {
  (text, balls, highest) =
    each(("3", 3, 3), ("b1", 6, 11), ("504", 3, 5), ("0", 0, 0), ("z", 35, 35))
  pattern = Pattern.parse(text)
  expect pattern.balls() == balls
  expect pattern.highest_throw() == highest
  expect "{pattern}" == text
}

test "the shower has its well-known states" {
  expect Pattern.parse("51").states == [0b1011, 0b10101]
}

test "a pattern that can't be juggled says why" {
  expect Pattern.parse("") fails NotationError.no_throws
  _ = Pattern.parse("532") catch e {
    expect "{e}" == "532 can't be juggled: the 3 on beat 2 and the 2 on beat 3 would land together"
    return
  }

  expect false
}

test "a pattern and a refusal both have the throws as they were typed" {
  expect Pattern.parse(" 1 B").throws() == [1, 11]
  expect Pattern.parse("3 3").throws() == [3, 3]
  expect Pattern.parse("5 1 0") fails Unjugglable { throws, .. } and throws == [5, 1, 0]
}

fn expect_as_in_model(throws: [Int]) {
  pattern = pattern_of(throws) catch _ {
    expect not model.can_juggle(throws)
    return
  }

  expect model.can_juggle(throws)
  expect pattern.balls() * throws.size == throws.sum()
  for at, state in pattern.states {
    expect state == model.air_before(throws, at).sum(beat => u64(1) << beat)
  }
}

test "every small pattern is judged as a juggler would" {
  for throws in model.all_throws(4, 7) { expect_as_in_model(throws) }
}

test "so is every pattern of one or two throws, up to z" {
  for throws in model.all_throws(2, 35) { expect_as_in_model(throws) }
}

test "a stretch goes round until every ball has been thrown" {
  expect Pattern.parse("3").stretch(0, 0) == [3, 3, 3]
  expect Pattern.parse("51").stretch(1, 0) == [1, 5, 1, 5, 1]
  expect Pattern.parse("42333").stretch(0, 1) == [4, 2, 3, 3, 3, 4]
  expect Pattern.parse("0").stretch(0, 0) == [0]
}

test "a stretch with a count lasts that many rounds, and then until its end comes up" {
  expect Pattern.parse("51").stretch(0, 0, rounds: 2) == [5, 1, 5, 1]
  expect Pattern.parse("531").stretch(1, 0, rounds: 2) == [3, 1, 5, 3, 1, 5, 3, 1]
  expect Pattern.parse("33").stretch(0, 0, rounds: 999).size == 1998
}

test "a count is used even if some ball isn't thrown" {
  expect Pattern.parse("3").stretch(0, 0, rounds: 1) == [3]
}
