import random
import ./inputs { Period, pattern_of }
import ./model { numbers }

type DifferentBalls {}

// Like `plan_routine`, this refuses different ball counts, which `shortest` must never be given.
fn between(from: Str, to: Str) -> Transition {
  (first, second) = (Pattern.parse(from), Pattern.parse(to))
  if first.balls() != second.balls() { fail DifferentBalls {} }
  shortest(first, second)
}

test "a 4 leads from the cascade into the shower, and a 2 leads back" {
  expect between("3", "51") == Transition { exit: 0, throws: [4], entry: 0 }
  expect between("51", "3") == Transition { exit: 0, throws: [2], entry: 0 }
}

test "it doesn't matter where a pattern's notation starts" {
  expect between("3", "15") == Transition { exit: 0, throws: [4], entry: 1 }
  expect between("15", "3") == Transition { exit: 1, throws: [2], entry: 0 }
}

test "patterns that already connect get no throws" {
  expect between("3", each("3", "441", "414", "531", "55500")).throws.is_empty()
  expect between("441", "51") == Transition { exit: 1, throws: [], entry: 0 }
  expect between("0", "00").throws.is_empty()
}

test "a transition keeps its throws low while it waits for a high ball" {
  expect between("600", "2").throws == [1, 1]
  expect between("z000000", "5").throws.size == 24
}

fn expect_sound(from: Pattern, to: Pattern, found: Transition) {
  start = model.air_before(numbers(from.throws()), found.exit)
  goal = model.air_before(numbers(to.throws()), found.entry)
  expect model.throw_all(start, numbers(found.throws)) == goal
  expect found.throws.all(height => height <= max(from.highest_throw(), to.highest_throw()))
}

fn expect_best(from: [Int], to: [Int], limit: Int) -> Transition {
  found = shortest(pattern_of(from), pattern_of(to))
  expect_sound(pattern_of(from), pattern_of(to), found)
  expect (found.exit, found.entry, numbers(found.throws)) == model.best_way(from, to, limit)
  found
}

test "between small patterns, trying every throw finds the same exit, throws and entry" {
  balls = each(0..=7)
  small = model.all_throws(4, 7).filter(throws => {
    throws.sum() == balls * throws.size and model.can_juggle(throws)
  })

  for from in small {
    for to in small { _ = expect_best(from, to, limit: 8) }
  }
}

test "it does between patterns of 5 to 12 throws too" {
  (balls, highest) = each((2, 35), (3, 24), (4, 18), (5, 15), (7, 14), (10, 15))
  var rng = random.new(u64(balls)), found = List<Transition>()
  for _ in 0..200 {
    from = model.shuffled(edit rng, balls, period: 5 + rng.below(8), highest)
    to = model.shuffled(edit rng, balls, period: 5 + rng.below(8), highest)
    found.push(expect_best(from, to, limit: highest + 1))
  }

  // Long patterns often connect, so make sure that some of these needed a real search.
  expect found.any(way => way.throws.size >= 2 and way.exit >= 3 and way.entry >= 3)
}

test "any two patterns with as many balls are joined" (
  balls: Height,
  periods: (Period, Period),
  swaps: (List<u8>, List<u8>),
) {
  from = pattern_of(model.swapped(balls, periods.0, swaps.0))
  to = pattern_of(model.swapped(balls, periods.1, swaps.1))
  expect_sound(from, to, shortest(from, to))
}

test "the highest patterns are joined, both ways" {
  (high, low) = each(("z1", "i"), ("zz00000", "a"), ("zx", "y"), ("z000000", "91"))
  (from, to) = each((high, low), (low, high))
  expect_sound(Pattern.parse(from), Pattern.parse(to), between(from, to))
}
