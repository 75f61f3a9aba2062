import random
import ./inputs { parts_of, read_parts }
import ./model { numbers }

fn finished(typed: Str, limit: Int, finish: Int) -> FinishedAct {
  plan_finished_act(read_parts(typed), limit, finish)
}

test "a finish is one more throw, after the act that she'd get without it" {
  planned = finished("4:1 71:1", limit: 8, finish: 8)
  expect planned == FinishedAct { act: plan_act(read_parts("4:1 71:1"), limit: 8), finish: 8 }
  expect planned.throws() == [4, 5, 6, 7, 1, 8]
}

test "a finish is 1 to 35, whatever the limit" {
  expect finished("1:1 1:1", limit: 40, finish: 1).throws() == [1, 1, 1]
  expect finished("z:1 z:1", limit: 40, finish: 35).throws() == [35, 35, 35]
  bad = each(0, -1, 36, 256 + 5, Int.min_value(), Int.max_value())
  expect finished("3:1 531:1", limit: each(5, 40), finish: bad) fails BadFinish(
    :out_of_range(height)
  ) and height == bad
}

test "a finish above the limit is refused, before it's tried" {
  expect finished(each("3:1 3:1", "3:1 06:1"), limit: 6, finish: 7) fails BadFinish(:too_high(7, 6))
}

test "a finish needs a ball to throw" {
  expect finished("0:1 0:1", limit: 5, finish: 5) fails BadFinish(:empty_hand(2))
  expect finished("06:1 06:1", limit: 6, finish: each(1, 6)) fails BadFinish(:empty_hand(4))
}

test "a finish can land between other balls, but not with one" {
  // The shower's balls are due 1, 3 and 5 beats after the finish is thrown.
  free = each(2, 4, 6)
  expect finished("4:1 71:1", limit: 7, finish: free).throws() == [4, 5, 6, 7, 1, Height(free)]
  expect finished("4:1 71:1", limit: 7, finish: free - 1) fails BadFinish(:collision(5, landing))
    and landing == 5 + free - 1
}

test "a ball that the act hasn't thrown yet still has its beat" {
  expect finished("5:1 5:1", limit: 5, finish: 1) fails BadFinish(:collision(2, 3))
}

test "a refused act comes before a bad finish" {
  finish = each(0, 1, 5, 9)
  expect finished("3:1", limit: 5, finish) fails NoAct(:too_few_parts(1))
  expect finished("3:1 71:1", limit: 5, finish) fails NoAct(:different_balls(1, 4, 3))
  expect finished("3:1 900:1", limit: 5, finish) fails NoAct(:too_high(1, 9, 5))
}

test "a refused finish says why, and counts beats from 1" {
  expect "{BadFinish.out_of_range(36)}" == "a finish can be a throw of 1 to 35, and not 36"
  expect finish_out_of_range("+036") == "a finish can be a throw of 1 to 35, and not +036"
  expect "{BadFinish.too_high(11, 9)}"
    == "the finish is a throw of 11, which is above your limit of 9"
  expect "{BadFinish.empty_hand(4)}" == "the finish needs a ball, but your hand is empty on beat 5"
  expect "{BadFinish.collision(5, 8)}"
    == "the finish on beat 6 would land on beat 9, when another ball is due"
}

test "she gets just the finishes that a juggler can throw within her limit" {
  (balls, highest) = each((1, 6), (3, 9), (5, 11))
  var rng = random.new(u64(balls)), allowed = 0
  for _ in 0..100 {
    turns = List<model.Turn>.filled_by(2 + rng.below(3), _ => {
      (model.shuffled(edit rng, balls, period: 1 + rng.below(5), highest), 1 + rng.below(2))
    })

    parts = parts_of(turns)
    (_, before) = model.best_act(turns, limit: highest)
    air = model.air_before(turns[0].0, 0)
    for finish in 0..=highest + 1 {
      throws = before + [finish]
      if 1 <= finish <= highest and model.throw_all(air, throws) is not none {
        expect numbers(plan_finished_act(parts, highest, finish).throws()) == throws
        allowed += 1
      } else {
        expect plan_finished_act(parts, highest, finish) fails BadFinish(_)
      }
    }
  }

  expect allowed >= 100
}
