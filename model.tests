// A slow juggler who moves real balls from beat to beat. It shares no code with the library.

import random

// The beats on which the balls that are in the air will land, counted from now and in order.
pub type Air = List<Int>

// Returns none if the throw drops a ball, needs one that isn't there, or makes two land together.
pub fn throw_once(air: [Int], height: Int) -> Air? {
  if air.has(0) != (height > 0) or air.has(height) { return none }
  (air + [height]).filter(beat => beat > 0).map(beat => beat - 1).sorted()
}

pub fn throw_all(air: [Int], throws: [Int]) -> Air? {
  var now = copy air
  for height in throws { now = try throw_once(now, height) }
  now
}

// What's in the air before throw `at`, when the pattern has been going for a long time.
pub fn air_before(throws: [Int], at: Int) -> Air {
  var air = Air()
  now = 40 * throws.size + at
  for beat in 0..now {
    lands = beat + throws[beat % throws.size]
    if lands >= now { air.push(lands - now) }
  }

  air.sorted()
}

pub fn can_juggle(throws: [Int]) -> Bool {
  air = air_before(throws, 0)
  var now = copy air
  for _ in 0..40 { now = throw_all(now, throws) else return false }
  now == air
}

// Every list of 1 to `longest` throws that are no higher than `highest`.
pub fn all_throws(longest: Int, highest: Int) -> List<List<Int>> {
  var all = List<List<Int>>(), latest: List<List<Int>> = [[]]
  for _ in 0..longest {
    var longer = List<List<Int>>()
    for throws in latest {
      for height in 0..=highest { longer.push(throws + [height]) }
    }

    all.extend(longer)
    latest = longer
  }

  all
}

// An exit, an entry and the throws between them, in the order that they break ties.
pub type Way = (Int, Int, List<Int>)

// For each way that the balls can be in the air, the best exit and throws that lead there.
type Reached = Map<Air, (Int, List<Int>)>

// The best of the shortest ways from any beat of one pattern to any beat of the other, by trying
// every throw up to `limit`.
pub fn best_way(from: [Int], to: [Int], limit: Int) -> Way {
  goals = List.filled_by(to.size, entry => air_before(to, entry))
  var reached = Reached()
  for exit in 0..from.size { keep_best(edit reached, air_before(from, exit), (exit, [])) }

  for _ in 0..100 {
    if ways_to(goals, reached).min() is some(best) { return best }
    reached = after_every_throw(reached, limit)
  }

  panic("the patterns don't connect")
}

fn ways_to(goals: [Air], reached: Reached) -> List<Way> {
  var ways = List<Way>()
  for entry, goal in goals {
    if reached.get(goal) is some((exit, throws)) { ways.push((exit, entry, throws)) }
  }

  ways
}

fn after_every_throw(reached: Reached, limit: Int) -> Reached {
  var next = Reached()
  for air, (exit, throws) in reached {
    for height in 0..=limit {
      if throw_once(air, height) is some(after) {
        keep_best(edit next, after, (exit, throws + [height]))
      }
    }
  }

  next
}

fn keep_best(edit reached: Reached, air: Air, route: (Int, List<Int>)) {
  if reached.get(air) is some(known) and known <= route { return }
  reached[air] = route
}

// Makes a pattern by swapping where neighboring throws of a cascade or a fountain land.
pub fn swapped(balls: Int, period: Int, swaps: [u8]) -> List<Int> {
  var throws = List.filled(period, balls)
  for place in swaps {
    first = Int(place) % period
    second = (first + 1) % period
    (a, b) = (throws[second] + 1, throws[first] - 1)
    if first != second and a <= 35 and b >= 0 {
      throws[first] = a
      throws[second] = b
    }
  }

  throws
}

// Makes a pattern at random, by swapping where any two throws land, with none above `highest`.
pub fn shuffled(edit rng: random.Rng, balls: Int, period: Int, highest: Int) -> List<Int> {
  var throws = List.filled(period, balls)
  for _ in 0..10 * period {
    first = rng.below(period)
    gap = rng.below(throws[first] + 1)
    second = (first + gap) % period
    (a, b) = (throws[second] + gap, throws[first] - gap)
    if first != second and a <= highest {
      throws[first] = a
      throws[second] = b
    }
  }

  throws
}

pub fn numbers(throws: [u8]) -> List<Int> { throws.map(height => Int(height)) }

// All of the shortest ways, in order, with the lowest throws for each exit and entry.
pub fn shortest_ways(from: [Int], to: [Int], limit: Int) -> List<Way> {
  goals = List.filled_by(to.size, entry => air_before(to, entry))
  var searches =
    List.filled_by(from.size, exit => { Reached.of_pairs([(air_before(from, exit), (exit, []))]) })

  for _ in 0..100 {
    var ways = List<Way>()
    for reached in searches { ways.extend(ways_to(goals, reached)) }
    if not ways.is_empty() { return ways }
    searches = searches.map(reached => after_every_throw(reached, limit))
  }

  panic("the patterns don't connect")
}

// A pattern, and its rounds if it has a count.
pub type Turn = (List<Int>, Int?)

// Juggles every act that shortest ways can make, and returns the ways and the throws of the best.
pub fn best_act(turns: [Turn], limit: Int) -> (List<Way>, List<Int>) {
  var routes: List<List<Way>> = [[]]
  for at in 1..turns.size {
    ways = shortest_ways(turns[at - 1].0, turns[at].0, limit)
    routes = routes.flat_map(route => ways.map(way => route + [way]))
  }

  acts = routes.map(route => (route, perform(turns, route)))
  acts.min_by(((route, throws)) => (throws.size, route)) else panic("the patterns connect")
}

fn perform(turns: [Turn], route: [Way]) -> List<Int> {
  var throws = List<Int>(), beat = 0
  for at, (own, rounds) in turns {
    (exit, entry, extra) = route.get(at) else (0, 0, [])
    var left = if rounds is some(count) {
      count * own.size
    } else {
      (own + [own.size]).max() else 0
    }

    while left > 0 or beat != exit {
      throws.push(own[beat])
      beat = (beat + 1) % own.size
      left -= 1
    }

    throws.extend(extra)
    beat = entry
  }

  throws
}
