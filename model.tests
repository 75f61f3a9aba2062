// A slow juggler who moves real balls from beat to beat. It shares no code with the library.

// The beats on which the balls that are in the air will land, counted from now and in order.
pub type Air = List<Int>

// Returns none if the throw drops a ball, needs one that isn't there, or makes two land together.
pub fn throw_once(air: [Int], height: Int) -> Air? {
  if air.has(0) != (height > 0) or air.has(height) { return none }
  (air + [height]).filter(beat => beat > 0).map(beat => beat - 1).sorted()
}

pub fn throw_all(air: [Int], throws: [Int]) -> Air? {
  var now = copy air
  for height in throws { now = try throw_once(now, height) }
  now
}

// What's in the air before throw `at`, when the pattern has been going for a long time.
pub fn air_before(throws: [Int], at: Int) -> Air {
  var air = Air()
  now = 40 * throws.size + at
  for beat in 0..now {
    lands = beat + throws[beat % throws.size]
    if lands >= now { air.push(lands - now) }
  }

  air.sorted()
}

pub fn can_juggle(throws: [Int]) -> Bool {
  air = air_before(throws, 0)
  var now = copy air
  for _ in 0..40 { now = throw_all(now, throws) else return false }
  now == air
}

// Every list of 1 to `longest` throws that are no higher than `highest`.
pub fn all_throws(longest: Int, highest: Int) -> List<List<Int>> {
  var all = List<List<Int>>(), latest: List<List<Int>> = [[]]
  for _ in 0..longest {
    var longer = List<List<Int>>()
    for throws in latest {
      for height in 0..=highest { longer.push(throws + [height]) }
    }

    all.extend(longer)
    latest = longer
  }

  all
}

// How few throws lead from any beat of one pattern to any beat of the other, by trying them all.
pub fn fewest_throws(from: [Int], to: [Int], limit: Int) -> Int {
  var goals = Set<Air>(), reached = Set<Air>()
  for at in 0..to.size { goals.add(air_before(to, at)) }
  for at in 0..from.size { reached.add(air_before(from, at)) }

  for count in 0..100 {
    if reached.any(air => goals.has(air)) { return count }
    var next = Set<Air>()
    for air in reached {
      for height in 0..=limit {
        if throw_once(air, height) is some(after) { next.add(after) }
      }
    }

    reached = next
  }

  panic("the patterns don't connect")
}

// Makes a pattern by swapping where neighboring throws of a cascade or a fountain land.
pub fn swapped(balls: Int, period: Int, swaps: [u8]) -> List<Int> {
  var throws = List.filled(period, balls)
  for place in swaps {
    first = Int(place) % period
    second = (first + 1) % period
    (a, b) = (throws[second] + 1, throws[first] - 1)
    if first != second and a <= 35 and b >= 0 {
      throws[first] = a
      throws[second] = b
    }
  }

  throws
}

pub fn numbers(throws: [u8]) -> List<Int> { throws.map(height => Int(height)) }
