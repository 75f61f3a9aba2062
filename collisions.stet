// Finds the throws of a repeating pattern that would land together.

import ./notation { Height }

// A throw of a pattern. `at` is its beat in the pattern, counted from 0.
pub data Throw { at: Size, height: Height }

// Two or more throws that land together as the pattern repeats, in the order they were written.
// `beat` is the beat of the pattern that they land on. If one is a 0, the others land in a hand
// that has to be empty.
pub data Collision { beat: Size, throws: List<Throw> }

Collision is Shown {
  fn text(self) -> Text {
    balls = listed(@throws.filter(throw => throw.height > 0).map(throw => described(throw)))
    if @throws.first_where(throw => throw.height == 0) is some(gap) {
      "{balls} would land on {described(gap)}, which needs an empty hand"
    } else {
      "{balls} would land together"
    }
  }
}

fn described(throw: Throw) -> Text {
  "the {notation.write_throws([throw.height])} on beat {throw.at + 1}"
}

fn listed(names: [Text]) -> Text {
  if names.size < 2 { return names.join("") }
  "{names[..names.size - 1].join(", ")} and {names[names.size - 1]}"
}

// The beat of the pattern on which a throw lands, in whichever round that is.
pub spec fn landing(throws: [Height], at: Int) -> Int {
  if 0 <= at < throws.size { (at + throws[at]) % throws.size } else { -1 }
}

// The usual test of a siteswap: no two throws land on the same beat, however often it's repeated.
// A 0 counts as landing on its own beat, which keeps that beat empty.
pub spec fn is_jugglable(throws: [Height]) -> Bool {
  every i in 0..throws.size {
    every j in 0..i { landing(throws, i) != landing(throws, j) }
  }
}

// The group is just those of the first `count` throws that land on `beat`, in order.
spec fn is_group(throws: [Height], count: Int, beat: Int, group: [Throw]) -> Bool {
  (every throw in group {
    throw.at < count and throws.get(throw.at) == throw.height and landing(throws, throw.at) == beat
  })
    and (every i in 0..group.size {
      every j in 0..i { group[j].at < group[i].at }
    })
    and (every at in 0..count {
      if landing(throws, at) == beat {
        any throw in group { throw.at == at }
      }
    })
}

// Each collision that's listed is real and has all of its throws. They're in the order of their
// beats, so none is listed twice, and none is left out.
pub spec fn are_all_collisions(throws: [Height], found: [Collision]) -> Bool {
  (every collision in found {
    collision.throws.size > 1 and is_group(throws, throws.size, collision.beat, collision.throws)
  })
    and (every i in 0..found.size {
      every j in 0..i { found[j].beat < found[i].beat }
    })
    and (every i in 0..throws.size {
      every j in 0..i {
        if landing(throws, i) == landing(throws, j) {
          any collision in found { collision.beat == landing(throws, i) }
        }
      }
    })
}

pub fn find(throws: [Height]) -> List<Collision> {
  claim result.is_empty() == is_jugglable(throws)
  claim are_all_collisions(throws, result)

  arrivals = arrivals_by_beat(throws)
  var found = List<Collision>()
  for beat, together in arrivals {
    invariant every collision in found {
      collision.throws.size > 1 and is_group(throws, throws.size, collision.beat, collision.throws)
    }

    invariant every done in 0..beat {
      if arrivals[done].size > 1 {
        any collision in found { collision.beat == done }
      }
    }

    if together.size > 1 { found.push(Collision { beat, throws: together }) }
  }

  prove if found.size > 0 {
    landing(throws, found[0].throws[0].at) == landing(throws, found[0].throws[1].at)
  }

  prove every i in 0..throws.size {
    every j in 0..i {
      if landing(throws, i) == landing(throws, j) { arrivals[landing(throws, i)].size > 1 }
    }
  }

  found
}

fn arrivals_by_beat(throws: [Height]) -> List<List<Throw>> {
  claim result.size == throws.size
  claim every beat, group in result { is_group(throws, throws.size, beat, group) }

  var arrivals = List.filled(throws.size, List<Throw>())
  for at, height in throws {
    invariant every beat, group in arrivals { is_group(throws, at, beat, group) }

    arrivals[(at + height) % throws.size].push(Throw { at, height })
  }

  arrivals
}
