// Finds the throws of a repeating pattern that would land together.

import ./notation { Height }

// A throw of a pattern. `at` is its beat in the pattern, counted from 0.
pub data Throw { at: Size, height: Height }

// Two or more throws that land together as the pattern repeats, in the order they were written.
// `beat` is the beat of the pattern that they land on. If one is a 0, the others land in a hand
// that has to be empty.
pub data Collision { beat: Size, throws: List<Throw> }

Collision is Shown {
  fn text(self) -> Text {
    balls = listed(@throws.filter(throw => throw.height > 0).map(throw => described(throw)))
    if @throws.first_where(throw => throw.height == 0) is some(gap) {
      "{balls} would land on {described(gap)}, which needs an empty hand"
    } else {
      "{balls} would land together"
    }
  }
}

fn described(throw: Throw) -> Text {
  "the {notation.write_throws([throw.height])} on beat {throw.at + 1}"
}

fn listed(names: [Text]) -> Text {
  if names.size < 2 { return names.join("") }
  "{names[..names.size - 1].join(", ")} and {names[names.size - 1]}"
}

pub fn find(throws: [Height]) -> List<Collision> {
  var arrivals = List.filled(throws.size, List<Throw>())
  for at, height in throws {
    arrivals[(at + height) % throws.size].push(Throw { at, height })
  }

  var found = List<Collision>()
  for beat, together in arrivals {
    if together.size > 1 { found.push(Collision { beat, throws: together }) }
  }

  found
}
