// Reads siteswap notation, in which each character is a throw.

// How many beats a throw stays in the air. The notation stops at z, which is 35. A 0 is a beat with
// an empty hand.
pub type Height = u8 where it <= 35

// Why a text isn't siteswap.
pub type NotationError =
  | no_throws
  // `at` counts characters, from 0.
  | not_a_throw(at: Size, character: Char)

NotationError is Shown {
  fn text(self) -> Text {
    match self {
      :no_throws => "a pattern needs at least one throw"
      :not_a_throw(_, '(' | '[') =>
        "synchronous and multiplex patterns aren't supported: write one throw for each beat"
      :not_a_throw(at, _) => "character {at + 1} isn't a throw: use 0 to 9, or a to z for 10 to 35"
    }
  }
}

pub fn read_throws(text: Str) -> List<Height> fails NotationError {
  claim if succeeds { result.size > 0 }

  var throws = List<Height>()
  for at, character in text.char_list() {
    if character.is_space() { continue }
    height = character.to_digit(36) else fail :not_a_throw(at, character)
    throws.push(Height(height))
  }

  if throws.is_empty() { fail :no_throws }
  throws
}

// Writes throws in siteswap notation, such as "b1" for 11 and 1.
export fn write_throws(throws: [Height]) -> Text {
  var text = ""
  for height in throws { text.add(Int(height).to_radix(36)) }
  text
}
