// Reads siteswap notation, in which each character is a throw.

// How many beats a throw stays in the air. The notation stops at z, which is 35. A 0 is a beat with
// an empty hand.
pub type Height = u8 where it <= 35

// Why a text isn't siteswap.
pub type NotationError =
  | no_throws
  // `at` counts characters, from 0.
  | not_a_throw(at: Size, character: Char)

NotationError is Shown {
  fn text(self) -> Text {
    match self {
      :no_throws => "a pattern needs at least one throw"
      :not_a_throw(_, '(' | '[') =>
        "synchronous and multiplex patterns aren't supported: write one throw for each beat"
      :not_a_throw(at, _) => "character {at + 1} isn't a throw: use 0 to 9, or a to z for 10 to 35"
    }
  }
}

// The throw that a character stands for, or -1 if it isn't one.
pub spec fn height_of(character: Char) -> Int {
  match character {
    '0'..='9' => Int(character) - Int('0')
    'a'..='z' => Int(character) - Int('a') + 10
    'A'..='Z' => Int(character) - Int('A') + 10
    else => -1
  }
}

pub spec fn is_stray(character: Char) -> Bool {
  height_of(character) < 0 and not character.is_space()
}

// Leaving out the spaces, each character stands for one of the throws, in order.
pub spec fn spells(characters: [Char], throws: [Height]) -> Bool {
  throws.map(height => Int(height)) == characters
    .filter(character => not character.is_space())
    .map(character => height_of(character))
}

pub fn read_throws(text: Str) -> List<Height> fails NotationError {
  spec typed = text.char_list()
  claim if typed.find_where(character => is_stray(character)) is some(first) {
    fails :not_a_throw(at, character) and at == first and character == typed[first]
  } else if typed.all(character => character.is_space()) {
    fails :no_throws
  } else {
    succeeds and result.size > 0 and spells(typed, result)
  }

  var throws = List<Height>()
  for at, character in text.char_list() {
    invariant spells(typed[..at], throws)

    if character.is_space() { continue }
    height = character.to_digit(36) else fail :not_a_throw(at, character)
    throws.push(Height(height))
  }

  if throws.is_empty() { fail :no_throws }
  throws
}

// Writes throws in siteswap notation, such as "b1" for 11 and 1.
export fn write_throws(throws: [Height]) -> Text {
  claim never panics
  claim spells(result.char_list(), throws)

  // Each throw is one byte, so a caller can point to it by its beat.
  claim result.size == throws.size
  claim every at, height in throws {
    result[at] == if height < 10 { '0' + height } else { 'a' + height - 10 }
  }

  var text = ""
  for height in throws { text.add(Int(height).to_radix(36)) }
  text
}

// A saved pattern is kept as its text, so that has to give the same throws again.
pub proof fn written_throws_read_back(throws: [Height]) {
  require throws.size > 0
  claim read_throws(write_throws(throws)) == throws
}
