// Builds the library's inputs for its tests, from text or from the slow model's numbers.

import ./act { Part }
import ./model { Turn }
import ./notation { Height }
import ./pattern { Pattern }

// How many throws a generated pattern has.
pub type Period = Int where 1 <= it <= 8

pub fn pattern_of(throws: [Int]) -> Pattern { Pattern.of(throws.map(height => Height(height))) }

pub fn parts_of(turns: [Turn]) -> List<Part> {
  turns.map(((throws, rounds)) => Part.new(pattern_of(throws), rounds))
}

// Reads parts as she'd type them, such as "3:2 531".
pub fn read_parts(typed: Str) -> List<Part> {
  typed.words().map(word => {
    (text, count) = word.cut(':')
    Part.new(Pattern.parse(text), count.map(digits => digits.to_int() else panic("a bad count")))
  })
}
