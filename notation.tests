test "digits and letters of either case are throws" {
  expect read_throws("5310") == [5, 3, 1, 0]
  expect read_throws("9aBz") == [9, 10, 11, 35]
  expect write_throws([9, 10, 11, 35, 0]) == "9abz0"
}

test "spaces are ignored" { expect read_throws(" 5 3\u{a0}1\n") == [5, 3, 1] }

test "a text without throws is refused" {
  expect read_throws(each("", "  ")) fails :no_throws
  expect "{NotationError.no_throws}" == "a pattern needs at least one throw"
}

test "characters that are next to throws, or look like them, aren't throws" {
  stray = each('/', ':', '@', '[', '`', '{', '\u{ff13}', '\u{212a}')
  expect read_throws("3{stray}") fails :not_a_throw(1, character) and character == stray
}

test "a stray character is found by its place among the characters" {
  expect read_throws("5\u{a0}é1") fails :not_a_throw(2, 'é')
  expect read_throws("-3") fails :not_a_throw(0, '-')
  expect read_throws("5,3;1") fails :not_a_throw(1, ',')
}

test "other kinds of siteswap are named as such" {
  _ = read_throws(each("(4,4)", "[33]1")) catch e {
    expect "{e}".starts_with("synchronous and multiplex")
    return
  }

  expect false
}

test "what's written reads back" (first: Height, rest: List<Height>) {
  expect read_throws(write_throws([first] + rest)) == [first] + rest
}
