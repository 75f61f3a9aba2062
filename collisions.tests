fn places(text: Str) -> List<List<Size>> {
  find(notation.read_throws(text)).map(collision => collision.throws.map(throw => throw.at))
}

fn messages(text: Str) -> List<Text> {
  find(notation.read_throws(text)).map(collision => "{collision}")
}

test "well-known patterns have no collisions" {
  expect places(each("3", "51", "441", "531", "97531", "55500", "b1", "0", "z")).is_empty()
}

test "every group of throws that land together is found" {
  expect places("532") == [[1, 2]]
  expect places("543") == [[0, 1, 2]]
  expect places("4343") == [[0, 1], [2, 3]]
}

test "a throw can collide with one from the next round" { expect places("344") == [[0, 2]] }

test "a collision names its throws" {
  expect messages("532") == ["the 3 on beat 2 and the 2 on beat 3 would land together"]
  expect messages("cba")
    == ["the c on beat 1, the b on beat 2 and the a on beat 3 would land together"]
}

test "a ball can't land on a 0" {
  expect messages("30")
    == ["the 3 on beat 1 would land on the 0 on beat 2, which needs an empty hand"]
}
