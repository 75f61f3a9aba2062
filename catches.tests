test "a ball has to be thrown to a free beat" {
  expect can_throw(0b111, each(3, 4, 35))
  expect not can_throw(0b111, each(0, 1, 2))
  expect can_throw(0b1011, 2)
}

test "an empty hand can only do a 0" (height: Height) {
  expect can_throw(0b110, height) == (height == 0)
}

test "a throw moves its ball, and brings the others a beat closer" {
  expect after_throw(0b111, 3) == 0b111
  expect after_throw(0b111, 4) == 0b1011
  expect after_throw(0b110, 0) == 0b11
  expect after_throw(0b1, 35) == 1 << 34
}

test "a throw keeps the number of balls" (catches: Catches, height: Height) {
  if can_throw(catches, height) {
    expect ball_count(after_throw(catches, height)) == ball_count(catches)
  }
}
