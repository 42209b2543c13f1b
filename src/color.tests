import ./helpers { rgb, rgba }

test "a translucent color is mixed with what is behind it" {
  expect rgba("00000080").over(rgb("FFFFFF")).hex() == "#7F7F7F"
  expect rgba("FFFFFF80").over(rgb("000000")).hex() == "#808080"
  expect rgba("D92D201A").over(rgb("FFFFFF")).hex() == "#FBEAE8"
}

test "a channel goes to the nearest whole value" {
  expect rgba("0101017F").over(rgb("000000")).hex() == "#000000"
  expect rgba("01010180").over(rgb("000000")).hex() == "#010101"
}

test "half a step of opacity goes up" {
  expect rgba("000").faded(50).alpha == 128
  expect rgba("000").faded(10).alpha == 26
  expect rgba("000").faded(50).faded(50).alpha == 64
}

test "colors are read as in CSS" {
  expect rgba("0a3").hex() == "#00AA33"
  expect rgba("0a38").hex() == "#00AA3388"
  expect rgba("006b3F").hex() == "#006B3F"
  expect rgba("006B3FFF").hex() == "#006B3F"
  expect from_hex(each("", "1", "12", "12345", "1234567", "123456789a", "ggg", "é1")) is none
}

test "a color reads back as it was written" (written: Rgba) {
  expect from_hex(written.hex()[1..]) == written
}
