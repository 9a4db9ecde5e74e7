test "a share is rounded down, and always has two decimals" {
  expect "{Percent.of_whole(4, 6)}" == "66.66"
  expect "{Percent.of_whole(1, 4)}" == "25.00"
  expect "{Percent.of_whole(1, 99)}" == "1.01"
  expect "{Percent.of_whole(1, 25_000_000)}" == "0.00"
  expect "{Percent.of_whole(24_999_999, 25_000_000)}" == "99.99"
}

test "a percentage has up to two decimals" {
  for (text, hundredths) in [
    ("0", 0),
    ("99", 9900),
    ("99.5", 9950),
    ("99.05", 9905),
    ("100.00", 10_000),
  ] {
    expect Percent.read(text) == Percent { hundredths }
  }
}

test "anything else isn't a percentage" {
  for text in "100.01 101 -1 -0 +9 9.+5 9.-5 .5 9. . 9.500 1.2.3 1e1 99% 9,5 1_0 nan 9.é".words() {
    expect Percent.read(text) is none
  }

  expect Percent.read(each("", " 9", "9. 5", "9".repeat(18), "9".repeat(30))) is none
}

test "a share that's printed reads back" (share: Percent) {
  expect Percent.read("{share}") == share
}
