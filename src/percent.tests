test "a share is rounded down, and always has two decimals" {
  expect "{Percent.of_whole(4, 6)}" == "66.66"
  expect "{Percent.of_whole(1, 4)}" == "25.00"
  expect "{Percent.of_whole(1, 99)}" == "1.01"
  expect "{Percent.of_whole(1, 25_000_000)}" == "0.00"
  expect "{Percent.of_whole(24_999_999, 25_000_000)}" == "99.99"
}
