import ./samples { region, scene }

test "a scene's patches hold the gaps that it shows clear, until another covers them" {
  var uncovered = DeliveryGaps.new(region("{"#".repeat(130)} {".".repeat(129)}#"))
  var wide = uncovered.clear_in(scene("wide", 1, "{"o".repeat(140)} ".repeat(3), -5))
  expect cell_count(wide) == 131 and wide.size == 4

  uncovered.cover(uncovered.clear_in(scene("middle", 1, "x{"o".repeat(66)}", 62)))
  uncovered.trim(edit wide)
  expect cell_count(wide) == 65 and wide.size == 3
}

test "a scene at the far edge of the grid has no patch" {
  far = scene("a", 1, "oo oo", each(-2147483648, 2147483647), each(-2147483648, 0, 2147483647))
  expect DeliveryGaps.new(region("#")).clear_in(far).is_empty()
}
