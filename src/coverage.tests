import ./samples { Offset, Picture, Shape, gaps, marked, region, scene, scenes_of }

test "cloud, overlaps and cells that weren't ordered add nothing" {
  var coverage = Coverage.new(region("##. ###"))
  coverage.add(scene("a", 1, "ooo ox."))
  coverage.add(scene("b", 1, "oo xx"))
  expect coverage.counts() == Counts { covered: 3, outstanding: 2 }
  expect not coverage.is_full()
}

test "a cell stays covered while another scene shows it" {
  var coverage = Coverage.new(region("##"))
  coverage.add(scene("a", 1, "oo"))
  coverage.add(scene("b", 1, "ox"))
  expect coverage.is_full()

  coverage.retain(shot => shot.name != "a")
  expect coverage.states()[0] == [:covered, :outstanding]
}

test "a scene at the far edge of the grid covers nothing" {
  var coverage = Coverage.new(region("#"))
  coverage.add(scene("a", 1, "oo oo", each(-2147483648, 2147483647), each(-2147483648, 0)))
  expect coverage.counts() == Counts { covered: 0, outstanding: 1 }
}

test "agrees with plain sets of cells" (shape: Shape, pictures: List<Picture>, dropped: Offset) {
  area = region(shape.drawing)
  var coverage = Coverage.new(area)
  for shot in scenes_of(pictures) { coverage.add(shot) }
  coverage.retain(shot => shot.left != dropped)

  missing = gaps(area, scenes_of(pictures).filter(shot => shot.left != dropped))
  ordered = marked(area.rows, '#')
  expect coverage.is_full() == missing.is_empty()
  expect coverage.counts()
    == Counts { covered: ordered.size - missing.size, outstanding: missing.size }
  for row, line in coverage.states() {
    for column, state in line {
      expect (state == :outstanding) == missing.has((column, row))
      expect (state == :unordered) == not ordered.has((column, row))
    }
  }
}
