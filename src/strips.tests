fn drawn(drawing: Str) -> List<List<CellState>> {
  drawing.words()
    .map(row => row.bytes.map(byte => if byte == '#' { CellState.outstanding } else { :covered }))
}

fn strip(left: Int, top: Int, width: Int, height: Int) -> Strip {
  Strip { left, top, right: left + width, bottom: top + height }
}

expect plan(drawn(each("", "oo oo")), 3, 0).is_empty()

test "a wide gap is cut into tracks, starting from its own edge" {
  expect plan(drawn("o##### o#####"), 3, 0) == [strip(1, 0, 3, 2), strip(4, 0, 2, 2)]
  expect plan(drawn("o##### o#####"), 4_294_967_295, 0) == [strip(1, 0, 5, 2)]
}

test "a strip ends at a covered stretch, unless it's short enough to bridge" {
  states = drawn("#o oo oo o#")
  expect plan(states, 2, each(0, 1)) == [strip(0, 0, 1, 1), strip(1, 3, 1, 1)]
  expect plan(states, 2, 2) == [strip(0, 0, 2, 4)]
}

test "a short strip is lengthened to the south, then to the north, and then past the last row" {
  short = strip(1, 2, 3, 2)
  expect short.lengthened(each(1, 2), 6) == short
  expect short.lengthened(3, 6) == strip(1, 2, 3, 3)
  expect short.lengthened(4, 6) == strip(1, 2, 3, 4)
  expect short.lengthened(5, 6) == strip(1, 1, 3, 5)
  for height in [6, 7, Int.max_value()] {
    expect short.lengthened(height, 6) == strip(1, 0, 3, height)
  }
}

test "strips are joined if lengthening one would take in another's gap" {
  // To the south, and only once the added rows reach it.
  south = drawn("#o oo ## ## ## oo")
  expect plan(south, 2, 0, 2) == [strip(0, 0, 1, 1), strip(0, 2, 2, 3)]
  expect plan(south, 2, 0, each(3, 6, Int.max_value())) == [strip(0, 0, 2, 5)]

  // To the north, from the last row.
  north = drawn("# # # o #")
  expect plan(north, 1, 0, 2) == [strip(0, 0, 1, 3), strip(0, 4, 1, 1)]
  expect plan(north, 1, 0, 3) == [strip(0, 0, 1, 5)]
}

test "a joined strip takes in the strips between, and goes on only while it's short" {
  expect plan(drawn("#o oo o# oo #o oo"), 2, 0, 5) == [strip(0, 0, 2, 5)]
  expect plan(drawn("# o # o # o o"), 1, 0, 3) == [strip(0, 0, 1, 3), strip(0, 4, 1, 1)]

  // Only the joined strip is wide enough to reach the last gap.
  expect plan(drawn("o#o ooo ##o ooo #oo"), 3, 0, 5) == [strip(0, 0, 2, 5)]
}

test "strips aren't joined for sharing rows, or cells that aren't gaps, or across tracks" {
  expect plan(drawn("#o oo o#"), 2, 0, 3) == [strip(0, 0, 1, 1), strip(1, 2, 1, 1)]
  expect plan(drawn("o#o ooo #o# ooo ooo"), 3, 0, 3) == [strip(1, 0, 1, 1), strip(0, 2, 3, 1)]
  expect plan(drawn("# o o # o"), 1, 0, 3) == [strip(0, 0, 1, 1), strip(0, 3, 1, 1)]
  expect plan(drawn("## oo ##"), 1, 0, 3) == [strip(0, 0, 1, 3), strip(1, 0, 1, 3)]
}

type Narrow = u32 where 1 <= it <= 4
type Short = u32 where it <= 2

test "each gap is in one strip, and each edge of a strip has a gap" (
  rows: List<[CellState; 7]>,
  width: Narrow,
  bridge: Short,
) {
  states = rows.map(row => row.map(state => state))
  strips = plan(states, width, bridge)
  var left_over = Set<(Int, Int)>()
  for row, line in rows {
    for column, state in line {
      if state == :outstanding { left_over.add((column, row)) }
    }
  }

  for found in strips {
    inside =
      left_over.filter(((x, y)) => found.left <= x < found.right and found.top <= y < found.bottom)
    expect found.gap_count(states) == inside.count(_ => true)
    expect found.right - found.left <= width
    expect inside.any(((x, _)) => x == found.left) and inside.any(((x, _)) => x == found.right - 1)
    expect inside.any(((_, y)) => y == found.top) and inside.any(((_, y)) => y == found.bottom - 1)
    left_over.retain(cell => not inside.has(cell))
  }

  expect left_over.is_empty()
}
