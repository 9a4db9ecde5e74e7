import ./samples { marked, region, scene }

test "the delivery is listed oldest first, and by name within a day" {
  var finished = Order.new(region("####"), 30)
  _ = finished.feed([
    scene("b-1", 9, "oxxx"),
    scene("a", 10, "xoxx"),
    scene("spare", 1, "oxxx"),
    scene("b", 9, "xxox"),
    scene("z", 2, "xxxo"),
  ])
  expect delivery(finished)
    == "taken,scene\n2026-06-02,z\n2026-06-09,b\n2026-06-09,b-1\n2026-06-10,a\n"
}

type Column = Int where 0 <= it < 6
type Row = Int where 0 <= it < 12
type Gaps = List<(Column, Row)> where 1 <= it.size <= 10
type Narrow = u32 where 1 <= it <= 6
type Few = u32 where it <= 2
type Tall = Int where 1 <= it <= 16

data Request { column: Int, row: Int, width: Int, height: Int, outstanding: Int }

fn read_requests(csv: Str) -> List<Request> {
  csv.lines()[1..].map(line => {
    numbers = line.split(',').map(field => field.to_int() else panic("it's a number"))
    [column, row, width, height, outstanding] = numbers else panic("it has five fields")
    Request { column, row, width, height, outstanding }
  })
}

fn Request.has(self, cell: (Int, Int)) -> Bool {
  @column <= cell.0 < @column + @width and @row <= cell.1 < @row + @height
}

// Lengthens a request a row at a time, as README.md describes it, and looks at no other.
fn Request.by_hand(self, min_height: Int, row_count: Int) -> Request {
  var row = @row, height = @height
  while height < min_height {
    if row + height >= row_count and row > 0 { row -= 1 }
    height += 1
  }

  Request { ..self, row, height }
}

test "strips are lengthened as by hand, unless that would request a gap twice" (
  gaps: Gaps,
  spare_rows: Few,
  width: Narrow,
  bridge: Few,
  min_height: Tall,
) {
  row_count = (gaps.map(gap => Int(gap.1)).max() else panic("there's a gap")) + 1 + spare_rows
  var drawing = List.filled(row_count, List.filled(6, u8('.')))
  for (column, row) in gaps { drawing[row][column] = '#' }
  open = Order.new(region(drawing.map(line => line.utf8_lossy()).join(" ")), 30)
  cells = marked(open.coverage.region.rows, '#')

  listed = read_requests(requests(open, width, bridge, min_height))
  expect cells.all(cell => listed.count(request => request.has(cell)) == 1)
  for request in listed {
    expect request.height >= min_height and request.width <= width
    expect request.row >= 0 and request.row + request.height <= max(row_count, min_height)
    expect 0 < request.outstanding == cells.count(cell => request.has(cell))
  }

  by_hand = read_requests(requests(open, width, bridge, 1))
    .map(request => request.by_hand(min_height, row_count))
  if cells.all(cell => by_hand.count(request => request.has(cell)) == 1) {
    expect listed == by_hand
  } else {
    expect listed.size < by_hand.size
  }
}
