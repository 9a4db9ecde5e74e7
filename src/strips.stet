// Groups the outstanding cells into north-south strips to request next.
part proofs/strips

import ./coverage { CellState }

// The columns left..right of the rows top..bottom. The ends aren't included.
pub data Strip { left: Int, right: Int, top: Int, bottom: Int }

pub type Width = u32 where it >= 1, "must be at least 1"
pub type Height = Int where it >= 1, "must be at least 1"

pub fn is_gap(states: [List<CellState>], column: Int, row: Int) -> Bool {
  0 <= row < states.size and 0 <= column < states[row].size and states[row][column] == :outstanding
}

spec fn Strip.has(self, column: Int, row: Int) -> Bool {
  @left <= column < @right and @top <= row < @bottom
}

spec fn is_requested(strips: [Strip], column: Int, row: Int) -> Bool {
  any strip in strips { strip.has(column, row) }
}

spec fn requests_every_gap(strips: [Strip], states: [List<CellState>]) -> Bool {
  every row, line in states {
    every column in 0..line.size {
      if is_gap(states, column, row) { is_requested(strips, column, row) }
    }
  }
}

spec fn are_apart(strips: [Strip]) -> Bool {
  every j, b in strips {
    every i in 0..j { strips[i].right <= b.left or strips[i].bottom <= b.top }
  }
}

// Each of the strip's four edges has a gap, so it isn't empty and couldn't be any smaller.
spec fn Strip.is_trimmed(self, states: [List<CellState>]) -> Bool {
  (any row in @top..@bottom { is_gap(states, @left, row) })
    and (any row in @top..@bottom { is_gap(states, @right - 1, row) })
    and (any column in @left..@right { is_gap(states, column, @top) })
    and any column in @left..@right { is_gap(states, column, @bottom - 1) }
}

// Lays tracks of `width` columns from west to east, each starting at the first gap that's left,
// which takes the fewest tracks. A strip runs on through at most `bridge` rows that have no gap.
// Each strip can then be lengthened to `min_height` without taking in another's gap.
pub fn plan(
  states: [List<CellState>],
  width: Width,
  bridge: u32,
  min_height: Height = 1,
) -> List<Strip> {
  claim requests_every_gap(result, states) and are_apart(result)
  claim result.sum(strip => strip.gaps(states))
    == states.sum(line => line.count(state => state == :outstanding))
  claim every strip in result { 1 <= strip.right - strip.left <= width }
  claim every strip in result { strip.is_trimmed(states) }

  column_count = states.map(line => line.size).max() else return []
  var strips = List<Strip>(), left = 0
  while left < column_count {
    invariant every strip in strips {
      1 <= strip.right - strip.left <= width and strip.right <= left
    }

    if any row in 0..states.size { is_gap(states, left, row) } {
      right = min(left + width, column_count)
      strips.append(join_crowded(track(states, left, right, bridge), states, min_height))
      left = right
    } else {
      left += 1
    }
  }

  proof gaps_add_up(strips, states)
  strips
}

// Returns the strips for the columns left..right, from north to south.
fn track(states: [List<CellState>], left: Int, right: Int, bridge: u32) -> List<Strip> {
  claim every row in 0..states.size {
    every column in left..right {
      if is_gap(states, column, row) { is_requested(result, column, row) }
    }
  }

  claim are_apart(result)
  claim every strip in result { left <= strip.left < strip.right <= right }
  claim every strip in result { strip.is_trimmed(states) }

  var strips = List<Strip>()
  for row in 0..states.size {
    invariant every strip in strips {
      left <= strip.left < strip.right <= right and 0 <= strip.top < strip.bottom <= row
    }

    invariant every j, b in strips {
      every i in 0..j { strips[i].bottom <= b.top }
    }

    var strip = row_strip(states, left, right, row) else continue
    if strips.last() is some(above) and row - above.bottom <= bridge {
      strip = join(above, strip)
      _ = strips.pop()
    }

    strips.push(strip)
  }

  strips
}

// Joins each of a track's strips to its neighbors for as long as lengthening it would take in
// another's gap, which would then be requested and counted twice.
fn join_crowded(strips: [Strip], states: [List<CellState>], min_height: Height) -> List<Strip> {
  var joined = List<Strip>(), next = 0
  while next < strips.size {
    var strip = strips[next]
    next += 1
    loop {
      long = strip.lengthened(min_height, states.size)
      if strip.has_gap_in_rows(states, strip.bottom, min(long.bottom, states.size)) {
        strip = join(strip, strips[next])
        next += 1
      } else if strip.has_gap_in_rows(states, long.top, strip.top) {
        strip = join(joined.pop() else panic("a gap to the north is in an earlier strip"), strip)
      } else {
        break
      }
    }

    joined.push(strip)
  }

  joined
}

fn join(above: Strip, below: Strip) -> Strip {
  Strip {
    left: min(above.left, below.left),
    right: max(above.right, below.right),
    top: above.top,
    bottom: below.bottom,
  }
}

// Looks in the strip's columns, in the rows top..bottom.
fn Strip.has_gap_in_rows(self, states: [List<CellState>], top: Int, bottom: Int) -> Bool {
  any row in top..bottom {
    any column in @left..@right { is_gap(states, column, row) }
  }
}

// Returns the narrowest strip that has all of one row's gaps in the columns left..right.
fn row_strip(states: [List<CellState>], left: Int, right: Int, row: Int) -> Strip? {
  claim every column in left..right {
    if is_gap(states, column, row) { result is some(strip) and strip.has(column, row) }
  }

  claim if result is some(strip) {
    left <= strip.left < strip.right <= right
      and strip.top == row
      and strip.bottom == row + 1
      and strip.is_trimmed(states)
  }

  var first = left, end = right
  while first < end and not is_gap(states, first, row) { first += 1 }
  while first < end and not is_gap(states, end - 1, row) { end -= 1 }
  if first >= end { return none }
  Strip { left: first, right: end, top: row, bottom: row + 1 }
}

// A short strip runs on to the south, as far as the drawing's last row, and then to the north. If
// that's still too short, it runs past the last row.
pub fn Strip.lengthened(self, min_height: Height, row_count: Size) -> Strip {
  if @bottom - @top >= min_height { return self }
  top = max(min(@top, row_count - min_height), 0)
  Strip { ..self, top, bottom: top + min_height }
}

// The number of outstanding cells in the strip.
pub spec fn Strip.gaps(self, states: [List<CellState>]) -> Int {
  range_list(@top, @bottom).sum(row => row_gaps(states, @left, @right, row))
}

spec fn row_gaps(states: [List<CellState>], left: Int, right: Int, row: Int) -> Int {
  range_list(left, right).sum(column => Int(is_gap(states, column, row)))
}

pub fn Strip.gap_count(self, states: [List<CellState>]) -> Int {
  claim result == @gaps(states)

  var count = 0
  for row in @top..@bottom {
    spec rows_above = count
    for column in @left..@right {
      invariant count == rows_above + row_gaps(states, @left, column, row)

      count += Int(is_gap(states, column, row))
    }
  }

  count
}
