// Groups the outstanding cells into north-south strips to request next.
part proofs/strips

import ./coverage { CellState }

// The columns left..right of the rows top..bottom. The ends aren't included.
pub data Strip { left: Int, right: Int, top: Int, bottom: Int }

pub type Width = u32 where it >= 1, "must be at least 1"
pub type Height = Int where it >= 1, "must be at least 1"

pub fn is_gap(states: [List<CellState>], column: Int, row: Int) -> Bool {
  0 <= row < states.size and 0 <= column < states[row].size and states[row][column] == :outstanding
}

spec fn Strip.has(self, column: Int, row: Int) -> Bool {
  @left <= column < @right and @top <= row < @bottom
}

spec fn is_requested(strips: [Strip], column: Int, row: Int) -> Bool {
  any strip in strips { strip.has(column, row) }
}

spec fn requests_every_gap(strips: [Strip], states: [List<CellState>]) -> Bool {
  every row, line in states {
    every column in 0..line.size {
      if is_gap(states, column, row) { is_requested(strips, column, row) }
    }
  }
}

spec fn share_no_gap(strips: [Strip], states: [List<CellState>]) -> Bool {
  every j, b in strips {
    every i in 0..j {
      every row in b.top..b.bottom {
        every column in b.left..b.right {
          not (is_gap(states, column, row) and strips[i].has(column, row))
        }
      }
    }
  }
}

spec fn are_apart(strips: [Strip]) -> Bool {
  every j, b in strips {
    every i in 0..j { strips[i].right <= b.left or strips[i].bottom <= b.top }
  }
}

spec fn run_south(strips: [Strip]) -> Bool {
  every j, b in strips {
    every i in 0..j { strips[i].bottom <= b.top }
  }
}

// Each of the strip's four edges has a gap, so it isn't empty and couldn't be any smaller.
spec fn Strip.is_trimmed(self, states: [List<CellState>]) -> Bool {
  (any row in @top..@bottom { is_gap(states, @left, row) })
    and (any row in @top..@bottom { is_gap(states, @right - 1, row) })
    and (any column in @left..@right { is_gap(states, column, @top) })
    and any column in @left..@right { is_gap(states, column, @bottom - 1) }
}

// A short strip keeps its top row if it then fits in the drawing. If not, it ends on the drawing's
// last row, or starts at row 0 if the drawing is too short for that.
pub spec fn Strip.at_least(self, min_height: Height, row_count: Size) -> Strip {
  if @bottom - @top >= min_height { return self }
  if 0 <= @top and @top + min_height <= row_count {
    return Strip { ..self, bottom: @top + min_height }
  }

  if 0 <= @top and min_height <= row_count {
    return Strip { ..self, top: row_count - min_height, bottom: row_count }
  }

  Strip { ..self, top: 0, bottom: min_height }
}

// The rows that lengthen the strip have no gap.
pub spec fn Strip.has_room(self, states: [List<CellState>], min_height: Height) -> Bool {
  opaque
  long = @at_least(min_height, states.size)
  every row in long.top..long.bottom {
    every column in @left..@right {
      if is_gap(states, column, row) { @top <= row < @bottom }
    }
  }
}

spec fn have_room(strips: [Strip], states: [List<CellState>], min_height: Height) -> Bool {
  every strip in strips { strip.has_room(states, min_height) }
}

// What the desk relies on, of the strips that are listed.
spec fn can_be_sent(
  listed: [Strip],
  states: [List<CellState>],
  width: Width,
  min_height: Height,
) -> Bool {
  opaque
  requests_every_gap(listed, states) and share_no_gap(listed, states) and every strip in listed {
    strip.bottom - strip.top >= min_height
      and strip.right - strip.left <= width
      and 0 <= strip.top
      and strip.bottom <= max(states.size, min_height)
      and strip.has_gap_in_rows(states, strip.top, strip.bottom)
  }
}

// The strips of the tracks from column `left` on, before any are joined.
spec fn unjoined(states: [List<CellState>], width: Width, bridge: u32, left: Int) -> [Strip] {
  decreases (states.map(line => line.size).max() else 0) - left

  column_count = states.map(line => line.size).max() else 0
  if not 0 <= left < column_count { return [] }
  if not any row in 0..states.size { is_gap(states, left, row) } {
    return unjoined(states, width, bridge, left + 1)
  }

  right = min(left + width, column_count)
  track(states, left, right, bridge) + unjoined(states, width, bridge, right)
}

// Lays tracks of `width` columns from west to east, each starting at the first gap that's left,
// which takes the fewest tracks. A strip runs on through at most `bridge` rows that have no gap.
// Each strip can then be lengthened to `min_height` without taking in another's gap.
pub fn plan(
  states: [List<CellState>],
  width: Width,
  bridge: u32,
  min_height: Height = 1,
) -> List<Strip> {
  claim requests_every_gap(result, states) and are_apart(result)
  claim result.sum(strip => strip.gaps(states))
    == states.sum(line => line.count(state => state == :outstanding))
  claim every strip in result { 1 <= strip.right - strip.left <= width }
  claim every strip in result { strip.is_trimmed(states) }
  claim have_room(result, states, min_height)

  // Once they're lengthened, each gap is still requested and counted exactly once.
  claim can_be_sent(
    result.map(strip => strip.at_least(min_height, states.size)),
    states,
    width,
    min_height,
  )
  claim result.sum(strip => strip.at_least(min_height, states.size).gaps(states))
    == states.sum(line => line.count(state => state == :outstanding))

  // Strips are only joined if lengthening one would take in another's gap.
  spec apart = unjoined(states, width, bridge, 0)
  claim if min_height == 1 or have_room(apart, states, min_height) { result == apart }
  claim every strip in result { strip.at_least(1, states.size) == strip }

  column_count = states.map(line => line.size).max() else return []
  var strips = List<Strip>(), left = 0
  while left < column_count {
    invariant every strip in strips {
      1 <= strip.right - strip.left <= width and strip.right <= left
    }

    invariant if min_height == 1 or have_room(apart, states, min_height) {
      strips + unjoined(states, width, bridge, left) == apart
    }

    if any row in 0..states.size { is_gap(states, left, row) } {
      right = min(left + width, column_count)
      laid = track(states, left, right, bridge)
      joined = join_crowded(laid, states, min_height)
      prove every row in 0..states.size {
        every column in left..right {
          if is_gap(states, column, row) { is_requested(joined, column, row) }
        }
      }

      prove if min_height == 1 { have_room(laid, states, min_height) }
      strips.append(joined)
      left = right
    } else {
      left += 1
    }
  }

  proof gaps_add_up(strips, states)
  proof lengthening_keeps_each_gap_once(strips, states, width, min_height)
  strips
}

// Returns the strips for the columns left..right, from north to south.
fn track(states: [List<CellState>], left: Int, right: Int, bridge: u32) -> List<Strip> {
  claim every row in 0..states.size {
    every column in left..right {
      if is_gap(states, column, row) { is_requested(result, column, row) }
    }
  }

  claim run_south(result)
  claim every strip in result { left <= strip.left < strip.right <= right }
  claim every strip in result { strip.is_trimmed(states) }

  var strips = List<Strip>()
  for row in 0..states.size {
    invariant every strip in strips {
      left <= strip.left < strip.right <= right and 0 <= strip.top < strip.bottom <= row
    }

    var strip = row_strip(states, left, right, row) else continue
    if strips.last() is some(above) and row - above.bottom <= bridge {
      strip = join(above, strip)
      _ = strips.pop()
    }

    strips.push(strip)
  }

  strips
}

// Joins each of a track's strips to its neighbors for as long as lengthening it would take in
// another's gap, which would then be requested and counted twice.
fn join_crowded(strips: [Strip], states: [List<CellState>], min_height: Height) -> List<Strip> {
  proved require run_south(strips), every strip in strips { strip.is_trimmed(states) }
  proved require leave_no_gap(strips, states)

  claim is_grouping(result, strips, strips.size, states)
  claim have_room(result, states, min_height)
  claim if have_room(strips, states, min_height) { result == strips }

  var joined = List<Strip>(), next = 0
  while next < strips.size {
    invariant is_grouping(joined, strips, next, states) and have_room(joined, states, min_height)

    var strip = strips[next]
    next += 1
    loop {
      // `strip` is the last group, and the only one that may still lack room.
      invariant is_grouping(joined + [strip], strips, next, states)
      invariant if have_room(strips, states, min_height) {
        joined == strips[..next - 1] and strip == strips[next - 1]
      }

      long = strip.lengthened(min_height, states.size)
      proof room_is_on_both_sides(strip, states, min_height)
      proof other_gaps_are_in_neighbors(joined, strip, strips, next, states)
      if strip.has_gap_in_rows(states, strip.bottom, min(long.bottom, states.size)) {
        prove next < strips.size  // The gap is in a later strip, so there's one to join.
        proof group_grows_south(joined, strip, strips, next, states)
        strip = join(strip, strips[next])
        next += 1
      } else if strip.has_gap_in_rows(states, long.top, strip.top) {
        prove not joined.is_empty()
        proof group_grows_north(joined, strip, strips, next, states)
        strip = join(joined.pop() else panic("a gap to the north is in an earlier strip"), strip)
      } else {
        break
      }
    }

    joined.push(strip)
  }

  joined
}

fn join(above: Strip, below: Strip) -> Strip {
  Strip {
    left: min(above.left, below.left),
    right: max(above.right, below.right),
    top: above.top,
    bottom: below.bottom,
  }
}

// Looks in the strip's columns, in the rows top..bottom.
fn Strip.has_gap_in_rows(self, states: [List<CellState>], top: Int, bottom: Int) -> Bool {
  any row in top..bottom {
    any column in @left..@right { is_gap(states, column, row) }
  }
}

// Returns the narrowest strip that has all of one row's gaps in the columns left..right.
fn row_strip(states: [List<CellState>], left: Int, right: Int, row: Int) -> Strip? {
  claim every column in left..right {
    if is_gap(states, column, row) { result is some(strip) and strip.has(column, row) }
  }

  claim if result is some(strip) {
    left <= strip.left < strip.right <= right
      and strip.top == row
      and strip.bottom == row + 1
      and strip.is_trimmed(states)
  }

  var first = left, end = right
  while first < end and not is_gap(states, first, row) { first += 1 }
  while first < end and not is_gap(states, end - 1, row) { end -= 1 }
  if first >= end { return none }
  Strip { left: first, right: end, top: row, bottom: row + 1 }
}

// A short strip runs on to the south, as far as the drawing's last row, and then to the north. If
// that's still too short, it runs past the last row.
pub fn Strip.lengthened(self, min_height: Height, row_count: Size) -> Strip {
  claim result == @at_least(min_height, row_count)

  if @bottom - @top >= min_height { return self }
  top = max(min(@top, row_count - min_height), 0)
  Strip { ..self, top, bottom: top + min_height }
}

// The number of outstanding cells in the strip.
pub spec fn Strip.gaps(self, states: [List<CellState>]) -> Int {
  range_list(@top, @bottom).sum(row => row_gaps(states, @left, @right, row))
}

spec fn row_gaps(states: [List<CellState>], left: Int, right: Int, row: Int) -> Int {
  range_list(left, right).sum(column => Int(is_gap(states, column, row)))
}

pub fn Strip.gap_count(self, states: [List<CellState>]) -> Int {
  claim result == @gaps(states)

  var count = 0
  for row in @top..@bottom {
    spec rows_above = count
    for column in @left..@right {
      invariant count == rows_above + row_gaps(states, @left, column, row)

      count += Int(is_gap(states, column, row))
    }
  }

  count
}
