part of strips

// Each gap is in exactly one strip, so counting them strip by strip or row by row gives one total.
proof fn gaps_add_up(strips: [Strip], states: [List<CellState>]) {
  require requests_every_gap(strips, states), are_apart(strips)

  claim strips.sum(strip => strip.gaps(states))
    == states.sum(line => line.count(state => state == :outstanding))

  spec rows = range_list(0, states.size)
  prove every strip in strips {
    strip.gaps(states) == rows.sum(row => share_of_row(strip, states, row))
  } by {
    gaps_by_row(strip, states)
  }

  prove every row in rows {
    states[row].count(state => state == :outstanding)
      == strips.sum(strip => share_of_row(strip, states, row))
  } by {
    row_adds_up(strips, states, row)
  }

  sum_by_rows_or_columns(
    strips,
    rows,
    (strip, row) => share_of_row(strip, states, row),
    strip => strip.gaps(states),
    row => states[row].count(state => state == :outstanding),
  )
}

spec fn share_of_cell(strip: Strip, states: [List<CellState>], column: Int, row: Int) -> Int {
  Int(strip.has(column, row) and is_gap(states, column, row))
}

spec fn share_of_row(strip: Strip, states: [List<CellState>], row: Int) -> Int {
  if not 0 <= row < states.size { return 0 }
  range_list(0, states[row].size).sum(column => share_of_cell(strip, states, column, row))
}

proof fn gaps_by_row(strip: Strip, states: [List<CellState>]) {
  claim strip.gaps(states)
    == range_list(0, states.size).sum(row => share_of_row(strip, states, row))

  prove every row in strip.top..strip.bottom {
    row_gaps(states, strip.left, strip.right, row) == share_of_row(strip, states, row)
  } by {
    if 0 <= row < states.size {
      same_sum_on_ranges(
        strip.left,
        strip.right,
        0,
        states[row].size,
        column => share_of_cell(strip, states, column, row),
      )
    }
  }

  same_sum_on_ranges(
    strip.top,
    strip.bottom,
    0,
    states.size,
    row => share_of_row(strip, states, row),
  )
}

// Two ranges have the same sum if `f` is 0 wherever only one of them reaches.
proof fn same_sum_on_ranges(a: Int, b: Int, c: Int, d: Int, f: fn(Int) -> Int) {
  require every i in a..b { c <= i < d or f(i) == 0 }
  require every i in c..d { a <= i < b or f(i) == 0 }
  decreases max(b - a, 0) + max(d - c, 0)

  claim range_list(a, b).sum(f) == range_list(c, d).sum(f)

  if a < b and c < d and b == d {
    same_sum_on_ranges(a, b - 1, c, d - 1, f)
  } else if a < b and (c >= d or b > d) {
    same_sum_on_ranges(a, b - 1, c, d, f)
  } else if c < d {
    same_sum_on_ranges(a, b, c, d - 1, f)
  }
}

proof fn row_adds_up(strips: [Strip], states: [List<CellState>], row: Int) {
  require requests_every_gap(strips, states), are_apart(strips), 0 <= row < states.size

  claim states[row].count(state => state == :outstanding)
    == strips.sum(strip => share_of_row(strip, states, row))

  spec columns = range_list(0, states[row].size)

  sum_by_rows_or_columns(
    strips,
    columns,
    (strip, column) => share_of_cell(strip, states, column, row),
    strip => share_of_row(strip, states, row),
    column => Int(is_gap(states, column, row)),
  )
}

spec fn Strip.holds(self, other: Strip) -> Bool {
  @left <= other.left and other.right <= @right and @top <= other.top and other.bottom <= @bottom
}

// The strip is trimmed, and reaches no further west or east than some of the parts.
spec fn Strip.is_made_of(self, parts: [Strip], states: [List<CellState>]) -> Bool {
  @is_trimmed(states)
    and (any west in parts { west.left == @left })
    and any east in parts { east.right == @right }
}

// The groups hold the first `count` of a track's strips, and end where those do.
spec fn is_grouping(
  groups: [Strip],
  parts: [Strip],
  count: Int,
  states: [List<CellState>],
) -> Bool {
  0 <= count <= parts.size
    and run_south(groups)
    and (every group in groups {
      group.is_made_of(parts, states) and count > 0 and group.bottom <= parts[count - 1].bottom
    })
    and every i in 0..count {
      any group in groups { group.holds(parts[i]) }
    }
}

proof fn group_grows_south(
  groups: [Strip],
  last: Strip,
  parts: [Strip],
  next: Int,
  states: [List<CellState>],
) {
  require run_south(parts), every strip in parts { strip.is_trimmed(states) }
  require is_grouping(groups + [last], parts, next, states)

  claim if next < parts.size {
    is_grouping(groups + [join(last, parts[next])], parts, next + 1, states)
  }
}

proof fn group_grows_north(
  groups: [Strip],
  last: Strip,
  parts: [Strip],
  next: Int,
  states: [List<CellState>],
) {
  require is_grouping(groups + [last], parts, next, states)

  claim if groups.last() is some(above) {
    is_grouping(groups[..groups.size - 1] + [join(above, last)], parts, next, states)
  }
}

// The strips have every gap from the west edge of any of them to the east edge of any.
spec fn leave_no_gap(strips: [Strip], states: [List<CellState>]) -> Bool {
  every west in strips {
    every east in strips {
      every row in 0..states.size {
        every column in west.left..east.right {
          if is_gap(states, column, row) { is_requested(strips, column, row) }
        }
      }
    }
  }
}

// So there's always a strip to join, if a gap lies to the south or the north.
proof fn other_gaps_are_in_neighbors(
  groups: [Strip],
  last: Strip,
  parts: [Strip],
  next: Int,
  states: [List<CellState>],
) {
  require run_south(parts), leave_no_gap(parts, states)
  require is_grouping(groups + [last], parts, next, states)

  claim every row in 0..states.size {
    every column in last.left..last.right {
      if is_gap(states, column, row) {
        (row < last.bottom or next < parts.size) and (row >= last.top or not groups.is_empty())
      }
    }
  }
}

proof fn room_is_on_both_sides(strip: Strip, states: [List<CellState>], min_height: Height) {
  require strip.is_trimmed(states)

  spec long = strip.at_least(min_height, states.size)
  claim strip.has_room(states, min_height)
    == not (strip.has_gap_in_rows(states, strip.bottom, min(long.bottom, states.size))
      or strip.has_gap_in_rows(states, long.top, strip.top))
}

pub proof fn lengthening_adds_no_gap(strip: Strip, states: [List<CellState>], min_height: Height) {
  require strip.is_trimmed(states), strip.has_room(states, min_height)

  spec long = strip.at_least(min_height, states.size)
  claim long.gaps(states) == strip.gaps(states)

  same_sum_on_ranges(
    long.top,
    long.bottom,
    strip.top,
    strip.bottom,
    row => row_gaps(states, strip.left, strip.right, row),
  )
}

proof fn lengthening_keeps_each_gap_once(
  strips: [Strip],
  states: [List<CellState>],
  width: Width,
  min_height: Height,
) {
  require requests_every_gap(strips, states),
    are_apart(strips),
    have_room(strips, states, min_height)
  require every strip in strips {
    strip.is_trimmed(states) and strip.right - strip.left <= width
  }

  spec listed = strips.map(strip => strip.at_least(min_height, states.size))
  claim can_be_sent(listed, states, width, min_height)
  claim strips.sum(strip => strip.at_least(min_height, states.size).gaps(states))
    == strips.sum(strip => strip.gaps(states))

  prove every strip in strips {
    strip.at_least(min_height, states.size).gaps(states) == strip.gaps(states)
  } by {
    lengthening_adds_no_gap(strip, states, min_height)
  }
}
