part of strips

// Each gap is in exactly one strip, so counting them strip by strip or row by row gives one total.
proof fn gaps_add_up(strips: [Strip], states: [List<CellState>]) {
  require requests_every_gap(strips, states), are_apart(strips)

  claim strips.sum(strip => strip.gaps(states))
    == states.sum(line => line.count(state => state == :outstanding))

  spec rows = range_list(0, states.size)
  prove every strip in strips {
    strip.gaps(states) == rows.sum(row => share_of_row(strip, states, row))
  } by {
    gaps_by_row(strip, states)
  }

  prove every row in rows {
    states[row].count(state => state == :outstanding)
      == strips.sum(strip => share_of_row(strip, states, row))
  } by {
    row_adds_up(strips, states, row)
  }

  sum_by_rows_or_columns(
    strips,
    rows,
    (strip, row) => share_of_row(strip, states, row),
    strip => strip.gaps(states),
    row => states[row].count(state => state == :outstanding),
  )
}

spec fn share_of_cell(strip: Strip, states: [List<CellState>], column: Int, row: Int) -> Int {
  Int(strip.has(column, row) and is_gap(states, column, row))
}

spec fn share_of_row(strip: Strip, states: [List<CellState>], row: Int) -> Int {
  if not 0 <= row < states.size { return 0 }
  range_list(0, states[row].size).sum(column => share_of_cell(strip, states, column, row))
}

proof fn gaps_by_row(strip: Strip, states: [List<CellState>]) {
  claim strip.gaps(states)
    == range_list(0, states.size).sum(row => share_of_row(strip, states, row))

  prove every row in strip.top..strip.bottom {
    row_gaps(states, strip.left, strip.right, row) == share_of_row(strip, states, row)
  } by {
    if 0 <= row < states.size {
      same_sum_on_ranges(
        strip.left,
        strip.right,
        0,
        states[row].size,
        column => share_of_cell(strip, states, column, row),
      )
    }
  }

  same_sum_on_ranges(
    strip.top,
    strip.bottom,
    0,
    states.size,
    row => share_of_row(strip, states, row),
  )
}

// Two ranges have the same sum if `f` is 0 wherever only one of them reaches.
proof fn same_sum_on_ranges(a: Int, b: Int, c: Int, d: Int, f: fn(Int) -> Int) {
  require every i in a..b { c <= i < d or f(i) == 0 }
  require every i in c..d { a <= i < b or f(i) == 0 }
  decreases max(b - a, 0) + max(d - c, 0)

  claim range_list(a, b).sum(f) == range_list(c, d).sum(f)

  if a < b and c < d and b == d {
    same_sum_on_ranges(a, b - 1, c, d - 1, f)
  } else if a < b and (c >= d or b > d) {
    same_sum_on_ranges(a, b - 1, c, d, f)
  } else if c < d {
    same_sum_on_ranges(a, b, c, d - 1, f)
  }
}

proof fn row_adds_up(strips: [Strip], states: [List<CellState>], row: Int) {
  require requests_every_gap(strips, states), are_apart(strips), 0 <= row < states.size

  claim states[row].count(state => state == :outstanding)
    == strips.sum(strip => share_of_row(strip, states, row))

  spec columns = range_list(0, states[row].size)

  sum_by_rows_or_columns(
    strips,
    columns,
    (strip, column) => share_of_cell(strip, states, column, row),
    strip => share_of_row(strip, states, row),
    column => Int(is_gap(states, column, row)),
  )
}
