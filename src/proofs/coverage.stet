part of coverage

proof fn tally_counts_the_gaps(tally: Tally, scenes: [Scene], region: Region) {
  require tally.is_of(scenes, region)
  claim tally.gaps == gaps_left(scenes, region)

  prove every row, line in tally.looks {
    gaps_in_row(line, region, row) == gaps_left_in_row(scenes, region, row)
  } by {
    sum_same(
      range_list(0, line.size),
      column => Int(region.has(column, row) and line[column] == 0),
      column => Int(region.has(column, row) and not is_shown(scenes, column, row)),
    )
  }
}

// Scenes that show all that some others do leave no more gaps, and as many only if that's all.
pub proof fn compare_gaps(scenes: [Scene], others: [Scene], region: Region) {
  require show_all_of(scenes, others, region)
  claim gaps_left(scenes, region) <= gaps_left(others, region)
  claim (gaps_left(scenes, region) == gaps_left(others, region))
    == show_all_of(others, scenes, region)

  prove every row, line in region.rows {
    gaps_left_in_row(scenes, region, row) <= gaps_left_in_row(others, region, row)
      and (gaps_left_in_row(scenes, region, row) == gaps_left_in_row(others, region, row))
        == every column in 0..line.size {
          if region.has(column, row) and is_shown(scenes, column, row) {
            is_shown(others, column, row)
          }
        }
  }
}

pub proof fn fewer_leave_more_gaps(fewer: [Scene], more: [Scene], region: Region) {
  require every scene in fewer { more.has(scene) }
  claim gaps_left(more, region) <= gaps_left(fewer, region)

  compare_gaps(more, fewer, region)
}

pub proof fn no_gap_means_covered(scenes: [Scene], region: Region) {
  claim gaps_left(scenes, region) >= 0
  claim (gaps_left(scenes, region) == 0) == covers(scenes, region)

  prove every row, line in region.rows {
    gaps_left_in_row(scenes, region, row) >= 0
      and (gaps_left_in_row(scenes, region, row) == 0) == every column in 0..line.size {
        if region.has(column, row) { is_shown(scenes, column, row) }
      }
  }
}

proof fn states_count_the_gaps(states: [List<CellState>], scenes: [Scene], region: Region) {
  require states.size == region.rows.size
  require every row, line in states { line.size == region.rows[row].size }
  require every row, line in states {
    every column, state in line {
      (state == :outstanding) == (region.has(column, row) and not is_shown(scenes, column, row))
    }
  }

  claim states.sum(line => line.count(state => state == :outstanding)) == gaps_left(scenes, region)
}

proof fn all_cells_are_gaps_at_first(region: Region) {
  claim gaps_left([], region) == region.rows.sum(line => line.bytes.count(byte => byte == '#'))

  prove every row, line in region.rows {
    line.bytes.count(byte => byte == '#') == gaps_left_in_row([], region, row)
  }
}
