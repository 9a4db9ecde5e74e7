// Which cells of a region some scenes show clear. It knows nothing about dates.
part proofs/coverage

import ./grid { Region, Scene, have_different_names, overlap }
import ./tally { Tally, gaps_in_row }

pub type CellState = unordered | outstanding | covered

pub type Coverage { pub readonly region: Region, pub readonly scenes: List<Scene>, tally: Tally }
  claim @tally.is_of(@scenes, @region)

pub spec fn is_shown(scenes: [Scene], column: Int, row: Int) -> Bool {
  any scene in scenes { scene.is_clear_at(column, row) }
}

pub spec fn covers(scenes: [Scene], region: Region) -> Bool {
  every row, line in region.rows {
    every column in 0..line.size {
      if region.has(column, row) { is_shown(scenes, column, row) }
    }
  }
}

// The scenes show every ordered cell clear that the others do.
pub spec fn show_all_of(scenes: [Scene], others: [Scene], region: Region) -> Bool {
  every row, line in region.rows {
    every column in 0..line.size {
      if region.has(column, row) and is_shown(others, column, row) { is_shown(scenes, column, row) }
    }
  }
}

// The number of ordered cells that none of the scenes shows clear.
pub spec fn gaps_left(scenes: [Scene], region: Region) -> Int {
  opaque
  range_list(0, region.rows.size).sum(row => gaps_left_in_row(scenes, region, row))
}

spec fn gaps_left_in_row(scenes: [Scene], region: Region, row: Int) -> Int {
  if not 0 <= row < region.rows.size { return 0 }
  range_list(0, region.rows[row].size)
    .sum(column => Int(region.has(column, row) and not is_shown(scenes, column, row)))
}

pub fn Coverage.new(region: Region) -> Coverage {
  claim result.region == region and result.scenes.is_empty()

  Coverage { region, scenes: [], tally: Tally.new(region) }
}

pub fn Coverage.add(edit self, take scene: Scene) {
  claim @region == old @region and @scenes == old @scenes + [old scene]

  @tally.add(scene, @region)
  @scenes.push(scene)
}

// Drops the scenes that don't pass the test.
pub fn Coverage.retain(edit self, keeps: pure fn(Scene) -> Bool) {
  claim @region == old @region and @scenes == (old @scenes).filter(keeps)

  for at, scene in @scenes {
    invariant @tally.fits(@region)
    invariant every row, line in @tally.looks {
      every column, count in line {
        count
          == @scenes[..at].filter(keeps).count(kept => kept.is_clear_at(column, row))
            + @scenes[at..].count(rest => rest.is_clear_at(column, row))
      }
    }

    if not keeps(scene) { @tally.remove(scene, @region) }
  }

  @scenes.retain(keeps)
}

// Returns the state of each cell of the region's drawing, row by row.
pub fn Coverage.states(self) -> List<List<CellState>> {
  claim result.size == @region.rows.size
  claim every row, line in result { line.size == @region.rows[row].size }
  claim every row, line in result {
    every column, state in line {
      (state != :unordered) == @region.has(column, row)
        and (state == :covered) == (@region.has(column, row) and is_shown(@scenes, column, row))
    }
  }

  List.filled_by(@tally.looks.size, row => {
    List.filled_by(@tally.looks[row].size, column => @state_at(column, row))
  })
}

fn Coverage.state_at(self, column: Int, row: Int) -> CellState {
  if not @region.has(column, row) { return :unordered }
  if @tally.looks[row][column] > 0 { :covered } else { :outstanding }
}

pub data Counts { covered: Int, outstanding: Int }

pub fn Coverage.counts(self) -> Counts {
  claim result.covered + result.outstanding
    == @region.rows.sum(line => line.bytes.count(byte => byte == '#'))
  claim result.outstanding == @states().sum(line => line.count(state => state == :outstanding))
  claim result.outstanding == gaps_left(@scenes, @region)
  claim result.covered + result.outstanding == gaps_left([], @region)

  proof tally_counts_the_gaps(@tally, @scenes, @region)
  proof states_count_the_gaps(@states(), @scenes, @region)
  proof all_cells_are_gaps_at_first(@region)
  Counts { covered: @region.ordered_count() - @tally.gaps, outstanding: @tally.gaps }
}

// A feed asks this on each of its days, so it mustn't look at the cells.
pub fn Coverage.is_full(self) -> Bool {
  claim result == covers(@scenes, @region)

  prove every row, line in @tally.looks {
    (gaps_in_row(line, @region, row) == 0)
      == every column, count in line { not (@region.has(column, row) and count == 0) }
  }

  prove (@tally.gaps == 0)
    == every row, line in @tally.looks { gaps_in_row(line, @region, row) == 0 }
  @tally.gaps == 0
}

// Each of the scenes is the only one to show some ordered cell.
pub spec fn are_all_needed(scenes: [Scene], region: Region) -> Bool {
  every scene in scenes { is_needed(scene, scenes, region) }
}

spec fn is_needed(scene: Scene, scenes: [Scene], region: Region) -> Bool {
  any row, line in region.rows {
    any column in 0..line.size {
      region.has(column, row)
        and scene.is_clear_at(column, row)
        and scenes.count(other => other.is_clear_at(column, row)) == 1
    }
  }
}

pub fn Coverage.needs_all(self) -> Bool {
  claim result == are_all_needed(@scenes, @region)

  @scenes.all(scene => @needs(scene))
}

// Drops every scene that the others make redundant, trying those with the highest rank first.
pub fn Coverage.drop_redundant(edit self, rank: pure fn(Scene) -> Int) {
  claim @region == old @region
  claim every scene in @scenes { (old @scenes).has(scene) }
  claim show_all_of(@scenes, old @scenes, @region)
  claim if have_different_names(old @scenes) { have_different_names(@scenes) }
  claim are_all_needed(@scenes, @region)

  spec before = @scenes
  @scenes.sort_by(rank)
  for at in reverse 0..@scenes.size {
    invariant show_all_of(@scenes, before, @region)
    invariant every later in at..@scenes.size { is_needed(@scenes[later], @scenes, @region) }

    if @needs(@scenes[at]) { continue }
    spec was = @scenes
    @swap_remove(at)

    // A redundant scene can't have shown the cell for which another is needed.
    prove every later in at + 1..was.size { is_needed(was[later], @scenes, @region) }
  }
}

spec fn is_one_fewer(after: [Scene], before: [Scene], gone: Scene, region: Region) -> Bool {
  every row, line in region.rows {
    every column in 0..line.size {
      after.count(scene => scene.is_clear_at(column, row)) + Int(gone.is_clear_at(column, row))
        == before.count(scene => scene.is_clear_at(column, row))
    }
  }
}

fn Coverage.needs(self, scene: Scene) -> Bool {
  claim result == is_needed(scene, @scenes, @region)

  (top, bottom) = overlap(scene.top, scene.mask.size, @tally.looks.size)
  for row in top..bottom {
    (left, right) = overlap(scene.left, scene.mask[row - scene.top].size, @tally.looks[row].size)
    for column in left..right {
      // The count is tested first, since a speckled mask is slow to branch on.
      if @tally.looks[row][column] == 1
          and @region.has(column, row)
          and scene.is_clear_at(column, row) {
        return true
      }
    }
  }

  false
}

fn Coverage.swap_remove(edit self, at: Int) {
  require 0 <= at < @scenes.size
  claim is_one_fewer(@scenes, old @scenes, (old @scenes)[at], @region)
  claim every scene in @scenes { (old @scenes).has(scene) }

  @tally.remove(@scenes[at], @region)
  _ = @scenes.swap_remove(at)
}

// Counts the gaps that `scenes[start..end]` leave, as that run slides along the list. Unlike
// `Coverage.retain`, a step doesn't look at the scenes that stay.
pub type Window {
  pub readonly region: Region,
  pub readonly scenes: List<Scene>,
  pub readonly start: Size,
  pub readonly end: Size,
  tally: Tally,
}
  claim @start <= @end <= @scenes.size
  claim @tally.is_of(@scenes[@start..@end], @region)

pub fn Window.new(region: Region, scenes: [Scene]) -> Window {
  claim result.region == region and result.scenes == scenes
  claim result.start == 0 and result.end == 0

  Window { region, scenes, start: 0, end: 0, tally: Tally.new(region) }
}

pub fn Window.add_next(edit self) {
  require @end < @scenes.size
  claim @region == old @region and @scenes == old @scenes
  claim @start == old @start and @end == old @end + 1

  @tally.add(@scenes[@end], @region)
  @end += 1
}

pub fn Window.drop_first(edit self) {
  require @start < @end
  claim @region == old @region and @scenes == old @scenes
  claim @start == old @start + 1 and @end == old @end

  @tally.remove(@scenes[@start], @region)
  @start += 1
}

pub fn Window.outstanding(self) -> Int {
  claim result == gaps_left(@scenes[@start..@end], @region)

  proof tally_counts_the_gaps(@tally, @scenes[@start..@end], @region)
  @tally.gaps
}
