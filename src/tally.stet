// How many scenes show each cell of a region clear. It's kept up to date as scenes come and go, so
// that adding or dropping one takes time for that scene alone.
import ./grid { Region, Scene, overlap }

// `looks` has that number for each cell, and `gaps` counts the ordered cells that have no look. Its
// owner keeps the region and the scenes, and claims `is_of` them.
pub type Tally { pub readonly looks: List<List<Int>>, pub readonly gaps: Int }

pub spec fn Tally.is_of(self, scenes: [Scene], region: Region) -> Bool {
  @fits(region) and every row, line in @looks {
    every column, count in line {
      count == scenes.count(scene => scene.is_clear_at(column, row))
    }
  }
}

// It has a number for each of the region's cells, and `gaps` agrees with those.
pub spec fn Tally.fits(self, region: Region) -> Bool {
  has_shape(@looks, region) and @gaps == gaps_in(@looks, region)
}

spec fn has_shape(looks: [List<Int>], region: Region) -> Bool {
  looks.size == region.rows.size and every row, line in looks { line.size == region.rows[row].size }
}

spec fn gaps_in(looks: [List<Int>], region: Region) -> Int {
  range_list(0, looks.size).sum(row => gaps_in_row(looks[row], region, row))
}

pub spec fn gaps_in_row(line: [Int], region: Region, row: Int) -> Int {
  range_list(0, line.size).sum(column => Int(region.has(column, row) and line[column] == 0))
}

pub fn Tally.new(region: Region) -> Tally {
  claim result.is_of([], region)

  Tally { looks: region.rows.map(line => List.filled(line.size, 0)), gaps: region.ordered_count() }
}

pub fn Tally.add(edit self, scene: Scene, region: Region) {
  @gaps += count_scene(edit @looks, region, scene, 1)
}

pub fn Tally.remove(edit self, scene: Scene, region: Region) {
  proved require @fits(region)
  claim @fits(region)
  claim every row, line in @looks {
    every column, count in line {
      count == (old @looks)[row][column] - Int(scene.is_clear_at(column, row))
    }
  }

  @gaps += count_scene(edit @looks, region, scene, -1)
}

// Adds `change` to each cell that the scene shows clear. Returns how many more gaps that leaves.
fn count_scene(edit looks: List<List<Int>>, region: Region, scene: Scene, change: Int) -> Int {
  claim result == gaps_in(looks, region) - gaps_in(old looks, region)
  claim looks.size == (old looks).size
  claim every row, line in looks { line.size == (old looks)[row].size }
  claim every row, line in looks {
    every column, count in line {
      count == (old looks)[row][column] + if scene.is_clear_at(column, row) { change } else { 0 }
    }
  }

  (top, bottom) = overlap(scene.top, scene.mask.size, looks.size)
  var opened = 0
  for row in top..bottom {
    spec before = looks
    opened += count_row(edit looks[row], region, scene, row, change)

    // Only this row has changed, so only its share of the sum has.
    proof sum_differs_at(
      range_list(0, looks.size),
      row,
      at => gaps_in_row(looks[at], region, at),
      at => gaps_in_row(before[at], region, at),
    )
  }

  opened
}

fn count_row(edit line: List<Int>, region: Region, scene: Scene, row: Int, change: Int) -> Int {
  require scene.top <= row < scene.top + scene.mask.size
  claim result == gaps_in_row(line, region, row) - gaps_in_row(old line, region, row)
  claim line.size == (old line).size
  claim every column, count in line {
    count == (old line)[column] + if scene.is_clear_at(column, row) { change } else { 0 }
  }

  (left, right) = overlap(scene.left, scene.mask[row - scene.top].size, line.size)
  var opened = 0
  for column in left..right {
    if not scene.is_clear_at(column, row) { continue }
    spec before = line
    had = line[column]
    line[column] = had + change
    if region.has(column, row) { opened += Int(had + change == 0) - Int(had == 0) }
    proof sum_differs_at(
      range_list(0, line.size),
      column,
      at => Int(region.has(at, row) and line[at] == 0),
      at => Int(region.has(at, row) and before[at] == 0),
    )
  }

  opened
}
