// Small regions and scenes for generated tests, and a plain way to tell what they cover.
import time { Date }
import ./grid { Region, Scene }

pub fn june(day: Int) -> Date {
  Date.of(2026, 5, 31)?.plus_days(day) else panic("tests stay near 2026")
}

pub fn scene(name: Str, day: Int, mask: Str, left: i32 = 0, top: i32 = 0) -> Scene {
  Scene { name, taken: june(day), left, top, mask: Frozen.of(mask.words().map(row => copy row)) }
}

pub fn region(drawing: Str) -> Region { Region { rows: drawing.words().map(row => copy row) } }

pub fn names(scenes: [Scene]) -> Text { scenes.map(shot => shot.name).sorted().join(" ") }

// Half of the cells are clear, so that a few scenes often cover a region.
pub table Sky | mark: Str {
  clear       | "o"
  bright      | "o"
  cloud       | "x"
  outside     | "."
}

pub type Offset = i32 where -2 <= it <= 2
pub data Picture { left: Offset, top: Offset, sky: [[Sky; 4]; 3] }

pub fn Picture.scene(self, name: Str, day: Int) -> Scene {
  scene(name, day, @sky.map(row => row.map(sky => sky.mark).join("")).join(" "), @left, @top)
}

pub fn scenes_of(pictures: [Picture]) -> List<Scene> {
  List.filled_by(pictures.size, index => pictures[index].scene("s{index}", 1))
}

pub table Shape | drawing: Str {
  one_cell      | "#"
  pair          | ".# #."
  block         | "### ###"
  ring          | "### #.# ###"
}

// Returns the column and the row of each `mark` in a drawing whose top left is at `left` and `top`.
pub fn marked(rows: [Text], mark: u8, left: Int = 0, top: Int = 0) -> Set<(Int, Int)> {
  var cells = Set<(Int, Int)>()
  for row, line in rows {
    for column, byte in line.bytes {
      if byte == mark { cells.add((left + column, top + row)) }
    }
  }

  cells
}

// Returns the ordered cells that none of the scenes shows clear.
pub fn gaps(area: Region, scenes: [Scene]) -> Set<(Int, Int)> {
  var cells = marked(area.rows, '#')
  for shot in scenes {
    cells = cells.difference(marked(shot.mask, 'o', shot.left, shot.top))
  }

  cells
}
