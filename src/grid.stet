// What lies on the grid: the ordered region, and the scenes. Column 0, row 0 is the top left of the
// region's drawing. Columns run east and rows run south.
import time { Date }

// A drawing of the ordered area, in which `#` is an ordered cell.
pub data Region { rows: List<Text> }

pub fn Region.has(self, column: Int, row: Int) -> Bool {
  0 <= row < @rows.size and 0 <= column < @rows[row].size and @rows[row][column] == '#'
}

pub fn Region.has_ordered_cell(self) -> Bool {
  any row, line in @rows {
    any column in 0..line.size { @has(column, row) }
  }
}

pub fn Region.ordered_count(self) -> Int {
  @rows.sum(line => line.bytes.count(byte => byte == '#'))
}

pub const region_cells = ascii_set("#.")

pub fn Region.is_well_drawn(self) -> Bool {
  is_rectangle(@rows) and @rows.all(row => row.bytes.skip(0, region_cells) == row.size)
}

// A row that has lost or gained a cell puts the rest of its cells in the wrong place.
pub fn is_rectangle(rows: [Text]) -> Bool { rows.all(row => row.size == rows[0].size) }

// Names are printed in CSV and in messages, so they hold nothing that would need quoting there.
pub type SceneName = Text where is_scene_name(it)

fn is_scene_name(name: Str) -> Bool {
  first = name.get(0) else return false
  is_alphanumeric(first)
    and name.bytes.all(byte => is_alphanumeric(byte) or byte is '_' | '-' | '.' | ':')
}

fn is_alphanumeric(byte: u8) -> Bool { byte.is_letter() or byte.is_digit() }

// One picture. In its mask, `o` is clear, `x` is cloud and `.` is outside the footprint. The mask's
// top left is at column `left` and row `top`, and it may reach past any side of the region.
// Copies of a scene share its mask, so they're cheap however large it is.
pub data Scene { name: SceneName, taken: Date, left: i32, top: i32, mask: Frozen<List<Text>> }

pub const mask_cells = ascii_set("ox.")

pub fn Scene.is_well_drawn(self) -> Bool {
  not @mask.is_empty()
    and is_rectangle(@mask)
    and @mask.all(row => not row.is_empty() and row.bytes.skip(0, mask_cells) == row.size)
}

pub fn Scene.is_clear_at(self, column: Int, row: Int) -> Bool {
  top = Int(@top)
  left = Int(@left)
  top <= row < top + @mask.size
    and left <= column < left + @mask[row - top].size
    and @mask[row - top][column - left] == 'o'
}

// Only the `o`s of a mask count, each at its own place. Cloud doesn't, nor anything off the mask.
pub proof fn only_clear_marks_count(scene: Scene, column: Int, row: Int) {
  claim every down, line in scene.mask {
    every across, mark in line.bytes {
      if column == scene.left + across and row == scene.top + down {
        scene.is_clear_at(column, row) == (mark == 'o')
      }
    }
  }

  claim if scene.is_clear_at(column, row) {
    any down, line in scene.mask {
      any across in 0..line.size { column == scene.left + across and row == scene.top + down }
    }
  }
}

// Returns the start and the end of the part of a stretch that lies in 0..limit.
pub fn overlap(start: i32, length: Size, limit: Size) -> (Int, Int) {
  (Int(start).clamp(0, limit), (Int(start) + length).clamp(0, limit))
}

pub spec fn have_different_names(scenes: [Scene]) -> Bool {
  scenes.all_distinct(scene => scene.name)
}
