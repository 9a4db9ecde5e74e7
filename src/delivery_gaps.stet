// The ordered cells that a delivery has yet to cover while it's being chosen, as bits. They only
// serve to rank scenes, and no count comes from them. A scene is weighed against them again and
// again, so its mask is read once, into patches that shrink along with the gaps.
import masks
import ./grid { Region, Scene, overlap }

// Each word has a bit for each of 64 columns, and each row of the region starts a new word.
pub type DeliveryGaps { width: Size, height: Size, words: List<u64> }

// Some of the cells of one word.
pub type Patch { word: Size, cells: u64 }

pub fn DeliveryGaps.new(region: Region) -> DeliveryGaps {
  width = region.rows.map(line => line.size).max() else 0
  var words = List<u64>()
  for row, line in region.rows {
    for marks in line.bytes.chunks(64) { words.push(bits_of(marks, '#')) }
    words.grow_to((row + 1) * width.ceil_div(64), 0)
  }

  DeliveryGaps { width, height: region.rows.size, words }
}

// Returns the gaps that the scene shows clear.
pub simd fn DeliveryGaps.clear_in(self, scene: Scene) -> List<Patch> {
  var patches = List<Patch>()
  (top, bottom) = overlap(scene.top, scene.mask.size, @height)
  for row in top..bottom {
    line = scene.mask[row - scene.top].bytes
    (left, right) = overlap(scene.left, line.size, @width)
    var column = left
    while column < right {
      end = min(column - column % 64 + 64, right)
      word = row * @width.ceil_div(64) + column / 64
      clear = bits_of(line[column - scene.left..end - scene.left], 'o') << (column % 64)
      cells = clear & @words[word]
      if cells != 0 { patches.push(Patch { word, cells }) }
      column = end
    }
  }

  patches
}

// Takes the cells that have been covered out of the patches, and drops those that end up empty.
pub fn DeliveryGaps.trim(self, edit patches: List<Patch>) {
  for edit patch in patches { patch.cells &= @words[patch.word] }
  patches.retain(patch => patch.cells != 0)
}

pub fn DeliveryGaps.cover(edit self, patches: [Patch]) {
  for patch in patches { @words[patch.word] &= ~patch.cells }
}

pub simd fn cell_count(patches: [Patch]) -> Int { patches.sum(patch => patch.cells.count_ones()) }

// Bit N is set if mark N is the one that's wanted.
inline fn bits_of(marks: [u8], wanted: u8) -> u64 {
  require marks.size <= 64

  if marks.size == 64 { return masks.bitmask_x64(at => marks[at] == wanted) }
  var bits: u64 = 0
  for at, mark in marks { bits |= u64(mark == wanted) << at }
  bits
}
