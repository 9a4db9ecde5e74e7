// Reads the two kinds of file that people write: a region, and a list of scenes.
import time { Date }
import ./grid { Region, Scene, SceneName, is_rectangle, mask_cells, region_cells }

pub table Problem | message: Str {
  bad_region_cell | "a region has only # (ordered) and . (not ordered)"
  empty_region    | "the region has no ordered cell (#)"
  uneven_rows     | "this row isn't as long as the one above"
  shifted_row     | "this row isn't indented like the one above (use . for an empty cell)"
  split_rows      | "a blank line or a comment splits this row from the one above"
  split_mask      | "a blank line or a comment splits this mask from its header"
  bare_return     | "this line has text after a carriage return (end lines with LF or CR LF)"
  no_scene        | "this file has no scene (use advance for a day with no pass)"
  bad_header      | "expected: scene NAME DATE COLUMN ROW"
  bad_name        | "a name starts with a letter or a digit, and has only those and _ - . :"
  bad_date        | "expected a date such as 2026-06-01"
  bad_position    | "a column or a row is a whole number from -2147483648 to 2147483647"
  bad_mask_cell   | "a mask has only o (clear), x (cloud) and . (outside the footprint)"
  empty_mask      | "this scene has no mask"
}

pub data Mistake { line_number: Int, problem: Problem }

data Line { number: Int, indent: Str, text: Str } where not text.is_empty()

pub fn region(text: Str) -> Region {
  claim if succeeds { result.is_well_drawn() and result.has_ordered_cell() }

  drawn = Region { rows: drawing(content_lines(text), region_cells, :bad_region_cell) }
  if not drawn.has_ordered_cell() { fail Mistake { line_number: 1, problem: :empty_region } }
  drawn
}

pub fn scenes(text: Str) -> List<Scene> {
  claim if succeeds { not result.is_empty() }
  claim if succeeds {
    every found in result { found.is_well_drawn() }
  }

  claim if succeeds {
    every found in result {
      any header in 0..file_lines(text).size { is_drawn_at(header, found, file_lines(text)) }
    }
  }

  lines = content_lines(text)
  if lines.is_empty() { fail Mistake { line_number: 1, problem: :no_scene } }
  var found = List<Scene>(), start = 0
  while start < lines.size {
    invariant every done in found {
      any header in 0..file_lines(text).size { is_drawn_at(header, done, file_lines(text)) }
    }

    var end = start + 1
    while end < lines.size and not lines[end].text.starts_with("scene") { end += 1 }
    found.push(scene(lines[start], lines[start + 1..end]))
    prove lines[start + 1..end][end - start - 2].number == lines[start].number + end - start - 1
    prove is_drawn_at(lines[start].number - 1, found[found.size - 1], file_lines(text))
    start = end
  }

  found
}

// The line at `header` places the scene, and row N of its mask is the line N + 1 below that one.
spec fn is_drawn_at(header: Int, found: Scene, lines: [Str]) -> Bool {
  0 <= header < lines.size - found.mask.size
    and is_header_of(found, lines[header].trim())
    and every row, marks in found.mask { marks == lines[header + 1 + row].trim() }
}

spec fn is_header_of(found: Scene, line: Str) -> Bool {
  line.words().list() is ["scene", name, _, column, row]
    and name == found.name
    and column.to_int() == Int(found.left)
    and row.to_int() == Int(found.top)
}

fn scene(header: Line, mask_lines: [Line]) -> Scene {
  claim if succeeds { result.is_well_drawn() and is_header_of(result, header.text) }
  claim if succeeds {
    result.mask.size == mask_lines.size and every row, line in mask_lines {
      result.mask[row] == line.text and line.number == header.number + 1 + row
    }
  }

  words = header.text.words().list()
  ["scene", name, date, column, row] = words else fail header.mistake(:bad_header)
  first_row = mask_lines.first() else fail header.mistake(:empty_mask)
  if first_row.number != header.number + 1 { fail first_row.mistake(:split_mask) }
  Scene {
    name: SceneName.of(name) else fail header.mistake(:bad_name),
    taken: Date.parse(date) else fail header.mistake(:bad_date),
    left: position(column) else fail header.mistake(:bad_position),
    top: position(row) else fail header.mistake(:bad_position),
    mask: Frozen.of(drawing(mask_lines, mask_cells, :bad_mask_cell)),
  }
}

fn position(word: Str) -> i32? { i32.of(try word.to_int()) }

// Reads a rectangle of cells. Each row has to be right below the one before it, or its cells would
// count somewhere other than where they were drawn.
fn drawing(lines: [Line], cells: AsciiSet, bad_cell: Problem) -> List<Text> {
  claim if succeeds {
    is_rectangle(result) and every row in result { row.bytes.all(byte => cells.has(byte)) }
  }

  claim if succeeds {
    result.size == lines.size and every row in result { not row.is_empty() }
  }

  claim if succeeds {
    every at, line in lines {
      result[at] == line.text and line.number == lines[0].number + at
    }
  }

  var rows = List<Text>()
  for at, line in lines {
    if not line.text.bytes.all(byte => cells.has(byte)) { fail line.mistake(bad_cell) }
    if line.text.size != lines[0].text.size { fail line.mistake(:uneven_rows) }
    if line.indent != lines[0].indent { fail line.mistake(:shifted_row) }
    if line.number != lines[0].number + at { fail line.mistake(:split_rows) }
    rows.push(line.text)
  }

  rows
}

// Leaves out a byte-order mark, blank lines and comments, and splits the spaces off each line.
fn content_lines(text: Str) -> List<Line> {
  claim if succeeds {
    every line in result {
      1 <= line.number <= file_lines(text).size
        and line.text == file_lines(text)[line.number - 1].trim()
    }
  }

  var lines = List<Line>()
  for index, line in file_lines(text) {
    // An editor may show that text as another line, which a comment here would hide.
    if line.trim_end().has('\r') {
      fail Mistake { line_number: index + 1, problem: :bare_return }
    }

    content = line.trim()
    if content.is_empty() or content.starts_with("//") { continue }
    indent = line.first_bytes(line.size - line.trim_start().size)
    lines.push(Line { number: index + 1, indent, text: content })
  }

  lines
}

fn file_lines(text: Str) -> List<Str> { text.trim_prefix("\u{feff}").lines() }

fn Line.mistake(self, problem: Problem) -> Mistake { Mistake { line_number: @number, problem } }
