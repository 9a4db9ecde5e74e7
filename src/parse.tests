import ./samples { marked }

test "a region is read without its comments and blank lines" {
  found = region("\u{feff}// The north wood\r\n\r\n  .##\r\n  ##. \r\n\r\n")
  expect found == Region { rows: [".##", "##."] }
  expect found.has(1, 0) and found.has(0, 1)
  expect not found.has(0, 0) and not found.has(3, 0) and not found.has(1, -1)
}

expect region("##\n#o") fails Mistake { line_number: 2, problem: :bad_region_cell }
expect region("##\n\n#") fails Mistake { line_number: 3, problem: :uneven_rows }
expect region(".##\n  ##.") fails Mistake { line_number: 2, problem: :shifted_row }
expect region(".##\n\n##.") fails Mistake { line_number: 3, problem: :split_rows }
expect region(each("", "..\n..")) fails Mistake { line_number: 1, problem: :empty_region }

test "each scene has a header and a mask" {
  [first, second] = scenes("scene A-1 2026-06-01 -1 2\nox\n.o\n\nscene b 2026-06-02 0 0\nx")
    else panic("there are two scenes")
  expect first.name == "A-1" and "{first.taken}" == "2026-06-01"
  expect first.is_clear_at(-1, 2) and first.is_clear_at(0, 3)
  expect not first.is_clear_at(0, 2) and not first.is_clear_at(-1, 3)
  expect not first.is_clear_at(1, 3) and not first.is_clear_at(0, 4)
  expect second.mask.value == ["x"]
}

expect scenes("// No passes today\n") fails Mistake { line_number: 1, problem: :no_scene }

table Malformed  | text: Str                            | line: Int | problem: Problem {
  no_header      | "oo\noo"                             | 1         | :bad_header
  short_header   | "scene a 2026-06-01 0\no"            | 1         | :bad_header
  formula_name   | "scene =a 2026-06-01 0 0\no"         | 1         | :bad_name
  comma_in_name  | "scene a,b 2026-06-01 0 0\no"        | 1         | :bad_name
  no_such_day    | "scene a 2026-02-30 0 0\no"          | 1         | :bad_date
  far_column     | "scene a 2026-06-01 2147483648 0\no" | 1         | :bad_position
  fraction       | "scene a 2026-06-01 0 1.5\no"        | 1         | :bad_position
  no_mask        | "scene a 2026-06-01 0 0\nscene"      | 1         | :empty_mask
  gap_above_mask | "scene a 2026-06-01 0 0\n\n\no"      | 4         | :split_mask
  region_as_mask | "scene a 2026-06-01 0 0\n##"         | 2         | :bad_mask_cell
  return_first   | "scene a 2026-06-01 0 0\n\ro"        | 2         | :bare_return
  return_inside  | "scene a\r2026-06-01 0 0\no"         | 1         | :bare_return
  cut_short      | "scene a 2026-06-01 0 0\nooo\no"     | 3         | :uneven_rows
}

test "a mistake in a scene is reported with its line" {
  case = each(Malformed.all)
  found: Mistake? = {
    _ = scenes(case.text)
    none
  } catch mistake {
    mistake
  }

  expect found == Mistake { line_number: case.line, problem: case.problem }
}

table Margin | text: Str {
  flush      | ""
  space      | " "
  spaces     | "  "
  tab        | "\t"
}

table Filler | text: Str {
  nothing    | ""
  blank      | "\n"
  spaces     | "   \n"
  comment    | "// note\n"
  header     | "// scene b 2026-06-01 5 5\n"
}

// One row of a drawing, and the ways to type it.
data TypedRow { above: Filler, before: Margin, is_marked: [Bool; 3], after: Margin }
type TypedRows = List<TypedRow> where 1 <= it.size <= 3

// Every row starts with `mark`, so that the drawing is a region or a mask with a known top left.
fn typed(rows: [TypedRow], mark: Str) -> Text {
  rows
    .map(row => {
      cells = row.is_marked.map(is_marked => if is_marked { mark } else { "." }).join("")
      "{row.above.text}{row.before.text}{mark}{cells}{row.after.text}\n"
    })
    .join("")
}

// Returns where a person sees each `mark` in the text, counting from the first one.
fn seen(text: Str, mark: u8) -> Set<(Int, Int)> {
  screen = text.lines()
    .map(line => if line.starts_with("//") { "" } else { line.replace("\t", " ".repeat(8)) })
  top = screen.find_where(line => line.has(mark)) else panic("every row has the mark")
  marked(screen, mark, -screen[top].find_or_end(mark), -top)
}

test "a drawing is read just as it looks, or else refused" (rows: TypedRows) {
  (mark, header) = each(("#", ""), ("o", "scene a 2026-06-01 0 0\n"))
  text = typed(rows, mark)
  found = (if header == "" {
    region(text).rows
  } else {
    scenes(header + text)[0].mask.value
  }) catch _ {
    // It's only refused if the marks that start its rows aren't one below the other, or a mask
    // isn't right below its header.
    expect (any row in 0..rows.size { not seen(text, mark[0]).has((0, row)) })
      or rows.any(row => row.before != rows[0].before)
      or (header != "" and rows[0].above != :nothing)
    return
  }

  expect marked(found, mark[0]) == seen(text, mark[0])
}

// A scene with a mask of three rows, each of which may have been typed over.
data TypedScene { above: Filler, in_place_of_rows: [Filler; 3] }
type TypedScenes = List<TypedScene> where 1 <= it.size <= 3

test "each row of a feed counts where it was drawn, or the first that wouldn't is named" (
  feed: TypedScenes,
) {
  marks = ["ox", "xo", "oo"]
  var text = "", drawn = List<Set<(Int, Int)>>(), first_mistake: Int? = none
  for top, typed_scene in feed {
    text.add("{typed_scene.above.text}scene s{top} 2026-06-01 0 {top}\n")
    header = text.count("\n")
    var clear = Set<(Int, Int)>(), has_hole = false
    for row, filler in typed_scene.in_place_of_rows {
      if filler != :nothing {
        text.add(filler.text)
        has_hole = true
        continue
      }

      text.add("{marks[row]}\n")
      clear.add_all(marked([marks[row]], 'o', 0, top + row))
      if has_hole { first_mistake = first_mistake else header + 1 + row }
    }

    if clear.is_empty() { first_mistake = first_mistake else header }
    drawn.push(clear)
  }

  found = scenes(text) catch mistake {
    expect mistake.line_number == first_mistake
    return
  }

  expect found.map(shot => marked(shot.mask, 'o', shot.left, shot.top)) == drawn
  expect first_mistake is none
}

table Ending | text: Str {
  unix       | "\n"
  windows    | "\r\n"
  doubled    | "\r\r\n"
  padded     | "\r \n"
  bare       | "\r"
}

test "however its lines end, a file is read whole, or refused at the line that hides another" (
  endings: [Ending; 5],
) {
  is_region = each(true, false)
  lines: [Str; 5] = if is_region {
    ["// north", "// wood", "#.", ".#", "// end"]
  } else {
    ["// June", "scene a 2026-06-01 0 0", "ox", "// next", "// none"]
  }

  text = List.filled_by(5, at => "{lines[at]}{endings[at].text}").join("")
  if endings[..4].find(:bare) is some(at) {
    found = (if is_region { region(text).rows.size } else { scenes(text).size }) catch mistake {
      expect mistake.line_number == at + 1
      return
    }

    panic("it was read, as {found} rows or scenes")
  } else if is_region {
    expect region(text) == region(lines.join("\n"))
  } else {
    expect scenes(text) == scenes(lines.join("\n"))
  }
}

test "damaged input is read or refused, and never panics" (position: u16, new_byte: u8?) {
  var input = copy "// a\nscene a 2026-06-01 -1 2\nox\n.o\nscene b 2026-06-02 0 0\nx\n".bytes
  index = Int(position) % input.size
  if new_byte is some(byte) { input[index] = byte } else { input.truncate(index) }
  _ = scenes(input.utf8_lossy()) catch Mistake(_) { return }
}
