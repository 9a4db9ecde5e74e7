// The tests of `add`: first what it does with scenes, and then the feeds that it refuses.
import server/scenarios { write_file }
import ./helpers { expect_failure, forest, no_scene_message, output, with_order }

table Download | text: Str                          | has_scene: Bool {
  scene        | "scene w 2020-06-01 0 0\noo\nox\n" | true
  nothing      | ""                                 | false
  blank        | " \r\n\n"                          | false
  order_mark   | "\u{feff}"                         | false
  comment      | "// scene w 2020-06-01 0 0\n// oo" | false
  one_line     | "// June\u{2028}scene w 2020-06-01 0 0\u{2028}oo" | false
}

type Downloads = List<Download> where 1 <= it.size <= 3

test "the files of a feed may come in any order, and reach past the region" with scenarios {
  with_order(() => {
    expect output("new p - --days 2", "// The north wood\n\n  .##\n  ###\n")
      == "No scenes yet: 0 of 5 cells covered, 5 outstanding\n"
    write_file("a.txt", "scene a 2026-03-01 -1 0\noooo\nxoxx\n")
    write_file("b.txt", "scene b 2026-03-02 1 1\nox\n")
    expect output("add p b.txt a.txt")
      == "4 cells newly covered, 0 reopened\n2026-03-02: 4 of 5 cells covered, 1 outstanding\n"
    expect output("advance p 2026-03-04")
      == "0 cells newly covered, 3 reopened\n2026-03-04: 1 of 5 cells covered, 4 outstanding\n"
    expect_failure("deliver p", 1, "p isn't complete yet")
  })
}

test "an order's own span decides when cells reopen" with scenarios {
  with_order(() => {
    _ = output("new short wood --days 29")
    _ = output("add short west east")
    expect output("add short south")
      == "1 cell newly covered, 3 reopened\n2020-07-01: 2 of 5 cells covered, 3 outstanding\n"
    expect output("add short west").starts_with("Skipped w: it was added before\n")
  })
}

test "a late mask completes an order with a picture that has aged since" with scenarios {
  with_order(() => {
    write_file("o", forest)
    _ = output("add o -", "scene july 2026-07-02 0 0\nxxxo\n")
    expect output("add o -", "scene east 2026-07-01 2 0\noo\n")
      == "3 cells newly covered, 0 reopened\n2026-07-01: complete, 4 cells covered by 2 scenes\n"
        + "taken,scene\n2026-06-01,west\n2026-07-01,east\n"
  })
}

test "an old scene is kept, holds its name, and can still be delivered" with scenarios {
  with_order(() => {
    write_file("o", forest)
    expect output("add o -", "scene july 2026-07-02 0 0\nxxxo\nscene may 2026-05-01 2 0\noo\n")
      == "Kept may: it's too old to count today\n1 cell newly covered, 2 reopened\n"
        + "2026-07-02: 1 of 4 cells covered, 3 outstanding\n"
    message = "two different scenes are named west"
    expect_failure("add o -", 1, message, "scene west 2026-07-02 0 0\nxx\n")

    feed = "scene later 2026-07-05 0 0\noooo\nscene east 2026-07-01 2 0\noo\n"
      + "scene west 2026-06-01 0 0\noo\n"
    expect output("add o -", feed)
      == "Skipped west: it was added before\nSkipped later: the order is complete\n"
        + "3 cells newly covered, 0 reopened\n2026-07-01: complete, 4 cells covered by 2 scenes\n"
        + "taken,scene\n2026-06-01,west\n2026-07-01,east\n"
  })
}

test "a bad scene refuses the whole feed" with scenarios {
  with_order(() => {
    _ = output("add o west")
    expect_failure("add o east -", 1, "-:2: expected: scene NAME DATE COLUMN ROW", "\noo")
    expect_failure(
      "add o east -",
      1,
      "two different scenes are named w",
      "scene w 2020-06-01 0 0\no",
    )
    expect_failure("add o east gone", 2, `"gone": no such file or folder`)
  })
}

test "a failed download doesn't pass for a feed" with scenarios {
  with_order(() => {
    write_file("o", forest)
    write_file("east.txt", "scene east 2026-06-02 2 0\nox\n")
    write_file("failed.txt", "")
    write_file("quiet.txt", "// No passes today\n\n")
    expect_failure("add o east.txt failed.txt", 1, "failed.txt:1: {no_scene_message}")
    expect_failure("add o quiet.txt", 1, "quiet.txt:1: {no_scene_message}")
    expect_failure("add o -", 1, "-:1: {no_scene_message}")
    expect output("add o -", "scene west 2026-06-01 0 0\noo\n")
      == "Skipped west: it was added before\n0 cells newly covered, 0 reopened\n"
        + "2026-06-01: 2 of 4 cells covered, 2 outstanding\n"
  })
}

test "a feed is accepted only if each of its files has a scene" (
  downloads: Downloads,
  is_last_piped: Bool,
) with scenarios {
  earlier = each("advance o 2020-05-01", "add o west", "add o west east south")
  with_order(() => {
    _ = output(earlier)
    var names = List.filled_by(downloads.size, at => "file{at}")
    for at, download in downloads { write_file(names[at], download.text) }
    if is_last_piped { names[names.size - 1] = "-" }

    (command, input) = ("add o {names.join(" ")}", downloads[downloads.size - 1].text)
    if downloads.find_where(download => not download.has_scene) is some(at) {
      expect_failure(command, 1, "{names[at]}:1: {no_scene_message}", input)
    } else {
      _ = output(command, input)
    }
  })
}

test "an indented row doesn't slide over cells that weren't seen clear" with scenarios {
  with_order(() => {
    message = "-:3: this row isn't indented like the one above (use . for an empty cell)"
    expect_failure("add o -", 1, message, "scene s 2020-06-01 0 0\nooo\n xoo\n")
    expect_failure("add o -", 1, message, "scene s 2020-06-01 0 0\nooo\n ooo\n")
  })
}

test "a mask whose header is commented out doesn't join the scene above" with scenarios {
  with_order(() => {
    expect_failure(
      "add o -",
      1,
      "-:5: a blank line or a comment splits this row from the one above",
      "scene s 2020-06-01 0 0\nooo\n\n// scene t 2020-01-01 50 50\nooo\n",
    )
  })
}

test "a mask whose first row is commented out or blanked doesn't move up" with scenarios {
  with_order(() => {
    message = "a blank line or a comment splits this mask from its header"
    write_file("o", `{"span":30,"region":{"rows":["##","##","##"]},"scenes":[]}`)
    write_file("june.txt", "scene a 2026-06-01 0 0\n// xx\noo\nxx\n")
    write_file("later.txt", "scene b 2026-06-01 0 2\noo\nscene c 2026-06-02 0 0\n\noo\nxx\n")
    expect_failure("add o june.txt", 1, "june.txt:3: {message}")
    expect_failure("add o later.txt", 1, "later.txt:5: {message}")

    feed = "// June\n\nscene a 2026-06-01 0 0\nxx\noo\nxx\n// a second pass\n\n"
      + "scene b 2026-06-02 0 2\nox\n\n// the end\n"
    expect output("add o -", feed)
      == "3 cells newly covered, 0 reopened\n2026-06-02: 3 of 6 cells covered, 3 outstanding\n"
  })
}

test "a comment doesn't hide the lines after a bare carriage return" with scenarios {
  with_order(() => {
    message = "this line has text after a carriage return (end lines with LF or CR LF)"
    write_file("o", forest)
    write_file("june.txt", "// June 2\rscene east 2026-06-02 2 0\roo\r")
    expect_failure("add o june.txt", 1, "june.txt:1: {message}")
    expect_failure("new p -", 1, "-:2: {message}", "##\r\n// south\r##\r\n")
    expect output("add o -", "// June 2\r\nscene east 2026-06-02 2 0\r\noo\r\n")
      .contains("complete")
  })
}
