import server/scenarios { read_file, run_command, write_file }
import ./helpers { closed_message, expect_failure, forest, output, strips_heading, with_order }

// Returns the lines after the heading, for a new order whose only scene has this mask.
fn strips_of(drawing: Str, mask: Str, options: Str) -> Text {
  _ = output("new p -", drawing.replace(" ", "\n"))
  _ = output("add p -", "scene pass-1 2026-06-01 0 0\n{mask.replace(" ", "\n")}")
  saved_before = read_file("p")
  listed = output("strips p {options}")
  expect read_file("p") == saved_before
  listed.strip_prefix(strips_heading) else panic("it has a heading")
}

test "strips list today's gaps, or a later day's without changing the order" with scenarios {
  with_order(() => {
    _ = output("add o west")
    expect output("strips o --on 2020-07-02") == "{strips_heading}0,0,3,2,5\n"
    expect output("strips o") == "{strips_heading}1,0,2,2,2\n"
    expect output("strips o --width 1") == "{strips_heading}1,1,1,1,1\n2,0,1,1,1\n"
    expect run_command("strips o --width 0").exit_code == 2

    _ = output("add o east south")
    expect output("strips o --on 2999-01-01") == strips_heading
  })
}

test "strips for a mistyped year are refused, and aren't today's" with scenarios {
  with_order(() => {
    write_file("o", forest)
    message = "can't list strips on 2025-07-05: the order's day is 2026-06-01"
    expect_failure("strips o --on 2025-07-05", 1, message)
    expect output("strips o --on 2026-07-05") == "{strips_heading}0,0,4,1,4\n"
    expect output("strips o --on 2026-06-01") == "{strips_heading}2,0,2,1,2\n"
  })
}

test "only an open order that has a day refuses strips for an earlier one" with scenarios {
  with_order(() => {
    expect output("strips o --on 1900-01-01") == output("strips o")

    _ = output("add o west")
    _ = output("advance o 2020-06-10")
    message = "can't list strips on 2020-06-09: the order's day is 2020-06-10"
    expect_failure("strips o --on 2020-06-09", 1, message)

    _ = output("close o")
    expect_failure("strips o --on 2020-05-31", 1, closed_message)
    _ = output("resume o")
    _ = output("add o east south")
    expect output("strips o --on 2020-05-31") == strips_heading
  })
}

test "strips are ten columns wide and bridge no row, unless the options say so" with scenarios {
  with_order(() => {
    _ = output("new p -", "###########\n...........\n#..........\n")
    expect output("strips p") == "{strips_heading}0,0,10,1,10\n0,2,1,1,1\n10,0,1,1,1\n"
    expect output("strips p --bridge 1") == "{strips_heading}0,0,10,3,11\n10,0,1,1,1\n"
  })
}

test "a short strip is lengthened to the least height" with scenarios {
  (drawing, mask, options, expected): (Text, Str, Str, Str) = each(
    ("#### ".repeat(6), "oooo oxxo oooo oooo oooo oooo", "--min-height 3", "1,1,2,3,2\n"),
    ("### ".repeat(6), "ooo ooo ooo ooo oox ooo", "--min-height 4", "2,2,1,4,1\n"),
    (
      "#### ".repeat(10),
      "xooo xoox xooo xooo oooo oooo oxoo oooo ooxo ooxo",
      "--width 2 --min-height 3",
      "0,0,1,4,4\n1,6,1,3,1\n3,1,1,3,1\n2,7,1,3,2\n",
    ),
    ("### ###", "ooo oxo", "--min-height 5", "1,0,1,5,1\n"),
    ("### ###", "ooo oxo", "--min-height 9223372036854775807", "1,0,1,9223372036854775807,1\n"),
    ("## ## ## .. ..", "oo oo ox oo oo", "--min-height 4", "1,1,1,4,1\n"),
    ("### ".repeat(7), "ooo xoo ooo oox ooo ooo ooo", "--bridge 1 --min-height 3", "0,1,3,3,2\n"),
    ("## ##", "oo oo", "--min-height 3", ""),
  )
  with_order(() => { expect strips_of(drawing, mask, options) == expected })
}

test "a later day's strips are lengthened too" with scenarios {
  with_order(() => {
    _ = output("new p -", "###\n".repeat(7))
    _ = output("add p -", "scene old 2026-06-01 0 2\nooo\n")
    _ = output("add p -", "scene new 2026-06-20 0 0\nooo\noxo\nxxo\nooo\nooo\nooo\nooo\n")
    expect output("strips p --on 2026-07-02 --min-height 4") == "{strips_heading}0,1,2,4,3\n"
  })
}

test "lengthening never requests a gap twice, but strips may share other cells" with scenarios {
  (mask, expected) = each(
    ("xoo ooo xxo ooo ooo", "0,0,2,3,3\n"),
    ("oox oox oox ooo oox", "2,0,1,5,4\n"),
    ("oxo ooo xox ooo ooo", "1,0,1,3,1\n0,2,3,3,2\n"),
  )
  with_order(() => {
    expect strips_of("### ".repeat(5), mask, "--min-height 3") == expected
  })
}

test "a short strip is joined even to one that's tall enough" with scenarios {
  with_order(() => {
    write_file("o", `{"span":30,"region":{"rows":["#..","...","###","###","###"]},"scenes":[]}`)
    expect output("strips o --min-height 3") == "{strips_heading}0,0,3,5,10\n"
  })
}

test "the least height is a whole number of at least 1, and is in the help" with scenarios {
  with_order(() => {
    expect output("strips o --min-height 1") == output("strips o")
    expect output("strips --help").contains("--min-height N")
    for wrong in ["0", "-1", "2.5", "tall", ""] {
      outcome = run_command("strips o --min-height {wrong}")
      expect outcome.exit_code == 2 and outcome.stdout == ""
      expect outcome.stderr.contains("--min-height")
    }
  })
}
