// These tests run the real main on a simulated machine.
import time
import server/scenarios {
  check_all_or_nothing, check_concurrent, read_file, run_command, write_file,
}
import ./commands/helpers {
  closed_message, expect_failure, forest, no_scene_message, output, strips_heading, wet_season,
  with_order,
}

test "an order is covered pass by pass, and then delivered" with scenarios {
  with_order(() => {
    expect output("add o west")
      == "3 cells newly covered, 0 reopened\n2020-06-01: 3 of 5 cells covered, 2 outstanding\n"
    expect output("add o east west").starts_with("Skipped w: it was added before\n1 cell newly")
    expect output("map o") == "ooo\no#.\n"
    expect_failure("deliver o", 1, "o isn't complete yet")

    complete = "2020-07-01: complete, 5 cells covered by 3 scenes\n"
    scenes = "taken,scene\n2020-06-01,w\n2020-06-20,e\n2020-07-01,s\n"
    expect output("add o south") == "1 cell newly covered, 0 reopened\n{complete}{scenes}"
    expect output("add o -", "scene z 2021-01-01 0 0\nx")
      == "Skipped z: the order is complete\n0 cells newly covered, 0 reopened\n{complete}{scenes}"
    expect output("status o") == complete
    expect output("deliver o") == scenes
  })
}

test "a short strip is joined even to one that's tall enough" with scenarios {
  with_order(() => {
    write_file("o", `{"span":30,"region":{"rows":["#..","...","###","###","###"]},"scenes":[]}`)
    expect output("strips o --min-height 3") == "{strips_heading}0,0,3,5,10\n"
  })
}

test "strips list today's gaps, or a later day's without changing the order" with scenarios {
  with_order(() => {
    _ = output("add o west")
    expect output("strips o --on 2020-07-02") == "{strips_heading}0,0,3,2,5\n"
    expect output("strips o") == "{strips_heading}1,0,2,2,2\n"
    expect output("strips o --width 1") == "{strips_heading}1,1,1,1,1\n2,0,1,1,1\n"
    expect run_command("strips o --width 0").exit_code == 2

    _ = output("add o east south")
    expect output("strips o --on 2999-01-01") == strips_heading
  })
}

test "strips are ten columns wide and bridge no row, unless the options say so" with scenarios {
  with_order(() => {
    _ = output("new p -", "###########\n...........\n#..........\n")
    expect output("strips p") == "{strips_heading}0,0,10,1,10\n0,2,1,1,1\n10,0,1,1,1\n"
    expect output("strips p --bridge 1") == "{strips_heading}0,0,10,3,11\n10,0,1,1,1\n"
  })
}

// Returns the lines after the heading, for a new order whose only scene has this mask.
fn strips_of(drawing: Str, mask: Str, options: Str) -> Text {
  _ = output("new p -", drawing.replace(" ", "\n"))
  _ = output("add p -", "scene pass-1 2026-06-01 0 0\n{mask.replace(" ", "\n")}")
  saved_before = read_file("p")
  listed = output("strips p {options}")
  expect read_file("p") == saved_before
  listed.strip_prefix(strips_heading) else panic("it has a heading")
}

test "a short strip is lengthened to the least height" with scenarios {
  (drawing, mask, options, expected): (Text, Str, Str, Str) = each(
    ("#### ".repeat(6), "oooo oxxo oooo oooo oooo oooo", "--min-height 3", "1,1,2,3,2\n"),
    ("### ".repeat(6), "ooo ooo ooo ooo oox ooo", "--min-height 4", "2,2,1,4,1\n"),
    (
      "#### ".repeat(10),
      "xooo xoox xooo xooo oooo oooo oxoo oooo ooxo ooxo",
      "--width 2 --min-height 3",
      "0,0,1,4,4\n1,6,1,3,1\n3,1,1,3,1\n2,7,1,3,2\n",
    ),
    ("### ###", "ooo oxo", "--min-height 5", "1,0,1,5,1\n"),
    ("### ###", "ooo oxo", "--min-height 9223372036854775807", "1,0,1,9223372036854775807,1\n"),
    ("## ## ## .. ..", "oo oo ox oo oo", "--min-height 4", "1,1,1,4,1\n"),
    ("### ".repeat(7), "ooo xoo ooo oox ooo ooo ooo", "--bridge 1 --min-height 3", "0,1,3,3,2\n"),
    ("## ##", "oo oo", "--min-height 3", ""),
  )
  with_order(() => { expect strips_of(drawing, mask, options) == expected })
}

test "a later day's strips are lengthened too" with scenarios {
  with_order(() => {
    _ = output("new p -", "###\n".repeat(7))
    _ = output("add p -", "scene old 2026-06-01 0 2\nooo\n")
    _ = output("add p -", "scene new 2026-06-20 0 0\nooo\noxo\nxxo\nooo\nooo\nooo\nooo\n")
    expect output("strips p --on 2026-07-02 --min-height 4") == "{strips_heading}0,1,2,4,3\n"
  })
}

test "lengthening never requests a gap twice, but strips may share other cells" with scenarios {
  (mask, expected) = each(
    ("xoo ooo xxo ooo ooo", "0,0,2,3,3\n"),
    ("oox oox oox ooo oox", "2,0,1,5,4\n"),
    ("oxo ooo xox ooo ooo", "1,0,1,3,1\n0,2,3,3,2\n"),
  )
  with_order(() => {
    expect strips_of("### ".repeat(5), mask, "--min-height 3") == expected
  })
}

test "the least height is a whole number of at least 1, and is in the help" with scenarios {
  with_order(() => {
    expect output("strips o --min-height 1") == output("strips o")
    expect output("strips --help").contains("--min-height N")
    for wrong in ["0", "-1", "2.5", "tall", ""] {
      outcome = run_command("strips o --min-height {wrong}")
      expect outcome.exit_code == 2 and outcome.stdout == ""
      expect outcome.stderr.contains("--min-height")
    }
  })
}

test "strips for a mistyped year are refused, and aren't today's" with scenarios {
  with_order(() => {
    write_file("o", forest)
    message = "can't list strips on 2025-07-05: the order's day is 2026-06-01"
    expect_failure("strips o --on 2025-07-05", 1, message)
    expect output("strips o --on 2026-07-05") == "{strips_heading}0,0,4,1,4\n"
    expect output("strips o --on 2026-06-01") == "{strips_heading}2,0,2,1,2\n"
  })
}

test "only an open order that has a day refuses strips for an earlier one" with scenarios {
  with_order(() => {
    expect output("strips o --on 1900-01-01") == output("strips o")

    _ = output("add o west")
    _ = output("advance o 2020-06-10")
    message = "can't list strips on 2020-06-09: the order's day is 2020-06-10"
    expect_failure("strips o --on 2020-06-09", 1, message)

    _ = output("close o")
    expect_failure("strips o --on 2020-05-31", 1, closed_message)
    _ = output("resume o")
    _ = output("add o east south")
    expect output("strips o --on 2020-05-31") == strips_heading
  })
}

test "best gives the day that covered the most, and saves nothing" with scenarios {
  with_order(() => {
    write_file("o", wet_season)
    expect output("best o")
      == "2026-07-01: best, 4 of 6 cells covered (66.66%) by 2 scenes, 2 outstanding\n"
    expect read_file("o") == wet_season
  })
}

test "best needs a covered cell, and gives a completed order's status" with scenarios {
  with_order(() => {
    expect_failure("best o", 1, "no day has a covered cell")
    _ = output("add o cloud")
    expect_failure("best o", 1, "no day has a covered cell")
    _ = output("add o west")
    expect output("best o")
      == "2020-06-01: best, 3 of 5 cells covered (60.00%) by 1 scene, 2 outstanding\n"
    _ = output("add o east south")
    expect output("best o") == "2020-07-01: complete, 5 cells covered by 3 scenes\n"
  })
}

test "an order is closed on its best day, and resumed for a late mask" with scenarios {
  with_order(() => {
    write_file("o", wet_season)
    closed = "2026-07-01: closed, 4 of 6 cells covered (66.66%) by 2 scenes, 2 outstanding\n"
    scenes = "taken,scene\n2026-06-01,west\n2026-07-01,east\n"
    expect output("close o") == "4 cells newly covered, 1 reopened\n{closed}{scenes}"
    expect output("status o") == closed and output("best o") == closed
    expect output("map o") == "oooo##\n"
    expect output("deliver o") == scenes

    late = "scene late 2026-06-15 4 0\noo\n"
    expect_failure("add o -", 1, closed_message, late)
    expect output("resume o")
      == "1 cell newly covered, 4 reopened\n2026-08-05: 1 of 6 cells covered, 5 outstanding\n"
    expect read_file("o") == wet_season
    expect output("add o -", late)
      == "5 cells newly covered, 0 reopened\n2026-07-01: complete, 6 cells covered by 3 scenes\n"
        + "taken,scene\n2026-06-01,west\n2026-06-15,late\n2026-07-01,east\n"
  })
}

test "an order isn't closed on less than the share that was asked for" with scenarios {
  with_order(() => {
    write_file("o", wet_season)
    for (asked, shown) in [("66.67", "66.67"), ("66.7", "66.70"), ("100", "100.00")] {
      message = "can't close: the best day covers 66.66%, which is less than {shown}%"
      expect_failure("close o --at-least {asked}", 1, message)
    }

    for wrong in ["66.660", "100.01", "-1", "66%", "most", ""] {
      expect run_command("close o --at-least {wrong}").exit_code == 2
      expect read_file("o") == wet_season
    }

    expect output("close o --at-least {each("66.66", "66.6", "0")}")
      == "4 cells newly covered, 1 reopened\n"
        + "2026-07-01: closed, 4 of 6 cells covered (66.66%) by 2 scenes, 2 outstanding\n"
        + "taken,scene\n2026-06-01,west\n2026-07-01,east\n"
  })
}

test "of two days that cover as much, an order is closed on the earlier" with scenarios {
  with_order(() => {
    _ = output("new p -", "####")
    _ = output("add p -", "scene june 2026-06-01 0 0\nox\nscene august 2026-08-01 2 0\no\n")
    expect output("close p")
      == "1 cell newly covered, 1 reopened\n"
        + "2026-06-01: closed, 1 of 4 cells covered (25.00%) by 1 scene, 3 outstanding\n"
        + "taken,scene\n2026-06-01,june\n"
  })
}

test "a closed order refuses strips and every change, even one that would do nothing"
    with scenarios {
  with_order(() => {
    _ = output("add o west")
    _ = output("close o")
    for command in [
      "add o east",
      "add o west",
      "advance o 2020-07-02",
      "advance o 2020-06-01",
      "rewind o 2020-05-01",
      "rewind o 2020-06-01",
      "withdraw o w",
      "withdraw o gone",
      "strips o",
      "strips o --on 2020-07-02",
      "strips o --min-height 3",
    ] {
      expect_failure(command, 1, closed_message)
    }

    expect_failure("add o -", 1, closed_message, "scene w 2020-06-02 0 0\no")
    expect_failure("close o", 1, "can't close: the order is already closed")
  })
}

test "a closed order says so even if the command has a mistake too" with scenarios {
  with_order(() => {
    _ = output("add o west")
    _ = output("close o")
    expect_failure("advance o 2202-07-03", 1, "2202-07-03 is in the future, and {closed_message}")
    future = "scene f is dated 2202-07-03, which is in the future"
    expect_failure("add o -", 1, "{future}, and {closed_message}", "scene f 2202-07-03 0 0\no")
    expect_failure(
      "add o -",
      1,
      "-:1: expected: scene NAME DATE COLUMN ROW, and {closed_message}",
      "oo",
    )
    expect_failure("add o -", 1, "-:1: {no_scene_message}, and {closed_message}")
    expect_failure("add o gone", 2, `"gone": no such file or folder`)
    expect_failure("advance gone 2202-07-03", 1, "2202-07-03 is in the future")
  })
}

test "only an open order with a covered cell is closed, and only a closed one is resumed"
    with scenarios {
  with_order(() => {
    expect_failure("close o", 1, "can't close: no day has a covered cell (0.00%)")
    _ = output("add o cloud")
    expect_failure("close o", 1, "can't close: no day has a covered cell (0.00%)")
    expect_failure("resume o", 1, "can't resume: the order isn't closed")
    _ = output("add o west east south")
    expect_failure("close o", 1, "can't close: the order is complete")
    expect_failure("resume o", 1, "can't resume: the order isn't closed")
  })
}

test "a scene may be dated tomorrow, but no later" with scenarios {
  with_order(() => {
    today = time.date(Clock.now())
    tomorrow = today.plus_days(1) else panic("it's a date")
    later = today.plus_days(each(2, 20_000)) else panic("it's a date")
    message = "scene f is dated {later}, which is in the future"
    expect_failure("add o - west", 1, message, "scene f {later} 0 0\no")
    expect output("add o -", "scene f {tomorrow} 0 0\no").contains("{tomorrow}: 1 of 5")
  })
}

test "an order may be moved on to tomorrow, but no later" with scenarios {
  with_order(() => {
    today = time.date(Clock.now())
    tomorrow = today.plus_days(1) else panic("it's a date")
    later = today.plus_days(2) else panic("it's a date")
    expect_failure("advance o {later}", 1, "{later} is in the future")
    expect output("advance o {tomorrow}").contains("{tomorrow}: 0 of 5")
  })
}

test "an order is never overwritten, or made up" with scenarios {
  with_order(() => {
    _ = output("add o west")
    expect_failure("new o wood", 2, `"o": it already exists`)
    expect_failure("add gone west", 2, `"gone": no such file or folder`)
    expect_failure("new gone -", 1, "-:1: the region has no ordered cell (#)", "..")
    expect read_file("gone") is none

    write_file("o", "[]")
    expect_failure("add o west", 1, "o isn't a readable order: must be an object")

    write_file("o", `{"span":30,"today":null,"region":{"rows":[".."]},"scenes":[]}`)
    expect_failure("status o", 1, "o isn't a readable order: its region has no ordered cell")
  })
}

table Concurrent | arguments: Str {
  create         | "new p wood"
  create_other   | "new p wood --days 7"
  add_west       | "add o west"
  add_rest       | "add o east south"
  advance        | "advance o 2020-07-02"
  rewind         | "rewind o 2020-06-01"
  withdraw       | "withdraw o w"
  withdraw_kept  | "withdraw o c"
  read           | "status o"
}

test "two commands at once act as if one ran after the other" with scenarios {
  set_time_limit(120s)
  first = each(Concurrent.all)
  second = each(Concurrent.all)
  with_order(() => {
    _ = output("add o cloud")
    check_concurrent(first.arguments, second.arguments)
  })
}

test "closing and resuming take their turn with other commands" with scenarios {
  set_time_limit(120s)
  starts_closed = each(false, true)
  first = each("close o", "resume o")
  second = each("close o", "resume o", "add o east", "add o east south", "withdraw o w", "best o")
  with_order(() => {
    _ = output("add o west")
    if starts_closed { _ = output("close o") }
    check_concurrent(first, second)
  })
}

test "whatever fails, an order is closed or open" with scenarios {
  command = each("close o", "resume o")
  with_order(() => {
    write_file("o", wet_season)
    if command == "resume o" { _ = output("close o") }
    check_all_or_nothing(command)
  })
}

test "whatever fails, the order is the old one or the new one" with scenarios {
  command = each("new p wood", "add o west", "add o west east south", "advance o 2020-07-02")
  with_order(() => check_all_or_nothing(command))
}

test "whatever fails, a scene is withdrawn or still kept" with scenarios {
  with_order(() => {
    _ = output("add o west east")
    check_all_or_nothing("withdraw o w")
  })
}

test "whatever fails, an order is rewound or still on its day" with scenarios {
  with_order(() => {
    _ = output("add o west")
    _ = output("advance o 2020-09-01")
    check_all_or_nothing("rewind o 2020-06-02")
  })
}
