// The tests of `close` and `resume`, and of what a closed order refuses.
import server/scenarios { read_file, run_command, write_file }
import ./helpers {
  closed_message, expect_failure, no_scene_message, output, wet_season, with_order,
}

test "an order is closed on its best day, and resumed for a late mask" with scenarios {
  with_order(() => {
    write_file("o", wet_season)
    closed = "2026-07-01: closed, 4 of 6 cells covered (66.66%) by 2 scenes, 2 outstanding\n"
    scenes = "taken,scene\n2026-06-01,west\n2026-07-01,east\n"
    expect output("close o") == "4 cells newly covered, 1 reopened\n{closed}{scenes}"
    expect output("status o") == closed and output("best o") == closed
    expect output("map o") == "oooo##\n"
    expect output("deliver o") == scenes

    late = "scene late 2026-06-15 4 0\noo\n"
    expect_failure("add o -", 1, closed_message, late)
    expect output("resume o")
      == "1 cell newly covered, 4 reopened\n2026-08-05: 1 of 6 cells covered, 5 outstanding\n"
    expect read_file("o") == wet_season
    expect output("add o -", late)
      == "5 cells newly covered, 0 reopened\n2026-07-01: complete, 6 cells covered by 3 scenes\n"
        + "taken,scene\n2026-06-01,west\n2026-06-15,late\n2026-07-01,east\n"
  })
}

test "an order isn't closed on less than the share that was asked for" with scenarios {
  with_order(() => {
    write_file("o", wet_season)
    for (asked, shown) in [("66.67", "66.67"), ("66.7", "66.70"), ("100", "100.00")] {
      message = "can't close: the best day covers 66.66%, which is less than {shown}%"
      expect_failure("close o --at-least {asked}", 1, message)
    }

    for wrong in ["66.660", "100.01", "-1", "66%", "most", ""] {
      expect run_command("close o --at-least {wrong}").exit_code == 2
      expect read_file("o") == wet_season
    }

    expect output("close o --at-least {each("66.66", "66.6", "0")}")
      == "4 cells newly covered, 1 reopened\n"
        + "2026-07-01: closed, 4 of 6 cells covered (66.66%) by 2 scenes, 2 outstanding\n"
        + "taken,scene\n2026-06-01,west\n2026-07-01,east\n"
  })
}

test "of two days that cover as much, an order is closed on the earlier" with scenarios {
  with_order(() => {
    _ = output("new p -", "####")
    _ = output("add p -", "scene june 2026-06-01 0 0\nox\nscene august 2026-08-01 2 0\no\n")
    expect output("close p")
      == "1 cell newly covered, 1 reopened\n"
        + "2026-06-01: closed, 1 of 4 cells covered (25.00%) by 1 scene, 3 outstanding\n"
        + "taken,scene\n2026-06-01,june\n"
  })
}

test "only an open order with a covered cell is closed, and only a closed one is resumed"
    with scenarios {
  with_order(() => {
    expect_failure("close o", 1, "can't close: no day has a covered cell (0.00%)")
    _ = output("add o cloud")
    expect_failure("close o", 1, "can't close: no day has a covered cell (0.00%)")
    expect_failure("resume o", 1, "can't resume: the order isn't closed")
    _ = output("add o west east south")
    expect_failure("close o", 1, "can't close: the order is complete")
    expect_failure("resume o", 1, "can't resume: the order isn't closed")
  })
}

test "a closed order refuses strips and every change, even one that would do nothing"
    with scenarios {
  with_order(() => {
    _ = output("add o west")
    _ = output("close o")
    for command in [
      "add o east",
      "add o west",
      "advance o 2020-07-02",
      "advance o 2020-06-01",
      "rewind o 2020-05-01",
      "rewind o 2020-06-01",
      "withdraw o w",
      "withdraw o gone",
      "strips o",
      "strips o --on 2020-07-02",
      "strips o --min-height 3",
    ] {
      expect_failure(command, 1, closed_message)
    }

    expect_failure("add o -", 1, closed_message, "scene w 2020-06-02 0 0\no")
    expect_failure("close o", 1, "can't close: the order is already closed")
  })
}

test "a closed order says so even if the command has a mistake too" with scenarios {
  with_order(() => {
    _ = output("add o west")
    _ = output("close o")
    expect_failure("advance o 2202-07-03", 1, "2202-07-03 is in the future, and {closed_message}")
    future = "scene f is dated 2202-07-03, which is in the future"
    expect_failure("add o -", 1, "{future}, and {closed_message}", "scene f 2202-07-03 0 0\no")
    expect_failure(
      "add o -",
      1,
      "-:1: expected: scene NAME DATE COLUMN ROW, and {closed_message}",
      "oo",
    )
    expect_failure("add o -", 1, "-:1: {no_scene_message}, and {closed_message}")
    expect_failure("add o gone", 2, `"gone": no such file or folder`)
    expect_failure("advance gone 2202-07-03", 1, "2202-07-03 is in the future")
  })
}
