// These tests run the real main on a simulated machine.
import time
import server/scenarios { check_all_or_nothing, check_concurrent, read_file, write_file }
import ./commands/helpers { expect_failure, output, wet_season, with_order }

test "an order is covered pass by pass, and then delivered" with scenarios {
  with_order(() => {
    expect output("add o west")
      == "3 cells newly covered, 0 reopened\n2020-06-01: 3 of 5 cells covered, 2 outstanding\n"
    expect output("add o east west").starts_with("Skipped w: it was added before\n1 cell newly")
    expect output("map o") == "ooo\no#.\n"
    expect_failure("deliver o", 1, "o isn't complete yet")

    complete = "2020-07-01: complete, 5 cells covered by 3 scenes\n"
    scenes = "taken,scene\n2020-06-01,w\n2020-06-20,e\n2020-07-01,s\n"
    expect output("add o south") == "1 cell newly covered, 0 reopened\n{complete}{scenes}"
    expect output("add o -", "scene z 2021-01-01 0 0\nx")
      == "Skipped z: the order is complete\n0 cells newly covered, 0 reopened\n{complete}{scenes}"
    expect output("status o") == complete
    expect output("deliver o") == scenes
  })
}

test "a scene may be dated tomorrow, but no later" with scenarios {
  with_order(() => {
    today = time.date(Clock.now())
    tomorrow = today.plus_days(1) else panic("it's a date")
    later = today.plus_days(each(2, 20_000)) else panic("it's a date")
    message = "scene f is dated {later}, which is in the future"
    expect_failure("add o - west", 1, message, "scene f {later} 0 0\no")
    expect output("add o -", "scene f {tomorrow} 0 0\no").contains("{tomorrow}: 1 of 5")
  })
}

test "an order may be moved on to tomorrow, but no later" with scenarios {
  with_order(() => {
    today = time.date(Clock.now())
    tomorrow = today.plus_days(1) else panic("it's a date")
    later = today.plus_days(2) else panic("it's a date")
    expect_failure("advance o {later}", 1, "{later} is in the future")
    expect output("advance o {tomorrow}").contains("{tomorrow}: 0 of 5")
  })
}

test "an order is never overwritten, or made up" with scenarios {
  with_order(() => {
    _ = output("add o west")
    expect_failure("new o wood", 2, `"o": it already exists`)
    expect_failure("add gone west", 2, `"gone": no such file or folder`)
    expect_failure("new gone -", 1, "-:1: the region has no ordered cell (#)", "..")
    expect read_file("gone") is none

    write_file("o", "[]")
    expect_failure("add o west", 1, "o isn't a readable order: must be an object")

    write_file("o", `{"span":30,"today":null,"region":{"rows":[".."]},"scenes":[]}`)
    expect_failure("status o", 1, "o isn't a readable order: its region has no ordered cell")
  })
}

table Concurrent | arguments: Str {
  create         | "new p wood"
  create_other   | "new p wood --days 7"
  add_west       | "add o west"
  add_rest       | "add o east south"
  advance        | "advance o 2020-07-02"
  rewind         | "rewind o 2020-06-01"
  withdraw       | "withdraw o w"
  withdraw_kept  | "withdraw o c"
  read           | "status o"
}

test "two commands at once act as if one ran after the other" with scenarios {
  set_time_limit(120s)
  first = each(Concurrent.all)
  second = each(Concurrent.all)
  with_order(() => {
    _ = output("add o cloud")
    check_concurrent(first.arguments, second.arguments)
  })
}

test "closing and resuming take their turn with other commands" with scenarios {
  set_time_limit(120s)
  starts_closed = each(false, true)
  first = each("close o", "resume o")
  second = each("close o", "resume o", "add o east", "add o east south", "withdraw o w", "best o")
  with_order(() => {
    _ = output("add o west")
    if starts_closed { _ = output("close o") }
    check_concurrent(first, second)
  })
}

test "whatever fails, an order is closed or open" with scenarios {
  command = each("close o", "resume o")
  with_order(() => {
    write_file("o", wet_season)
    if command == "resume o" { _ = output("close o") }
    check_all_or_nothing(command)
  })
}

test "whatever fails, the order is the old one or the new one" with scenarios {
  command = each("new p wood", "add o west", "add o west east south", "advance o 2020-07-02")
  with_order(() => check_all_or_nothing(command))
}

test "whatever fails, a scene is withdrawn or still kept" with scenarios {
  with_order(() => {
    _ = output("add o west east")
    check_all_or_nothing("withdraw o w")
  })
}

test "whatever fails, an order is rewound or still on its day" with scenarios {
  with_order(() => {
    _ = output("add o west")
    _ = output("advance o 2020-09-01")
    check_all_or_nothing("rewind o 2020-06-02")
  })
}
