// What happens to an order's file if it's missing or damaged, if two commands run at once, or if
// the machine fails.
import server/scenarios { check_all_or_nothing, check_concurrent, read_file, write_file }
import ./helpers { expect_failure, output, wet_season, with_order }

table Concurrent | arguments: Str {
  create         | "new p wood"
  create_other   | "new p wood --days 7"
  add_west       | "add o west"
  add_rest       | "add o east south"
  advance        | "advance o 2020-07-02"
  rewind         | "rewind o 2020-06-01"
  withdraw       | "withdraw o w"
  withdraw_kept  | "withdraw o c"
  read           | "status o"
}

// A command that saves, and those that come before it, between semicolons.
table Change | earlier: Str                       | arguments: Str {
  create     | ""                                 | "new p wood"
  add        | ""                                 | "add o west"
  complete   | ""                                 | "add o west east south"
  advance    | ""                                 | "advance o 2020-07-02"
  rewind     | "add o west; advance o 2020-09-01" | "rewind o 2020-06-02"
  withdraw   | "add o west east"                  | "withdraw o w"
  close      | ""                                 | "close wet"
  resume     | "close wet"                        | "resume wet"
}

test "an order is never overwritten, or made up" with scenarios {
  with_order(() => {
    _ = output("add o west")
    expect_failure("new o wood", 2, `"o": it already exists`)
    expect_failure("add gone west", 2, `"gone": no such file or folder`)
    expect_failure("new gone -", 1, "-:1: the region has no ordered cell (#)", "..")
    expect read_file("gone") is none

    write_file("o", "[]")
    expect_failure("add o west", 1, "o isn't a readable order: must be an object")

    write_file("o", `{"span":30,"today":null,"region":{"rows":[".."]},"scenes":[]}`)
    expect_failure("status o", 1, "o isn't a readable order: its region has no ordered cell")
  })
}

test "two commands at once act as if one ran after the other" with scenarios {
  set_time_limit(120s)
  first = each(Concurrent.all)
  second = each(Concurrent.all)
  with_order(() => {
    _ = output("add o cloud")
    check_concurrent(first.arguments, second.arguments)
  })
}

test "closing and resuming take their turn with other commands" with scenarios {
  set_time_limit(120s)
  starts_closed = each(false, true)
  first = each("close o", "resume o")
  second = each("close o", "resume o", "add o east", "add o east south", "withdraw o w", "best o")
  with_order(() => {
    _ = output("add o west")
    if starts_closed { _ = output("close o") }
    check_concurrent(first, second)
  })
}

test "whatever fails, the order is the old one or the new one" with scenarios {
  change = each(Change.all)
  with_order(() => {
    write_file("wet", wet_season)
    for command in change.earlier.split(';') {
      if not command.is_empty() { _ = output(command.trim()) }
    }

    check_all_or_nothing(change.arguments)
  })
}
