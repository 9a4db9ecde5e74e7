import server/scenarios { read_file, write_file }
import ../samples { Picture, Shape, june }
import ./helpers { expect_failure, forest, output, with_order }
import ./model { Day, Name, Pass, Passes }

test "a mistyped date is undone by withdrawing its scene and rewinding" with scenarios {
  with_order(() => {
    write_file("o", forest)
    expect output("add o -", "scene typo 2026-09-02 2 0\nox\n")
      == "1 cell newly covered, 2 reopened\n2026-09-02: 1 of 4 cells covered, 3 outstanding\n"
    message = "can't rewind to 2026-06-02: scene typo is dated 2026-09-02"
    expect_failure("rewind o 2026-06-02", 1, message)
    expect output("withdraw o typo")
      == "0 cells newly covered, 1 reopened\n2026-09-02: 0 of 4 cells covered, 4 outstanding\n"
    expect output("rewind o 2026-06-02")
      == "2 cells newly covered, 0 reopened\n2026-06-02: 2 of 4 cells covered, 2 outstanding\n"
    expect output("add o -", "scene typo 2026-06-02 2 0\nox\n")
      == "1 cell newly covered, 0 reopened\n2026-06-02: 3 of 4 cells covered, 1 outstanding\n"
  })
}

test "rewinding undoes a wrong advance, and never moves an order on" with scenarios {
  with_order(() => {
    unchanged = "0 cells newly covered, 0 reopened\n"
    expect output("rewind o 2020-06-01")
      == "{unchanged}No scenes yet: 0 of 5 cells covered, 5 outstanding\n"

    _ = output("add o west east")
    _ = output("advance o 2020-09-01")
    july = "2020-07-02: 1 of 5 cells covered, 4 outstanding\n"
    expect output("rewind o 2020-07-02") == "1 cell newly covered, 0 reopened\n{july}"
    for day in ["2020-07-02", "2020-07-03", "2999-01-01"] {
      expect output("rewind o {day}") == "{unchanged}{july}"
    }

    expect output("rewind o 2020-06-20")
      == "3 cells newly covered, 0 reopened\n2020-06-20: 4 of 5 cells covered, 1 outstanding\n"
  })
}

test "an order isn't rewound past its newest scene, or once it's complete" with scenarios {
  with_order(() => {
    _ = output("add o east")
    _ = output("add o west")
    _ = output("advance o 2020-09-01")
    for day in ["2020-05-01", "2020-06-19"] {
      expect_failure("rewind o {day}", 1, "can't rewind to {day}: scene e is dated 2020-06-20")
    }

    expect output("add o south").contains("2020-07-01: complete")
    for day in ["2020-06-30", "2020-07-01", "2020-07-02"] {
      expect_failure("rewind o {day}", 1, "can't rewind to {day}: the order is complete")
    }
  })
}

test "a date that's too late is undone without a trace" (
  shape: Shape,
  passes: Passes,
  today: Day,
  days_late: Day,
  picture: Picture,
) with scenarios {
  is_scene = each(false, true)
  with_order(() => {
    _ = output("new p - --days 2", shape.drawing.replace(" ", "\n"))
    for at, pass in passes {
      _ = output("add p -", Pass { ..pass, name: Name.all[at], day: min(pass.day, today) }.text())
    }

    if output("advance p {june(today)}").contains("complete") { return }
    (file, status) = (read_file("p"), output("status p"))
    wrong = june(today + days_late)
    if is_scene {
      mask = picture.scene("typo", 1).mask.join("\n")
      if output("add p -", "scene typo {wrong} 0 0\n{mask}").contains("complete") { return }
      _ = output("withdraw p typo")
    } else {
      _ = output("advance p {wrong}")
    }

    expect output("rewind p {june(today)}").ends_with(status)
    expect read_file("p") == file
  })
}
