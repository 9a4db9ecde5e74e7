import server/scenarios { read_file, write_file }
import ./helpers { expect_failure, output, wet_season, with_order }

test "best gives the day that covered the most, and saves nothing" with scenarios {
  with_order(() => {
    write_file("o", wet_season)
    expect output("best o")
      == "2026-07-01: best, 4 of 6 cells covered (66.66%) by 2 scenes, 2 outstanding\n"
    expect read_file("o") == wet_season
  })
}

test "best needs a covered cell, and gives a completed order's status" with scenarios {
  with_order(() => {
    expect_failure("best o", 1, "no day has a covered cell")
    _ = output("add o cloud")
    expect_failure("best o", 1, "no day has a covered cell")
    _ = output("add o west")
    expect output("best o")
      == "2020-06-01: best, 3 of 5 cells covered (60.00%) by 1 scene, 2 outstanding\n"
    _ = output("add o east south")
    expect output("best o") == "2020-07-01: complete, 5 cells covered by 3 scenes\n"
  })
}
