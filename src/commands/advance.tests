import server/scenarios
import ./helpers { expect_failure, output, with_order }

test "cells reopen on a day with no pass" with scenarios {
  with_order(() => {
    _ = output("add o west east")
    reopened = "2020-07-02: 1 of 5 cells covered, 4 outstanding\n"
    expect output("advance o 2020-07-01").starts_with("0 cells newly covered, 0 reopened\n")
    expect output("advance o 2020-07-02") == "0 cells newly covered, 3 reopened\n{reopened}"
    expect output("advance o 2020-06-01") == "0 cells newly covered, 0 reopened\n{reopened}"
    expect_failure("advance o 2202-07-03", 1, "2202-07-03 is in the future")
  })
}
