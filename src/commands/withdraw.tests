import server/scenarios
import ./helpers { expect_failure, output, with_order }

test "a wrong mask is withdrawn and corrected, but only while the order is open" with scenarios {
  with_order(() => {
    _ = output("add o west east")
    expect_failure("withdraw o s", 1, "can't withdraw s: the order holds no such scene")
    expect output("withdraw o w").starts_with("0 cells newly covered, 3 reopened\n")
    expect output("add o -", "scene w 2020-06-01 0 0\noo\noo").contains("2020-06-20: complete")
    expect_failure("withdraw o w", 1, "can't withdraw w: the order is complete")
  })
}
