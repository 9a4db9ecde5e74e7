import ./samples { region, scene }

test "the delivery is listed oldest first, and by name within a day" {
  var finished = Order.new(region("####"), 30)
  _ = finished.feed([
    scene("b-1", 9, "oxxx"),
    scene("a", 10, "xoxx"),
    scene("spare", 1, "oxxx"),
    scene("b", 9, "xxox"),
    scene("z", 2, "xxxo"),
  ])
  expect delivery(finished)
    == "taken,scene\n2026-06-02,z\n2026-06-09,b\n2026-06-09,b-1\n2026-06-10,a\n"
}
