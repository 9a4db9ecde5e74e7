// Tests that span the commands. The others that run the real main are in commands/, in files that
// are named for their command. There, helpers.tests has what they share, model.tests has the model,
// and saving.tests has the tests of `new` and of the order's file.
import time
import server/scenarios
import ./commands/helpers { expect_failure, output, with_order }

test "an order is covered pass by pass, and then delivered" with scenarios {
  with_order(() => {
    expect output("add o west")
      == "3 cells newly covered, 0 reopened\n2020-06-01: 3 of 5 cells covered, 2 outstanding\n"
    expect output("add o east west").starts_with("Skipped w: it was added before\n1 cell newly")
    expect output("map o") == "ooo\no#.\n"
    expect_failure("deliver o", 1, "o isn't complete yet")

    complete = "2020-07-01: complete, 5 cells covered by 3 scenes\n"
    scenes = "taken,scene\n2020-06-01,w\n2020-06-20,e\n2020-07-01,s\n"
    expect output("add o south") == "1 cell newly covered, 0 reopened\n{complete}{scenes}"
    expect output("add o -", "scene z 2021-01-01 0 0\nx")
      == "Skipped z: the order is complete\n0 cells newly covered, 0 reopened\n{complete}{scenes}"
    expect output("status o") == complete
    expect output("deliver o") == scenes
  })
}

test "a scene or an advance may be dated tomorrow, but no later" with scenarios {
  with_order(() => {
    today = time.date(Clock.now())
    tomorrow = today.plus_days(1) else panic("it's a date")
    later = today.plus_days(each(2, 20_000)) else panic("it's a date")
    message = "scene f is dated {later}, which is in the future"
    expect_failure("add o - west", 1, message, "scene f {later} 0 0\no")
    expect_failure("advance o {later}", 1, "{later} is in the future")

    (command, covered) = each(("add o -", 1), ("advance o {tomorrow}", 0))
    expect output(command, "scene f {tomorrow} 0 0\no").contains("{tomorrow}: {covered} of 5")
  })
}
