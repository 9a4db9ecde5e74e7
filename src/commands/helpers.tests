// What the tests in this folder share. They run the real main on a simulated machine.
import server/scenarios { CommandResult, read_file, run_command }
import ../main

// A region, and scenes for it. `west`, `east` and `south` together complete it.
const files: List<(Str, [u8])> = [
  ("wood", "###\n##.\n"),
  ("west", "scene w 2020-06-01 0 0\noo\nox\n"),
  ("east", "scene e 2020-06-20 1 0\nxo\nxo\n"),
  ("cloud", "scene c 2020-06-01 0 0\nxx\n"),
  ("south", "scene s 2020-07-01 -1 1\nxxo\n"),
]

// An order for the region `####` that holds the scene `west`, in a file from the first release.
pub const forest = `{"span":30,"today":"2026-06-01","region":{"rows":["####"]},"scenes":[`
  + `{"name":"west","taken":"2026-06-01","left":0,"top":0,"mask":["oo"]}]}`

// An order for the region `######`, which was covered best on July 1.
pub const wet_season = `{"span":30,"today":"2026-08-05","region":{"rows":["######"]},"scenes":[`
  + `{"name":"west","taken":"2026-06-01","left":0,"top":0,"mask":["oox"]},`
  + `{"name":"mid","taken":"2026-06-10","left":1,"top":0,"mask":["o"]},`
  + `{"name":"east","taken":"2026-07-01","left":2,"top":0,"mask":["ooxx"]},`
  + `{"name":"august","taken":"2026-08-05","left":4,"top":0,"mask":["ox"]}]}`

pub const strips_heading = "column,row,width,height,outstanding\n"
pub const closed_message = "the order is closed (resume opens it again)"
pub const no_scene_message = "this file has no scene (use advance for a day with no pass)"

// Runs a test's commands on a machine that has `files`, and a new order named o.
pub fn with_order(commands: fn()) {
  scenarios.run(main.main, autostart: false, files: files, () => {
    expect output("new o wood") == "No scenes yet: 0 of 5 cells covered, 5 outstanding\n"
    commands()
  })
}

// Expects the command to succeed, and returns what it printed.
pub fn output(command: Str, input: Str = "") -> Text {
  outcome = run_command(command, input: input)
  expect outcome.stderr == "" and outcome.exit_code == 0
  outcome.stdout
}

// Expects the command to fail in this way, and to leave the order as it was.
pub fn expect_failure(command: Str, exit_code: u8, message: Str, input: Str = "") {
  before = read_file("o")
  expect run_command(command, input: input)
    == CommandResult { exit_code, stderr: "clearsky: {message}\n" }
  expect read_file("o") == before
}
