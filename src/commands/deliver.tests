import server/scenarios { write_file }
import ./helpers { output, with_order }

test "of two equal scenes the first is delivered, and stays so as the days pass" with scenarios {
  with_order(() => {
    write_file("o", `{"span":30,"region":{"rows":["######"]},"scenes":[]}`)
    feed = "scene west-b 2026-06-01 0 0\noooxxx\nscene west-a 2026-06-01 0 0\noooxxx\n"
      + "scene middle 2026-06-01 0 0\nxoooox\nscene east 2026-06-02 0 0\nxxxooo\n"
    complete = "2026-06-02: complete, 6 cells covered by 2 scenes\n"
      + "taken,scene\n2026-06-01,west-b\n2026-06-02,east\n"
    expect output("add o -", feed) == "6 cells newly covered, 0 reopened\n{complete}"
    expect output("advance o 2026-12-01") == "0 cells newly covered, 0 reopened\n{complete}"
  })
}

test "a closed order delivers the scenes in its file, even if others would do" with scenarios {
  with_order(() => {
    write_file(
      "o",
      `{"span":30,"today":"2026-08-01","region":{"rows":["##"]},"scenes":[`
        + `{"name":"a","taken":"2026-06-01","left":0,"top":0,"mask":["ox"]},`
        + `{"name":"b","taken":"2026-06-01","left":0,"top":0,"mask":["ox"]}],"offered":["b"]}`,
    )
    expect output("deliver o") == "taken,scene\n2026-06-01,b\n"
  })
}
