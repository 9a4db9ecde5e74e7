import ./percent { Percent }
import ./samples { Picture, Shape, june, region, scene, scenes_of }

const first_release = `{"span":30,"today":"2026-06-03","region":{"rows":["##"]},"scenes":[`
  + `{"name":"a","taken":"2026-06-01","left":0,"top":0,"mask":["ox"]}]}`

test "a file from the first release is read" {
  loaded = decode(first_release)
  expect loaded.span == 30 and loaded.today == june(3)
  expect loaded.coverage.region == region("##") and loaded.coverage.scenes == [scene("a", 1, "ox")]
}

test "a file that's cut short, or whose scene is too new, is refused" {
  contents =
    each("", first_release.first_bytes(80), first_release.replace("2026-06-01", "2026-06-04"))
  expect decode(contents) fails Unreadable { .. }
}

test "a file whose region has no ordered cell is refused" {
  rows = each(`[]`, `[""]`, `["..",".."]`)
  expect decode(first_release.replace(`["##"]`, rows)) fails Unreadable {
    reason: "its region has no ordered cell",
  }
}

// The file of an order for the region `##` that holds these scenes, on the day June 3.
fn file_with(scenes: [Scene], offered: List<SceneName>? = none) -> Text {
  json.encode(SavedOrder { span: 30, today: june(3), region: region("##"), scenes, offered })
}

test "an old scene is read from an open order's file, but refused in a completed one's" {
  aged = scene("a", -28, "ox")
  loaded = decode(file_with([aged, scene("b", 3, "xo")]))
  expect loaded.kept.has(aged) and loaded.coverage.scenes == [scene("b", 3, "xo")]
  expect decode(file_with([aged, scene("b", 3, "oo")])) fails Unreadable {
    reason: "it holds a scene from outside its time span",
  }
}

test "an open order's file is refused if its scenes cover it on a past day" {
  expect decode(file_with([scene("b", 2, "xo"), scene("a", -28, "ox")])) fails Unreadable {
    reason: "it's open, but holds scenes that would have completed it",
  }
}

test "an order that an earlier release completed after its newest scene stays as it was" {
  contents = file_with([scene("b", 2, "xo"), scene("a", 1, "ox")])
  expect decode(contents).is_complete() and encode(decode(contents)) == contents
}

test "a file that holds two scenes with one name is refused" {
  namesake = each(scene("a", 1, "ox"), scene("a", 2, "xo"))
  expect decode(file_with([scene("a", 1, "ox"), scene("b", 1, "xx"), namesake])) fails Unreadable {
    reason: "it holds two scenes with the same name",
  }
}

test "a file with a damaged region or an uneven mask is refused" {
  expect decode(first_release.replace(`["##"]`, each(`["##","#"]`, `["#X"]`))) fails Unreadable {
    reason: "its region isn't a rectangle of # and .",
  }

  expect decode(file_with([scene("a", 1, "o xo")])) fails Unreadable {
    reason: "it holds a mask that isn't a rectangle of o, x and .",
  }
}

test "a file with a mask that couldn't have been fed is refused" {
  mask = each(`["éo"]`, `["Ox"]`, `["o x"]`, `[""]`, `[]`)
  expect decode(first_release.replace(`["ox"]`, mask)) fails Unreadable {
    reason: "it holds a mask that isn't a rectangle of o, x and .",
  }
}

test "a redundant scene is refused in a completed order's file, but not in an open one's" {
  expect decode(file_with([
    scene("a", 1, "oo"),
    scene("b", 1, each("ox", "xx")),
  ])) fails Unreadable { reason: "it's complete, but holds a scene that it doesn't need" }
  expect decode(file_with([scene("a", 1, "ox"), scene("b", 1, "ox")])).coverage.scenes.size == 2
}

test "a closed order's file keeps the delivery that was offered, even if another would do" {
  name = each("a", "b")
  contents = file_with([scene("a", 1, "ox"), scene("b", 1, "ox")], some([name]))
  expect decode(contents).shown().scenes == [scene(name, 1, "ox")]
  expect decode(contents).is_closed() and encode(decode(contents)) == contents
}

test "a closed order's file is refused if its delivery couldn't have been offered" {
  kept = [
    scene("a", -40, "ox"),
    scene("b", -40, "ox"),
    scene("cloud", -40, "xx"),
    scene("later", 3, "xo"),
  ]
  names = each("", "gone", "cloud", "later", "a a", "a b", "a cloud", "a later")
  reason = "it's closed, but its delivery doesn't match its best day"
  expect decode(file_with(kept, names.words().map(name => copy name))) fails Unreadable(e)
    and e.reason == reason
  expect decode(file_with([scene("a", 1, each("oo", "xx"))], some(["a"]))) fails Unreadable(e)
    and e.reason == reason
}

test "an order reads back as it was saved" (shape: Shape, span: u32, pictures: List<Picture>) {
  var saving = Order.new(region(shape.drawing), span)
  _ = saving.feed(scenes_of(pictures))
  if each(false, true) { saving.advance(june(40)) }
  if each(false, true) {
    saving.close(Percent { hundredths: 0 }) catch _ {}
  }

  expect decode(encode(saving)) == saving
}
