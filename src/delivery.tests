import ./grid { Scene }
import ./samples { Picture, Shape, gaps, region, scene, scenes_of }

fn narrowed(drawing: Str, scenes: [Scene]) -> List<Scene> {
  var held = Coverage.new(region(drawing))
  for shot in scenes { held.add(shot) }
  narrow(edit held)
  held.scenes
}

fn names(scenes: [Scene]) -> Text { scenes.map(shot => shot.name).sorted().join(" ") }

test "one wide scene is preferred to several narrow ones" {
  var scenes: List<Scene> = [scene("a", 2, "oxx"), scene("b", 2, "xox"), scene("c", 2, "xxo")]
  scenes.insert(each(0..=3), scene("wide", 1, "ooo"))
  expect names(narrowed("###", scenes)) == "wide"
}

test "the first pick goes if the later ones make it redundant" {
  scenes = [scene("middle", 1, "xoooox"), scene("west", 1, "oooxxx"), scene("east", 1, "xxxooo")]
  expect names(narrowed("######", scenes)) == "east west"
}

test "a scene is judged by what it adds to the earlier picks" {
  scenes = [
    scene("big", 1, "oooooxx"),
    scene("overlap1", 1, "xxoooox"),
    scene("overlap2", 1, "xxoooxo"),
    scene("rest", 1, "xxxxxoo"),
  ]
  expect names(narrowed("#######", scenes)) == "big rest"
}

test "of two equal scenes the newer is delivered, and unordered cells don't count" {
  expect names(narrowed("#.", [scene("a", 1, "oo"), scene("b", 3, "ox"), scene("c", 2, "oo")]))
    == "b"
}

test "no cell is lost, and no scene could be left out" (shape: Shape, pictures: List<Picture>) {
  area = region(shape.drawing)
  chosen = narrowed(shape.drawing, scenes_of(pictures))
  missing = gaps(area, chosen)
  expect missing == gaps(area, scenes_of(pictures))
  for shot in chosen {
    expect gaps(area, chosen.filter(other => other != shot)) != missing
  }
}
