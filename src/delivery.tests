import random
import ./grid { Region, Scene }
import ./samples { Picture, Shape, gaps, marked, names, region, scene, scenes_of }

fn narrowed(drawing: Str, scenes: [Scene]) -> List<Scene> {
  var coverage = Coverage.new(region(drawing))
  for shot in scenes { coverage.add(shot) }
  narrow(edit coverage)
  coverage.scenes
}

test "one wide scene is preferred to several narrow ones" {
  var scenes: List<Scene> = [scene("a", 2, "oxx"), scene("b", 2, "xox"), scene("c", 2, "xxo")]
  scenes.insert(each(0..=3), scene("wide", 1, "ooo"))
  expect names(narrowed("###", scenes)) == "wide"
}

test "the first pick goes if the later ones make it redundant" {
  scenes = [scene("middle", 1, "xoooox"), scene("west", 1, "oooxxx"), scene("east", 1, "xxxooo")]
  expect names(narrowed("######", scenes)) == "east west"
}

test "a scene is judged by what it adds to the earlier picks" {
  scenes = [
    scene("big", 1, "oooooxx"),
    scene("overlap1", 1, "xxoooox"),
    scene("overlap2", 1, "xxoooxo"),
    scene("rest", 1, "xxxxxoo"),
  ]
  expect names(narrowed("#######", scenes)) == "big rest"
}

test "of two equal scenes the newer is delivered, and unordered cells don't count" {
  expect names(narrowed("#.", [scene("a", 1, "oo"), scene("b", 3, "ox"), scene("c", 2, "oo")]))
    == "b"
}

test "no cell is lost, and no scene could be left out" (shape: Shape, pictures: List<Picture>) {
  area = region(shape.drawing)
  chosen = narrowed(shape.drawing, scenes_of(pictures))
  missing = gaps(area, chosen)
  expect missing == gaps(area, scenes_of(pictures))
  for shot in chosen {
    expect gaps(area, chosen.filter(other => other != shot)) != missing
  }
}

// Weighs every scene afresh for each pick. A tie goes to the newer scene, and then to the first.
fn plain_picks(area: Region, scenes: [Scene]) -> List<Scene> {
  clear = scenes.map(shot => marked(shot.mask, 'o', shot.left, shot.top))
  var missing = marked(area.rows, '#'), picks = List<Scene>()
  loop {
    merits = List.filled_by(scenes.size, at => {
      (clear[at].intersection(missing).size, scenes[at].taken.day_number(), -at)
    })

    (gain, _, earliness) = merits.max() else break
    if gain == 0 { break }
    picks.push(scenes[-earliness])
    missing = missing.difference(clear[-earliness])
  }

  picks
}

// Drops the picks that aren't needed, last pick first.
fn plain_delivery(area: Region, picks: [Scene]) -> List<Scene> {
  missing = gaps(area, picks)
  var chosen = copy picks
  for at in reverse 0..chosen.size {
    if gaps(area, chosen[..at] + chosen[at + 1..]) == missing { _ = chosen.remove(at) }
  }

  chosen
}

// One cell in `rarity` has the first of the two marks.
fn speckled(edit rng: random.Rng, width: Int, height: Int, rarity: Int, marks: [Str; 2]) -> Text {
  var drawing = ""
  for _ in 0..height {
    for _ in 0..width { drawing.add(marks[Int(rng.below(rarity) != 0)]) }
    drawing.add(" ")
  }

  drawing
}

// The regions run from one cell to a few hundred, and the scenes reach past all their sides.
test "the delivery is the one that's found by weighing every scene for each pick" (seed: u32) {
  var rng = random.new(seed), scenes = List<Scene>()
  width = rng.choice([1, 5, 63, 64, 65, 128, 150]) else panic("there are widths")
  drawing = speckled(edit rng, width, 1 + rng.below(3), 8, [".", "#"])
  for number in 0..rng.below(30) {
    rarity = 1 + rng.below(4)
    mask = speckled(edit rng, 1 + rng.below(2 * width), 1 + rng.below(4), rarity, ["o", "x"])
    (left, top) = (rng.below(2 * width) - width, rng.below(4) - 2)
    scenes.push(scene("s{number}", 1 + rng.below(2), mask, i32(left), i32(top)))
  }

  var coverage = Coverage.new(region(drawing))
  for shot in scenes { coverage.add(shot) }
  picks = plain_picks(coverage.region, scenes)
  var ranks = Map<Text, Int>()
  for rank, pick in picks { ranks[pick.name] = rank }
  expect greedy_ranks(coverage) == ranks
  narrow(edit coverage)
  expect names(coverage.scenes) == names(plain_delivery(coverage.region, picks))
}
