import ./samples { Picture, Shape, gaps, june, names, region, scene }

fn fed(drawing: Str, scenes: [Scene], span: u32 = 30) -> Order {
  var order = Order.new(region(drawing), span)
  _ = order.feed(scenes)
  order
}

test "pictures thirty days apart fit together, and thirty-one don't" {
  expect fed("##", [scene("a", 1, "ox"), scene("b", 31, "xo")]).is_complete()

  late = fed("##", [scene("a", 1, "ox"), scene("b", 32, "xo")])
  expect not late.is_complete() and names(late.coverage.scenes) == "b"
}

test "with a span of 0, all the pictures are from one day" {
  expect fed("##", [scene("a", 1, "ox"), scene("b", 1, "xo")], span: 0).is_complete()
  expect not fed("##", [scene("a", 1, "ox"), scene("b", 2, "xo")], span: 0).is_complete()
}

test "a cell reopens when its newest clear picture is too old" {
  var order = fed("###", [scene("a", 1, "oox"), scene("b", 10, "xox")])
  order.advance(june(31))
  expect order.coverage.states()[0] == [:covered, :covered, :outstanding]
  order.advance(june(32))
  expect order.coverage.states()[0] == [:outstanding, :covered, :outstanding]
  order.advance(june(2))
  expect order.today == june(32)
}

test "an unsorted backlog completes on the first day that it can" {
  var order = fed("##", [])
  skipped = order.feed([scene("c", 90, "xx"), scene("b", 5, "xo"), scene("a", 1, "ox")])
  expect order.is_complete() and order.today == june(5) and names(order.coverage.scenes) == "a b"
  expect skipped == [Notice { name: "c", kind: :skipped_after_completion }]
}

test "every scene from after the day of completion is reported as skipped" {
  var order = fed("#", [])
  skipped =
    order.feed([scene("d", 3, "o"), scene("a", 1, "o"), scene("b", 2, "x"), scene("c", 2, "o")])
  expect skipped.map(later => later.name).join(" ") == "b c d"
  expect skipped.all(later => later.kind == :skipped_after_completion)
}

test "the delivery is chosen from all of the last day's scenes" {
  scenes = [scene("a", 1, "ox"), scene("b", 2, "xo"), scene("c", 2, "oo"), scene("d", 3, "oo")]
  expect names(fed("##", scenes).coverage.scenes) == "c"
}

test "a late scene counts while it's fresh" {
  var order = fed("##", [scene("a", 40, "ox")])
  expect order.feed([scene("b", 9, "xo")]) == [Notice { name: "b", kind: :kept_too_old }]
  expect not order.is_complete()
  expect order.feed([scene("c", 10, "xo")]).is_empty()
  expect order.is_complete() and order.today == june(40)
}

test "a late scene completes the order on the earliest day, which may be another scene's" {
  var order = fed("###", [scene("a", 1, "oxx"), scene("c", 5, "xxo"), scene("d", 7, "oxo")])
  order.advance(june(90))
  expect order.feed([scene("b", 3, "xox"), scene("stale", -90, "xxx")]).is_empty()
  expect order.today == june(5) and names(order.coverage.scenes) == "a b c" and order.kept.size == 3
}

test "a late scene that doesn't complete the order leaves its day and its cover alone" {
  var order = fed("###", [scene("a", 1, "oxx"), scene("c", 20, "xxo")])
  order.advance(june(40))
  expect order.feed([scene("b", 2, "oxo")]) == [Notice { name: "b", kind: :kept_too_old }]
  expect order.today == june(40) and names(order.coverage.scenes) == "c" and order.kept.size == 3
}

test "a completed order outlasts its pictures" {
  var order = fed("#", [scene("a", 1, "o")])
  order.advance(june(100_000))
  expect order.feed([scene("a", 100_000, "x")])
    == [Notice { name: "a", kind: :skipped_after_completion }]
  expect order.is_complete() and order.today == june(1) and names(order.coverage.scenes) == "a"
}

test "a scene that's fed twice counts once" {
  var order = fed("##", [scene("a", 1, "ox"), scene("a", 1, "ox")])
  expect order.feed([scene("a", 1, "ox")]) == [Notice { name: "a", kind: :skipped_repeat }]
  expect names(order.coverage.scenes) == "a"
}

test "a different scene with the same name refuses the whole feed" {
  var order = fed("##", [scene("a", 1, "ox")])
  other = each(scene("a", 1, "oo"), scene("a", 2, "ox"), scene("b", 2, "xx"))
  expect order.feed([scene("b", 2, "xo"), other]) fails :conflict(_)
  expect names(order.coverage.scenes) == "a" and order.today == june(1)
}

test "an old scene holds its name until it's withdrawn" {
  var order = fed("##", [scene("a", 1, "ox")])
  if each(true, false) {
    order.advance(june(32))
    expect order.feed([scene("a", 1, "ox")]) == [Notice { name: "a", kind: :skipped_repeat }]
    expect order.feed([scene("a", 32, "xo")]) fails :conflict("a")
  }

  order.withdraw("a")
  expect order.feed([scene("a", 32, "xo")]).is_empty()
  expect order.kept == [scene("a", 32, "xo")] and order.coverage.scenes == order.kept
}

test "a withdrawn scene can't complete the order on a past day" {
  var order = fed("##", [scene("a", 1, "ox"), scene("z", 60, "xx")])
  order.withdraw("a")
  _ = order.feed([scene("b", 2, "xo")])
  expect not order.is_complete()
}

type Day = Int where 1 <= it <= 12
type ShortSpan = u32 where it <= 5
type Event = pass(List<(Day, Picture)>) | wait(Day) | rewind(Day) | withdraw(Day)

// The model forgets nothing. It keeps every scene, and picks out the recent ones when asked.
type Model { area: Region, span: Int, today: Int = 0, history: List<(Int, Scene)> = [] }

fn Model.recent(self) -> List<Scene> {
  @history.filter(((day, _)) => @today - @span <= day <= @today).map(((_, shot)) => shot)
}

fn Model.is_done(self) -> Bool { gaps(@area, @recent()).is_empty() }

// Tries every day from the first, and stops on one that's covered, or else on the last.
fn Model.walk_to(edit self, day: Int) {
  last = max(@today, day)
  @today = 0
  while @today < last and not @is_done() { @today += 1 }
}

test "agrees with a model that keeps all history" (
  shape: Shape,
  span: ShortSpan,
  events: List<Event>,
) {
  var order = fed(shape.drawing, [], span), model = Model { area: region(shape.drawing), span }
  for index, event in events {
    match event {
      :wait(day) => {
        order.advance(june(day))
        model.walk_to(day)
      }
      :rewind(day) => if model.is_done() {
        expect order.rewind(june(day)) fails :complete
      } else if model.history.map(((taken, _)) => taken).max() is some(newest) and newest > day {
        expect order.rewind(june(day)) fails :later_scene(named) and named.taken == june(newest)
      } else {
        order.rewind(june(day))
        model.today = min(model.today, day)
      }
      :withdraw(day) => if model.history.first_where(((taken, _)) => taken == day)
          is some((_, wrong)) {
        if model.is_done() {
          expect order.withdraw(wrong.name) fails :complete
        } else {
          order.withdraw(wrong.name)
          name = copy wrong.name
          model.history.retain(((_, shot)) => shot.name != name)
        }
      }
      :pass(pictures) => {
        dated = List.filled_by(pictures.size, at => {
          (day, picture) = pictures[at]
          (Int(day), picture.scene("s{index}-{at}", day))
        })

        _ = order.feed(dated.map(((_, shot)) => shot))
        if not model.is_done() { model.history.extend(dated) }
        for (day, _) in dated { model.walk_to(day) }
      }
    }

    expect order.is_complete() == model.is_done()
    expect (order.today else june(0)) == june(model.today)
    expect gaps(model.area, order.coverage.scenes) == gaps(model.area, model.recent())
    expect order.coverage.scenes.all(shot => model.recent().has(shot))
    if not model.is_done() {
      expect order.kept.sorted_by(shot => shot.name)
        == model.history.map(((_, shot)) => shot).sorted_by(shot => shot.name)
    }
  }
}

type Dated = List<(Day, Picture)> where it.size <= 8

// This knows nothing of the order's day. It only asks whether some of the pictures would do.
test "however its scenes arrive, an order is open only while none that fit its span cover it" (
  shape: Shape,
  span: ShortSpan,
  pictures: Dated,
  wait: Day,
) {
  area = region(shape.drawing)
  var order = fed(shape.drawing, [], span), so_far = List<Scene>()
  if each(false, true) { order.advance(june(wait)) }
  for index, (day, picture) in pictures {
    so_far.push(picture.scene("s{index}", day))
    _ = order.feed(so_far[index..])
    could_complete = so_far.any(oldest => {
      fitting = so_far.filter(shot => 0 <= days_between(oldest.taken, shot.taken) <= span)
      gaps(area, fitting).is_empty()
    })

    expect order.is_complete() == could_complete
  }
}

test "the best day is the earliest of those that cover the most, and the span's last day counts" {
  scenes = [
    scene("d", 70, "oox"),
    scene("b", 31, "xox"),
    scene("c", 32, "xoo"),
    scene("a", 1, "oxx"),
  ]
  expect best_day(scenes, region("###"), 30) == BestDay { day: june(31), outstanding: 1 }
  expect best_day(scenes, region("###"), 29) == BestDay { day: june(32), outstanding: 1 }
  expect best_day(scenes, region("###"), 31) == BestDay { day: june(32), outstanding: 0 }
}

test "cloud and cells that weren't ordered make no best day" {
  expect best_day([], region("#."), 30) is none
  expect best_day([scene("a", 1, "xo"), scene("b", 1, "o", 5)], region("#."), 30) is none
}

test "the best day is the one that's found by trying them all" (
  shape: Shape,
  span: ShortSpan,
  pictures: Dated,
) {
  var model = Model { area: region(shape.drawing), span }
  for index, (day, picture) in pictures {
    model.history.push((day, picture.scene("s{index}", day)))
  }

  var expected: BestDay? = none, fewest = gaps(model.area, []).size
  for day in 1..=20 {
    model.today = day
    outstanding = gaps(model.area, model.recent()).size
    if outstanding < fewest { expected = BestDay { day: june(day), outstanding } }
    fewest = min(fewest, outstanding)
  }

  expect best_day(model.history.map(((_, shot)) => shot), model.area, span) == expected
}

// This knows nothing of days. It tries every set of the pictures.
test "no set of a closed order's scenes that fits its span covers more than its delivery" (
  shape: Shape,
  span: ShortSpan,
  pictures: Dated,
) {
  area = region(shape.drawing)
  scenes = List.filled_by(pictures.size, at => pictures[at].1.scene("s{at}", pictures[at].0))
  var order = fed(shape.drawing, scenes, span)
  if order.is_complete() { return }
  var fewest = gaps(area, []).size
  for bits in 0..(1 << scenes.size) {
    var chosen = List<Scene>()
    for at, shot in scenes {
      if ((bits >> at) & 1) == 1 { chosen.push(shot) }
    }

    if fit(chosen, span) { fewest = min(fewest, gaps(area, chosen).size) }
  }

  if fewest == gaps(area, []).size {
    expect order.close(Percent { hundredths: 0 }) fails :nothing_covered
    return
  }

  order.close(Percent { hundredths: 0 })
  expect fit(order.shown().scenes, span) and gaps(area, order.shown().scenes).size == fewest
  expect not order.is_complete()
}

fn fit(scenes: [Scene], span: u32) -> Bool {
  scenes.all(a => scenes.all(b => days_between(a.taken, b.taken) <= span))
}

test "the offer prefers wide scenes and then newer ones, of those that are fresh on the best day" {
  order = fed("#####", [
    scene("stale", -40, "oooxx"),
    scene("wide", 1, "oooxx"),
    scene("narrow", 2, "oxxxx"),
    scene("newer", 3, "oooxx"),
    scene("last", 4, "xxxox"),
    scene("after", 5, "oooox"),
  ])
  offer = order.best_offer() else panic("it has covered cells")
  expect offer.day == june(4) and "{offer.share()}" == "80.00"
  expect names(offer.delivery.scenes) == "last newer"
}
