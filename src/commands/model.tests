// A slow and plain model of an order, and the tests that compare the commands with it.
import server/scenarios { read_file, run_command }
import ../grid { Region, Scene }
import ../samples { Picture, Shape, gaps, june, marked, region }
import ./helpers { output, with_order }

// With so few names and days, scenes often clash, repeat and age out.
pub type Name = a | b | c | d | e
pub type Day = Int where 1 <= it <= 6
pub data Pass { name: Name, day: Day, picture: Picture }
pub type Passes = List<Pass> where it.size <= 3
type Step = add(Passes) | add_again | advance(Day) | rewind(Day) | withdraw(Name)
type Steps = List<Step> where it.size <= 8

// An order with a span of two days, as README.md and NOTES.md describe it. Its day starts at 0.
type Model { area: Region, today: Int = 0, kept: List<Pass> = [] }

fn Pass.scene(self) -> Scene { @picture.scene(@name.name, @day) }

pub fn Pass.text(self) -> Text {
  shot = @scene()
  "scene {shot.name} {shot.taken} {shot.left} {shot.top}\n{shot.mask.join("\n")}\n"
}

fn Model.fresh(self) -> List<Pass> { @kept.filter(pass => 0 <= @today - pass.day <= 2) }

fn Model.gaps(self) -> Set<(Int, Int)> { gaps(@area, @fresh().map(pass => pass.scene())) }

// Tries every day from the first, and stops on one that's covered, or else on the last.
fn Model.walk_to(edit self, day: Int) {
  last = max(@today, day)
  @today = 0
  while @today < last and not @gaps().is_empty() { @today += 1 }
}

// Returns the lines about skipped and old scenes, or none if the feed is refused.
fn Model.add(edit self, passes: [Pass]) -> List<Text>? {
  if passes.is_empty() { return none }
  var lines = List<Text>(), arrivals = List<Pass>()
  for pass in passes {
    if (@kept + arrivals).first_where(other => other.name == pass.name) is some(namesake) {
      if namesake.scene() != pass.scene() { return none }
      lines.push("Skipped {pass.name}: it was added before")
    } else {
      arrivals.push(pass)
    }
  }

  start = @today
  @kept.extend(arrivals)
  @walk_to(arrivals.map(pass => Int(pass.day)).max() else 0)
  for pass in arrivals.sorted_by(pass => pass.day) {
    if pass.day > @today {
      lines.push("Skipped {pass.name}: the order is complete")
    } else if start - pass.day > 2 and not @gaps().is_empty() {
      lines.push("Kept {pass.name}: it's too old to count today")
    }
  }

  lines
}

fn Model.map(self) -> Text {
  var drawing = @area.rows.map(row => copy row.replace("#", "o").bytes)
  for (column, row) in @gaps() { drawing[row][column] = '#' }
  drawing.map(row => "{row.utf8_lossy()}\n").join("")
}

// The same order on the earliest of its days that has the fewest gaps. That's day 0, before any
// scene, if no day has a covered cell.
fn Model.at_best(self) -> Model {
  var best = Model { ..self, today: 0 }
  for today in 1..=@today {
    tried = Model { ..self, today }
    if tried.gaps().size < best.gaps().size { best = tried }
  }

  best
}

fn changed_cells(gaps_before: Set<(Int, Int)>, gaps_after: Set<(Int, Int)>) -> Text {
  gained = gaps_before.difference(gaps_after).size.with_noun("cell", "cells")
  "{gained} newly covered, {gaps_after.difference(gaps_before).size} reopened\n"
}

// Takes the step in the model and in the tool, and compares what it says about scenes and cells.
fn take_step(edit model: Model, step: Step) {
  before = model.gaps()
  passes: List<Pass> = match step {
    :add(fed) => fed
    :add_again => model.kept
    :advance(_) | :rewind(_) | :withdraw(_) => []
  }

  (command, skipped): (Text, List<Text>?) = match step {
    :add(_) | :add_again => ("add p -", model.add(passes))
    :advance(day) => {
      model.walk_to(day)
      ("advance p {june(day)}", some([]))
    }
    :rewind(day) => {
      is_allowed = model.kept.all(pass => pass.day <= day)
      if is_allowed { model.today = min(model.today, day) }
      ("rewind p {june(day)}", if is_allowed { some([]) } else { none })
    }
    :withdraw(name) => {
      is_kept = model.kept.any(pass => pass.name == name)
      model.kept.retain(pass => pass.name != name)
      ("withdraw p {name}", if is_kept { some([]) } else { none })
    }
  }

  outcome = run_command(command, input: passes.map(pass => pass.text()).join(""))
  expect outcome.exit_code == if skipped is none { 1 } else { 0 }
  if skipped is some(lines) {
    expected = lines.map(line => "{line}\n").join("") + changed_cells(before, model.gaps())
    expect outcome.stdout == expected + output("status p") + run_command("deliver p").stdout
  }
}

fn close_and_resume(model: Model) {
  (file, status) = (read_file("p"), output("status p"))
  best = model.at_best()
  if best.today == 0 {
    expect run_command("close p").exit_code == 1 and read_file("p") == file
    return
  }

  preview = output("best p")
  printed = output("close p")
  listed = output("deliver p")
  delivered = best.fresh().filter(pass => listed.contains("\n{june(pass.day)},{pass.name}\n"))
  expect listed.lines().size == 1 + delivered.size
  expect Model { ..best, kept: delivered }.gaps() == best.gaps()
  for spare in delivered {
    expect Model { ..best, kept: delivered.filter(pass => pass != spare) }.gaps() != best.gaps()
  }

  (ordered, left) = (marked(model.area.rows, '#').size, best.gaps().size)
  share = (F64((ordered - left) * 10_000 / ordered) / 100.0).to_fixed(2)
  scenes = delivered.size.with_noun("scene", "scenes")
  counts = "{ordered - left} of {ordered} cells covered ({share}%) by {scenes}, {left} outstanding"
  closed = "{june(best.today)}: closed, {counts}\n"
  expect preview == "{june(best.today)}: best, {counts}\n"
  expect printed == changed_cells(model.gaps(), best.gaps()) + closed + listed
  expect output("status p") == closed and output("map p") == best.map()
  expect output("resume p") == changed_cells(best.gaps(), model.gaps()) + status
  expect read_file("p") == file
}

test "what the commands print agrees with a model" (shape: Shape, steps: Steps) with scenarios {
  set_time_limit(120s)
  with_order(() => {
    _ = output("new p - --days 2", shape.drawing.replace(" ", "\n"))
    var model = Model { area: region(shape.drawing) }
    ordered = marked(model.area.rows, '#').size
    cells = ordered.with_noun("cell", "cells")
    for step in steps {
      take_step(edit model, step)
      expect output("map p") == model.map()

      day = if model.today == 0 { "No scenes yet" } else { "{june(model.today)}" }
      left = model.gaps().size
      if left > 0 {
        expect output("status p")
          == "{day}: {ordered - left} of {cells} covered, {left} outstanding\n"
        continue
      }

      lines = output("deliver p").lines().map(line => copy line)
      delivered = model.fresh().filter(pass => lines.has("{june(pass.day)},{pass.name}"))
      expect lines.size == 1 + delivered.size
        and Model { ..model, kept: delivered }.gaps().is_empty()
      scenes = delivered.size.with_noun("scene", "scenes")
      expect output("status p") == "{day}: complete, {cells} covered by {scenes}\n"
      break
    }
  })
}

test "closing agrees with a model, and resuming leaves no trace" (
  shape: Shape,
  passes: Passes,
  more: Passes,
  steps: Steps,
) with scenarios {
  set_time_limit(120s)
  with_order(() => {
    _ = output("new p - --days 2", shape.drawing.replace(" ", "\n"))
    var model = Model { area: region(shape.drawing) }
    for step in [Step.add(passes), Step.add(more)] + steps {
      take_step(edit model, step)
      if model.gaps().is_empty() { break }
      close_and_resume(model)
    }
  })
}
