// What the commands print.
import time { Date }
import ./coverage { CellState }
import ./notice { Notice }
import ./order { Offer, Order }
import ./strips { Height, Strip, Width }

pub fn summary(of: Order) -> Text {
  claim if not of.is_complete() and not of.is_closed() {
    result.ends_with(" covered, {of.coverage.counts().outstanding} outstanding\n")
  }

  claim if of.offer is some(offer) {
    result.starts_with("{offer.day}: closed, {of.shown().counts().covered} of ")
      and result.ends_with(", {of.shown().counts().outstanding} outstanding\n")
  }

  if of.offer is some(offer) { return offer_summary(offer, "closed") }
  day = if of.today is some(today) { "{today}" } else { "No scenes yet" }
  counts = of.coverage.counts()
  if of.is_complete() {
    scene_count = counted(of.coverage.scenes.size, "scene")
    return "{day}: complete, {cells(counts.covered)} covered by {scene_count}\n"
  }

  ordered = cells(counts.covered + counts.outstanding)
  "{day}: {counts.covered} of {ordered} covered, {counts.outstanding} outstanding\n"
}

// The status line that closing would give, or none if no day has a covered cell.
pub fn best(of: Order) -> Text? {
  if of.is_complete() or of.is_closed() { return summary(of) }
  offer_summary(try of.best_offer(), "best")
}

fn offer_summary(offer: Offer, label: Str) -> Text {
  counts = offer.delivery.counts()
  ordered = cells(counts.covered + counts.outstanding)
  scene_count = counted(offer.delivery.scenes.size, "scene")
  "{offer.day}: {label}, {counts.covered} of {ordered} covered ({offer.share()}%) by {scene_count}"
    + ", {counts.outstanding} outstanding\n"
}

fn cells(count: Int) -> Text { counted(count, "cell") }

// Unlike `with_noun`, this puts no commas in the number, so that it matches the others in its line.
fn counted(count: Int, noun: Str) -> Text {
  if count == 1 { "1 {noun}" } else { "{count} {noun}s" }
}

table mark(state: CellState) -> u8 {
  :unordered   => '.'
  :outstanding => '#'
  :covered     => 'o'
}

pub fn map(of: Order) -> Text {
  var drawing = ""
  for line in of.shown().states() {
    for state in line { drawing.push_char(Char(mark(state))) }
    drawing.add("\n")
  }

  drawing
}

// Lists the strips to request next as CSV.
pub fn requests(of: Order, width: Width, bridge: u32, min_height: Height) -> Text {
  spec cell_states = of.coverage.states()
  spec planned = strips.plan(cell_states, width, bridge, min_height)
  claim result
    == "column,row,width,height,outstanding\n" + planned.flat_map(
      strip => request_line(strip.at_least(min_height, cell_states.size), cell_states)
    )

  states = of.coverage.states()
  var csv = "column,row,width,height,outstanding\n"
  plan = strips.plan(states, width, bridge, min_height)
  for at, strip in plan {
    invariant csv
      == "column,row,width,height,outstanding\n"
        + plan[..at].flat_map(done => request_line(done.at_least(min_height, states.size), states))

    // The added rows have no gap, so they needn't be counted, however many there are.
    proof strips.lengthening_adds_no_gap(strip, states, min_height)
    long = strip.lengthened(min_height, states.size)
    size = "{long.right - long.left},{long.bottom - long.top}"
    csv.add("{long.left},{long.top},{size},{strip.gap_count(states)}\n")
  }

  csv
}

spec fn request_line(strip: Strip, states: [List<CellState>]) -> [u8] {
  (width, height) = (strip.right - strip.left, strip.bottom - strip.top)
  "{strip.left},{strip.top},{width},{height},{strip.gaps(states)}\n".bytes
}

// The last column of the requests adds up to the outstanding count in the summary.
pub proof fn requests_add_up_to_summary(of: Order, width: Width, bridge: u32, min_height: Height) {
  spec states = of.coverage.states()
  claim if strips.plan(states, width, bridge, min_height) returns planned {
    if of.coverage.counts() returns counts {
      planned.sum(strip => strip.at_least(min_height, states.size).gaps(states))
        == counts.outstanding
    }
  }
}

// Lists a completed or closed order's scenes as CSV, oldest first. An open order has no list.
pub fn delivery(of: Order) -> Text? {
  claim (result is not none) == (of.is_complete() or of.is_closed())

  // It has one line for each of the order's scenes, and no other.
  claim if result is some(csv) {
    any listed: List<(Date, Text)> {
      is_permutation(listed, of.shown().scenes.map(scene => (scene.taken, scene.name)))
        and (every i in 1..listed.size { listed[i - 1].0.day_number() <= listed[i].0.day_number() })
        and csv == "taken,scene\n" + listed.flat_map(((taken, name)) => "{taken},{name}\n".bytes)
    }
  }

  if not of.is_complete() and not of.is_closed() { return none }
  var listed: List<(Date, Text)> = of.shown().scenes.map(scene => (scene.taken, scene.name))
  listed.sort()
  var csv = "taken,scene\n"
  prove is_permutation(listed, of.shown().scenes.map(scene => (scene.taken, scene.name)))
  prove every i in 1..listed.size { listed[i - 1].0.day_number() <= listed[i].0.day_number() }
  for at, (taken, name) in listed {
    invariant csv == "taken,scene\n" + listed[..at].flat_map(((t, n)) => "{t},{n}\n".bytes)

    csv.add("{taken},{name}\n")
  }

  csv
}

fn explanation(notice: Notice) -> Text {
  match notice.kind {
    :skipped_repeat => "Skipped {notice.name}: it was added before\n"
    :kept_too_old => "Kept {notice.name}: it's too old to count today\n"
    :skipped_after_completion => "Skipped {notice.name}: the order is complete\n"
  }
}

// Describes what a command did to an order whose cells were in the states `before`.
pub fn change(before: [List<CellState>], after: Order, notices: [Notice]) -> Text {
  var gained = 0, reopened = 0
  for row, line in after.shown().states() {
    for column, state in line {
      if state == before[row][column] { continue }
      if state == :covered { gained += 1 } else { reopened += 1 }
    }
  }

  notices.map(explanation).join("")
    + "{cells(gained)} newly covered, {reopened} reopened\n"
    + summary(after)
    + (delivery(after) else "")
}
