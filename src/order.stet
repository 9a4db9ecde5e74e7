// An order's life: scenes arrive, days pass, and old scenes are dropped until the rest cover it.
part proofs/order

import time { Date, days_between }
import ./coverage { Coverage, are_all_needed, covers }
import ./delivery
import ./grid { Region, Scene, have_different_names }

// `span` is the most days that may lie between two of its pictures. `today` is the latest day that
// the order has been told about, and stops at the day on which it completes. From then on,
// it holds just the scenes to deliver.
pub type Order {
  pub readonly span: u32,
  pub readonly today: Date?,
  pub readonly coverage: Coverage,
}
  claim @coverage.region.is_well_drawn() and @coverage.region.has_ordered_cell()
  claim every scene in @coverage.scenes { scene.is_well_drawn() }
  claim have_different_names(@coverage.scenes)
  claim every scene in @coverage.scenes { is_fresh(scene, @today, @span) }
  claim if covers(@coverage.scenes, @coverage.region) {
    are_all_needed(@coverage.scenes, @coverage.region)
  }
  claim every method {
    if (old self).is_complete() { identical(self, old self) }
  }

  // What was ordered never changes, and the day never goes back.
  claim every method {
    @span == old @span
      and @coverage.region == old @coverage.region
      and if old @today is some(day) { has_reached(@today, day) }
  }

fn is_fresh(scene: Scene, today: Date?, span: u32) -> Bool {
  today is some(day) and 0 <= days_between(scene.taken, day) <= span
}

pub fn has_reached(today: Date?, day: Date) -> Bool {
  today is some(now) and days_between(day, now) >= 0
}

// What the customer is promised, whatever the rule for dropping scenes is.
pub proof fn complete_order_is_clear_and_fits_its_span(order: Order) {
  require order.is_complete()

  claim not order.coverage.scenes.is_empty()
  claim covers(order.coverage.scenes, order.coverage.region)
  claim every a in order.coverage.scenes {
    every b in order.coverage.scenes { a.taken.day_number() - b.taken.day_number() <= order.span }
  }
}

pub fn Order.new(region: Region, span: u32) -> Order {
  proved require region.is_well_drawn() and region.has_ordered_cell()
  claim result.coverage.region == region and result.span == span
  claim result.today is none and result.coverage.scenes.is_empty() and not result.is_complete()

  Order { span, today: none, coverage: Coverage.new(region) }
}

pub table RestoreError | message: Str {
  empty_region         | "its region has no ordered cell"
  bad_region           | "its region isn't a rectangle of # and ."
  bad_mask             | "it holds a mask that isn't a rectangle of o, x and ."
  repeated_name        | "it holds two scenes with the same name"
  outside_span         | "it holds a scene from outside its time span"
  redundant_scene      | "it's complete, but holds a scene that it doesn't need"
}

// Rebuilds a saved order. Fails if no order could have been in this state.
pub fn Order.restore(region: Region, span: u32, today: Date?, take scenes: List<Scene>) -> Order {
  claim succeeds
    == (region.has_ordered_cell()
      and region.is_well_drawn()
      and (every scene in old scenes { scene.is_well_drawn() })
      and have_different_names(old scenes)
      and every scene in old scenes { is_fresh(scene, today, span) }
      and if covers(old scenes, region) { are_all_needed(old scenes, region) })
  claim if succeeds {
    result.span == span
      and result.today == today
      and result.coverage.region == region
      and result.coverage.scenes == old scenes
  }

  if not region.has_ordered_cell() { fail RestoreError.empty_region }
  if not region.is_well_drawn() { fail RestoreError.bad_region }
  if not scenes.all(scene => scene.is_well_drawn()) { fail RestoreError.bad_mask }
  if has_repeated_name(scenes) { fail RestoreError.repeated_name }
  if not scenes.all(scene => is_fresh(scene, today, span)) { fail RestoreError.outside_span }
  var restored = Coverage.new(region)
  for scene in take scenes { restored.add(scene) }

  if restored.is_full() and not restored.needs_all() { fail RestoreError.redundant_scene }
  Order { span, today, coverage: restored }
}

fn has_repeated_name(scenes: [Scene]) -> Bool {
  claim result == not have_different_names(scenes)

  var names = Set<Str>()
  for at, scene in scenes {
    invariant every name in names { scenes[..at].any(earlier => earlier.name == name) }

    if names.has(scene.name) { return true }
    names.add(scene.name)
  }

  false
}

pub fn Order.is_complete(self) -> Bool { @coverage.is_full() }

// Moves an open order on to a later day, and drops the scenes that are too old by then.
pub fn Order.advance(edit self, day: Date) {
  claim @span == old @span and @coverage.region == old @coverage.region
  claim if has_reached(old @today, day) or (old self).is_complete() {
    identical(self, old self)
  } else {
    @today == day
      and @coverage.scenes
        == (old @coverage.scenes).filter(scene => days_between(scene.taken, day) <= @span)
  }

  if has_reached(@today, day) or @is_complete() { return }
  drop_too_old(edit @coverage, day, @span)
  @today = day
}

fn drop_too_old(edit held: Coverage, day: Date, span: u32) {
  held.retain(scene => days_between(scene.taken, day) <= span)
}

pub table WithdrawError | message: Str {
  complete              | "the order is complete"
  not_held              | "the order holds no such scene"
}

// Takes back a scene that was added by mistake, or whose cloud mask was wrong.
pub fn Order.withdraw(edit self, name: Str) {
  claim succeeds
    == (not (old self).is_complete() and (old @coverage.scenes).any(scene => scene.name == name))
  claim if fails { identical(self, old self) }
  claim if succeeds {
    @coverage.scenes == (old @coverage.scenes).filter(scene => scene.name != name)
      and @coverage.scenes.size == (old @coverage.scenes).size - 1
  }

  claim @span == old @span and @today == old @today and @coverage.region == old @coverage.region

  if @is_complete() { fail WithdrawError.complete }
  if not @coverage.scenes.any(scene => scene.name == name) { fail WithdrawError.not_held }
  @coverage.retain(scene => scene.name != name)
}

// Two different scenes have this name.
pub data Conflict { name: Text }

pub type SkipReason = repeated | too_old | not_needed
pub data Skipped { name: Text, reason: SkipReason }

// Takes in scenes a day at a time, so that the order completes on the first day that it can, even
// if several days arrive together. Returns the scenes that it had no use for.
pub fn Order.feed(edit self, scenes: [Scene]) -> List<Skipped> {
  require every scene in scenes { scene.is_well_drawn() }
  claim fails == (not (old self).is_complete() and has_conflict(old @coverage.scenes, scenes))
  claim if fails { identical(self, old self) }
  claim @span == old @span and @coverage.region == old @coverage.region
  claim every held in @coverage.scenes { (old @coverage.scenes).has(held) or scenes.has(held) }

  // The day only moves to one on which a scene was taken.
  claim @today == old @today or any scene in scenes { @today == scene.taken }

  // It passes no day on which the order could have completed.
  claim missed_no_day(old self, scenes, @today)

  // An open order has lost no scene that's still fresh.
  claim if succeeds and not @is_complete() {
    keeps_fresh(@coverage.scenes, old @coverage.scenes + scenes, @today, @span)
  }

  if @is_complete() { return skip_all(scenes, :not_needed) }
  var (arrivals, skipped) = without_repeats(@coverage.scenes, scenes)
  arrivals.sort_by(scene => scene.taken)
  spec start = old self
  spec before = @coverage.scenes
  for at, scene in arrivals {
    invariant have_different_names(@coverage.scenes)
    invariant every held in @coverage.scenes { is_fresh(held, @today, @span) }
    invariant keeps_fresh(@coverage.scenes, before, @today, @span)
    invariant keeps_fresh(@coverage.scenes, arrivals[..at], @today, @span)
    invariant every held in @coverage.scenes { before.has(held) or arrivals[..at].has(held) }

    // The day only moves on from one that left a gap, and only as far as the next scene.
    invariant missed_no_day(start, scenes, @today)

    prove every held in @coverage.scenes { held.name != scene.name }

    if not has_reached(@today, scene.taken) {
      if @coverage.is_full() {  // It completed on an earlier day.
        skipped.append(skip_all(arrivals[at..], :not_needed))
        break
      }

      proof cannot_complete_before(scene.taken, start, scenes, @coverage.scenes, @today)
      drop_too_old(edit @coverage, scene.taken, @span)
      @today = scene.taken
    }

    if is_fresh(scene, @today, @span) {
      prove every held in @coverage.scenes { held.name != scene.name }
      @coverage.add(scene)
    } else {
      skipped.push(Skipped { name: scene.name, reason: :too_old })
    }
  }

  if @coverage.is_full() { delivery.narrow(edit @coverage) }
  skipped
}

// On no day from the order's own until just before `today` do the fresh ones among its scenes and
// the offered scenes cover its region.
spec fn missed_no_day(start: Order, offered: [Scene], today: Date?) -> Bool {
  every day: Date {
    if has_passed(today, day) and not has_passed(start.today, day) {
      not covers(fresh_on(day, start.coverage.scenes + offered, start.span), start.coverage.region)
    }
  }
}

spec fn has_passed(today: Date?, day: Date) -> Bool {
  today is some(now) and days_between(day, now) > 0
}

spec fn fresh_on(day: Date, scenes: [Scene], span: u32) -> [Scene] {
  scenes.filter(scene => 0 <= days_between(scene.taken, day) <= span)
}

// Each of the scenes has been taken by today, and is held if it's still fresh.
spec fn keeps_fresh(held: [Scene], scenes: [Scene], today: Date?, span: u32) -> Bool {
  every scene in scenes {
    has_reached(today, scene.taken) and if is_fresh(scene, today, span) { held.has(scene) }
  }
}

// An offered scene has the name of a different one, which is held or offered too.
spec fn has_conflict(held: [Scene], offered: [Scene]) -> Bool {
  any scene in offered {
    (any other in held { other.name == scene.name and other != scene })
      or any other in offered { other.name == scene.name and other != scene }
  }
}

// Splits the offered scenes into the new ones and those that repeat a held or an earlier one.
fn without_repeats(held: [Scene], offered: [Scene]) -> (List<Scene>, List<Skipped>) {
  proved require have_different_names(held)
  claim fails == has_conflict(held, offered)
  claim if succeeds { have_different_names(result.0) }
  claim if succeeds {
    every scene in result.0 {
      every other in held { other.name != scene.name }
    }
  }

  claim if succeeds {
    every scene in result.0 { offered.has(scene) }
  }

  claim if succeeds {
    every scene in offered { held.has(scene) or result.0.has(scene) }
  }

  var known = Map<Str, read Scene>(), arrivals = List<Scene>(), repeats = List<Skipped>()
  for at, scene in held {
    invariant every name, seen in known { seen.name == name and held.has(seen) }
    invariant every earlier in held[..at] {
      known.get(earlier.name) is some(seen) and seen == earlier
    }

    known[scene.name] = scene
  }

  for at, scene in offered {
    invariant every name, seen in known {
      seen.name == name and (held.has(seen) or arrivals.has(seen))
    }

    invariant every other in held { known.get(other.name) is some(seen) and seen == other }
    invariant every other in offered[..at] { known.get(other.name) is some(seen) and seen == other }
    invariant every other in arrivals { offered[..at].has(other) }
    invariant have_different_names(arrivals)
    invariant every arrival in arrivals {
      every other in held { other.name != arrival.name }
    }

    if known.get(scene.name) is some(namesake) {
      if namesake != scene { fail Conflict { name: scene.name } }
      repeats.push(Skipped { name: scene.name, reason: :repeated })
    } else {
      known[scene.name] = scene
      arrivals.push(scene)
    }
  }

  (arrivals, repeats)
}

fn skip_all(scenes: [Scene], reason: SkipReason) -> List<Skipped> {
  scenes.map(scene => Skipped { name: scene.name, reason })
}
