// An order's life: scenes arrive and days pass, until those that are fresh on some day cover it.
// This file has the order and the commands for an open one. closing.stet closes and resumes it, and
// restoring.stet checks one that was saved.
part closing, restoring, proofs/closing, proofs/order

import time { Date, days_between }
import ./completion {
  count_until_covered, do_not_cover_before, fewer_do_not_cover_before, fewer_leave_a_gap,
  fewer_never_cover, never_cover, past_is_unchanged,
}
import ./coverage {
  Coverage, Window, are_all_needed, compare_gaps, covers, fewer_leave_more_gaps, gaps_left,
  no_gap_means_covered, show_all_of,
}
import ./dates {
  coverage_on, drop_too_old, fresh_on, fresh_ones_age, is_after, is_fresh, is_oldest_first,
  is_on_or_after, newest_day,
}
import ./delivery
import ./grid { Region, Scene, SceneName, have_different_names }
import ./notice { Notice, notices_for }
import ./percent { Percent }
import ./refusal { Reason }
import ./repeats { has_conflict, has_repeated_name, without_repeats }

// `span` is the most days that may lie between two of its pictures. An open order keeps every
// scene, and `coverage` counts those that are fresh on its day. A completed order stays on the day
// on which it completed, and keeps just the scenes to deliver. A closed order has an `offer`, and
// its other fields stay as they were while it was open.
pub type Order {
  pub readonly span: u32,
  pub readonly today: Date?,
  pub readonly kept: List<Scene>,
  pub readonly coverage: Coverage,
  pub readonly offer: Offer?,
}
  claim @coverage.region.is_well_drawn() and @coverage.region.has_ordered_cell()
  claim every scene in @kept {
    scene.is_well_drawn() and is_on_or_after(@today, scene.taken)
  }
  claim have_different_names(@kept)
  claim @coverage.scenes == fresh_on(@today, @kept, @span)
  claim is_settled(@kept, @coverage.region, @today, @span)
  claim every method {
    if (old self).is_complete() { identical(self, old self) }
  }

  claim if @offer is some(offer) {
    not @coverage.is_full()
      and offer.delivery.region == @coverage.region
      and is_on_or_after(@today, offer.day)
      and is_offer(offer.day, offer.delivery.scenes, @kept, @coverage.region, @span)
  }

  // Only resuming changes a closed order, and it never closes by itself.
  claim every method except [resume] {
    if (old self).is_closed() { identical(self, old self) }
  }

  claim every method except [close, restore_offer] {
    if @is_closed() { (old self).is_closed() }
  }

  // What was ordered never changes.
  claim every method {
    @span == old @span and @coverage.region == old @coverage.region
  }

  // Only withdrawing or completion takes a scene out.
  claim every method except [withdraw] {
    @is_complete() or every scene in old @kept { @kept.has(scene) }
  }

  // Only rewinding or completion moves the day back.
  claim every method except [rewind] {
    if old @today is some(day) { @is_complete() or is_on_or_after(@today, day) }
  }

// Either the scenes are a delivery for today, or there's no day on which they cover the region.
spec fn is_settled(scenes: [Scene], region: Region, today: Date?, span: u32) -> Bool {
  if covers(fresh_on(today, scenes, span), region) {
    (every scene in scenes { is_fresh(scene, today, span) }) and are_all_needed(scenes, region)
  } else {
    never_cover(scenes, region, span)
  }
}

// What the customer is promised, whatever the rule for aging scenes is.
pub proof fn complete_order_is_clear_and_fits_its_span(order: Order) {
  require order.is_complete()

  claim not order.coverage.scenes.is_empty() and order.kept == order.coverage.scenes
  claim order.shown().scenes == order.kept
  claim covers(order.coverage.scenes, order.coverage.region)
  claim every a in order.coverage.scenes {
    every b in order.coverage.scenes { a.taken.day_number() - b.taken.day_number() <= order.span }
  }
}

// What the desk is promised: it never has to request a pass while the order's pictures would do.
pub proof fn open_order_has_nothing_to_deliver(order: Order, chosen: [Scene]) {
  require not order.is_complete(), every scene in chosen { order.kept.has(scene) }
  require every a in chosen {
    every b in chosen { a.taken.day_number() - b.taken.day_number() <= order.span }
  }

  claim not covers(chosen, order.coverage.region)

  // They'd all be fresh on the newest one's day.
  if newest_day(chosen) is some(day) {
    fewer_leave_a_gap(chosen, fresh_on(day, order.kept, order.span), order.coverage.region)
  }
}

pub fn Order.new(region: Region, span: u32) -> Order {
  proved require region.is_well_drawn() and region.has_ordered_cell()
  claim result.coverage.region == region and result.span == span
  claim result.today is none and result.kept.is_empty() and not result.is_complete()
  claim not result.is_closed()

  Order { span, today: none, kept: [], coverage: Coverage.new(region), offer: none }
}

pub fn Order.is_complete(self) -> Bool { @coverage.is_full() }

// Moves an open order on to a later day, and stops counting the scenes that are too old by then.
pub fn Order.advance(edit self, day: Date) {
  claim fails == (old self).is_closed()
  claim @kept == old @kept
  claim @is_complete() == (old self).is_complete()
  claim if fails or is_on_or_after(old @today, day) or (old self).is_complete() {
    identical(self, old self)
  } else {
    @today == day
      and @coverage.scenes
        == (old @coverage.scenes).filter(scene => days_between(scene.taken, day) <= @span)
  }

  @refuse_if_closed()
  if is_on_or_after(@today, day) or @is_complete() { return }
  proof fresh_ones_age(@today, day, @kept, @span)
  drop_too_old(edit @coverage, day, @span)
  @today = day
}

// Moves an order on to the day that its strips are wanted for, if one is given. Unlike `advance`,
// it refuses an earlier day, since today's strips would then pass for that day's.
pub fn Order.look_ahead(edit self, on: Date?) {
  claim fails
    == ((old self).is_closed()
      or (not (old self).is_complete() and on is some(day) and is_after(old @today, day)))
  claim @kept == old @kept
  claim if succeeds and not (old self).is_complete() and on is some(day) {
    @today == day
  } else {
    identical(self, old self)
  }

  @refuse_if_closed()
  day = on else return
  if not @is_complete() and @today is some(today) and day < today {
    fail Reason.already_past(today)
  }

  @advance(day)
}

// Moves an open order back to an earlier day, on which the scenes that are fresh count again.
pub fn Order.rewind(edit self, day: Date) {
  claim fails
    == ((old self).is_closed()
      or (old self).is_complete()
      or any scene in old @kept { not is_on_or_after(day, scene.taken) })
  claim @kept == old @kept
  claim @is_complete() == (old self).is_complete()
  claim if succeeds and old @today is some(was) and days_between(day, was) > 0 {
    @today == day
  } else {
    identical(self, old self)
  }

  @refuse_if_closed()
  if @is_complete() { fail Reason.complete }
  if not is_after(@today, day) { return }
  if @kept.max_by(scene => scene.taken) is some(newest) and not is_on_or_after(day, newest.taken) {
    fail Reason.later_scene(newest)
  }

  @coverage = coverage_on(day, @kept, copy @coverage.region, @span)
  @today = day
}

// Takes back a scene that was added by mistake, or whose cloud mask was wrong.
pub fn Order.withdraw(edit self, name: Str) {
  claim succeeds
    == (not (old self).is_closed()
      and not (old self).is_complete()
      and (old @kept).any(scene => scene.name == name))
  claim if fails { identical(self, old self) }
  claim if succeeds {
    @kept == (old @kept).filter(scene => scene.name != name) and @kept.size == (old @kept).size - 1
  }

  claim @today == old @today

  @refuse_if_closed()
  if @is_complete() { fail Reason.complete }
  if not @kept.any(scene => scene.name == name) { fail Reason.not_kept }
  proof without_name(name, @today, @kept, @coverage.region, @span)
  proof name_is_kept_once(name, @kept)
  @kept.retain(scene => scene.name != name)
  @coverage.retain(scene => scene.name != name)
}

// Takes in scenes, and completes the order on the first day that it can, past or present. Returns
// a notice for each scene that it skipped, or that it kept though it was already too old to count.
pub fn Order.feed(edit self, scenes: [Scene]) -> List<Notice> {
  require every scene in scenes { scene.is_well_drawn() }
  claim fails
    == ((old self).is_closed()
      or (not (old self).is_complete() and has_conflict(old @kept, scenes)))
  claim if fails { identical(self, old self) }
  claim every scene in @kept { (old @kept).has(scene) or scenes.has(scene) }

  // An order that stays open has kept every scene.
  claim if succeeds and not @is_complete() {
    every scene in old @kept + scenes { @kept.has(scene) }
  }

  // The day only moves to one on which a scene was taken, and a new one unless it completes.
  claim @today == old @today
    or (any scene in scenes { @today == scene.taken })
    or (@is_complete() and any scene in old @kept { @today == scene.taken })

  // It's on no later day than the first on which it could have completed.
  claim if succeeds and not (old self).is_complete() {
    do_not_cover_before(@today, old @kept + scenes, @coverage.region, @span)
  }

  @refuse_if_closed()
  if @is_complete() { return notices_for(scenes, :skipped_after_completion) }
  var (arrivals, repeats) = without_repeats(@kept, scenes)
  arrivals.sort_by(scene => scene.taken)
  start = @today
  spec before = @kept
  @take_in(arrivals)
  proof fewer_do_not_cover_before(
    @today,
    before + scenes,
    before + arrivals,
    @coverage.region,
    @span,
  )
  if @is_complete() {
    later = arrivals.filter(scene => not is_on_or_after(@today, scene.taken))
    return repeats + notices_for(later, :skipped_after_completion)
  }

  aged =
    arrivals.filter(scene => is_after(start, scene.taken) and not is_fresh(scene, start, @span))
  repeats + notices_for(aged, :kept_too_old)
}

// Keeps the new scenes, and settles on the first day that's covered, or else on the latest day.
fn Order.take_in(edit self, arrivals: [Scene]) {
  proved require not @is_closed()
  proved require not @is_complete() and have_different_names(@kept + arrivals)
  proved require every scene in arrivals { scene.is_well_drawn() }
  proved require is_oldest_first(arrivals)
  claim succeeds
  claim every scene in @kept { (old @kept + arrivals).has(scene) }
  claim @is_complete() or every scene in old @kept + arrivals { @kept.has(scene) }
  claim @today == old @today
    or (any scene in arrivals { @today == scene.taken })
    or (@is_complete() and any scene in old @kept { @today == scene.taken })
  claim do_not_cover_before(@today, old @kept + arrivals, @coverage.region, @span)

  start = @today
  from = @kept.size
  spec before = @kept
  @kept.extend(arrivals)
  if arrivals.any(scene => is_after(start, scene.taken)) {
    // A late scene may complete the order on a past day, so go through its days again.
    @kept.sort_by(scene => scene.taken)
    @coverage = Coverage.new(copy @coverage.region)
    @today = count_until_covered(edit @coverage, none, @kept, 0, @span)
  } else {
    proof past_is_unchanged(start, before, arrivals, @coverage.region, @span)
    @today = count_until_covered(edit @coverage, start, @kept, from, @span)
  }

  prove have_different_names(@kept)
  prove every scene in @kept {
    scene.is_well_drawn() and (before.has(scene) or arrivals.has(scene))
  }

  proof fewer_do_not_cover_before(@today, before + arrivals, @kept, @coverage.region, @span)
  if @coverage.is_full() {
    delivery.narrow(edit @coverage)
    prove every scene in @coverage.scenes { @kept.has(scene) and is_fresh(scene, @today, @span) }
    @kept = @coverage.scenes
  } else if start is some(day) {
    proof fewer_never_cover(before + arrivals, @kept, @coverage.region, @span)
    @advance(day)  // It may have been moved on past its newest scene.
  }
}
