// The checks on a saved order. saved.stet reads the file's JSON, and the rest of loading is here.
part of order

pub table RestoreError | message: Str {
  empty_region         | "its region has no ordered cell"
  bad_region           | "its region isn't a rectangle of # and ."
  bad_mask             | "it holds a mask that isn't a rectangle of o, x and ."
  repeated_name        | "it holds two scenes with the same name"
  outside_span         | "it holds a scene from outside its time span"
  redundant_scene      | "it's complete, but holds a scene that it doesn't need"
  missed_completion    | "it's open, but holds scenes that would have completed it"
  wrong_offer          | "it's closed, but its delivery doesn't match its best day"
}

// Rebuilds a saved order, which was closed if `offered` names its delivery. Fails if no order could
// have been in this state.
pub fn Order.restore(
  region: Region,
  span: u32,
  today: Date?,
  take scenes: List<Scene>,
  offered: List<SceneName>?,
) -> Order {
  claim if succeeds {
    result.span == span
      and result.today == today
      and result.coverage.region == region
      and result.kept == old scenes
      and result.is_closed() == (offered is not none)
  }

  claim if succeeds and offered is some(names) {
    result.offer is some(offer) and offer.delivery.scenes == scenes_named(names, old scenes)
  }

  // The file doesn't give the offer's day, but only one day can be the best.
  claim if succeeds and result.offer is some(offer) {
    every day: Date {
      if is_best_day(day, old scenes, region, span) { offer.day == day }
    }
  }

  var restored = restore_unclosed(region, span, today, scenes)
  if offered is some(names) { restored.restore_offer(scenes_named(names, restored.kept)) }
  restored
}

// Rebuilds an open or a completed order, or a closed one as it was before closing.
fn restore_unclosed(region: Region, span: u32, today: Date?, take scenes: List<Scene>) -> Order {
  claim succeeds
    == (region.has_ordered_cell()
      and region.is_well_drawn()
      and (every scene in old scenes { scene.is_well_drawn() })
      and have_different_names(old scenes)
      and (every scene in old scenes { is_on_or_after(today, scene.taken) })
      and is_settled(old scenes, region, today, span))
  claim if succeeds {
    result.span == span
      and result.today == today
      and result.coverage.region == region
      and result.kept == old scenes
      and not result.is_closed()
  }

  if not region.has_ordered_cell() { fail RestoreError.empty_region }
  if not region.is_well_drawn() { fail RestoreError.bad_region }
  if not scenes.all(scene => scene.is_well_drawn()) { fail RestoreError.bad_mask }
  if has_repeated_name(scenes) { fail RestoreError.repeated_name }
  if not scenes.all(scene => is_on_or_after(today, scene.taken)) { fail RestoreError.outside_span }
  restored = coverage_on(today, scenes, region, span)
  has_aged = not scenes.all(scene => is_fresh(scene, today, span))
  if restored.is_full() {
    if has_aged { fail RestoreError.outside_span }
    if not restored.needs_all() { fail RestoreError.redundant_scene }
  } else if has_aged and ever_cover(scenes, region, span) {
    fail RestoreError.missed_completion
  }

  Order { span, today, kept: scenes, coverage: restored, offer: none }
}

fn ever_cover(scenes: [Scene], region: Region, span: u32) -> Bool {
  proved require region.has_ordered_cell()
  claim result == not never_cover(scenes, region, span)

  proof gaps_tell_the_covered_days(scenes, region, span)
  proof no_gap_means_covered([], region)
  best_day(scenes, region, span) is some(best) and best.outstanding == 0
}

pub fn scenes_named(names: [SceneName], kept: [Scene]) -> List<Scene> {
  claim succeeds == every name in names {
    any scene in kept { scene.name == name }
  }

  claim if succeeds {
    result.size == names.size
      and every at, scene in result { kept.has(scene) and scene.name == names[at] }
  }

  var by_name = Map<Str, read Scene>(), found = List<Scene>()
  for scene in kept { by_name[scene.name] = scene }
  for name in names {
    found.push(by_name.get(name) else fail RestoreError.wrong_offer)
  }

  found
}

// Closes a restored order with the delivery that was saved, so that a later release can't choose
// another. Fails if those scenes couldn't have been offered.
fn Order.restore_offer(edit self, chosen: [Scene]) {
  proved require not @is_closed() and every scene in chosen { @kept.has(scene) }
  claim succeeds
    == (not @is_complete()
      and any day: Date { is_offer(day, chosen, @kept, @coverage.region, @span) })
  claim if succeeds { @offer is some(offer) and offer.delivery.scenes == chosen }
  claim differ_only_in_offer(self, old self)

  if @is_complete() { fail RestoreError.wrong_offer }
  best = best_day(@kept, @coverage.region, @span) else fail RestoreError.wrong_offer
  if not chosen.all(scene => is_fresh(scene, best.day, @span)) { fail RestoreError.wrong_offer }
  restored = coverage_on(best.day, chosen, @coverage.region, @span)
  prove restored.scenes == chosen
  if restored.counts().outstanding != best.outstanding or not restored.needs_all() {
    fail RestoreError.wrong_offer
  }

  @offer = Offer { day: best.day, delivery: restored }
}
