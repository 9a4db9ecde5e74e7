// The search for the day of completion, the first on which the fresh scenes cover the region.
part proofs/completion

import time { Date, days_between }
import ./coverage { Coverage, covers }
import ./dates { drop_too_old, fresh_on, fresh_ones_age, has_passed, has_reached, is_fresh }
import ./grid { Region, Scene, have_different_names }

pub spec fn never_cover(scenes: [Scene], region: Region, span: u32) -> Bool {
  every day: Date { not covers(fresh_on(day, scenes, span), region) }
}

pub spec fn do_not_cover_before(today: Date?, scenes: [Scene], region: Region, span: u32) -> Bool {
  every day: Date {
    if today is some(now) and days_between(day, now) > 0 {
      not covers(fresh_on(day, scenes, span), region)
    }
  }
}

// Moves a coverage on from the day `start`, by counting in `scenes[from..]` a day at a time. Stops
// on the first day that it's full, or else on the last scene's day, and returns that day.
pub fn count_until_covered(
  edit counted: Coverage,
  start: Date?,
  scenes: [Scene],
  from: Size,
  span: u32,
) -> Date? {
  proved require from <= scenes.size and counted.scenes == fresh_on(start, scenes[..from], span)
  proved require every scene in scenes[..from] { has_reached(start, scene.taken) }
  proved require every j in from..scenes.size {
    not has_passed(start, scenes[j].taken)
      and every i in from..j { has_reached(scenes[j].taken, scenes[i].taken) }
  }

  proved require do_not_cover_before(start, scenes, counted.region, span)
  proved require counted.region.has_ordered_cell()
  claim counted.region == old counted.region and counted.scenes == fresh_on(result, scenes, span)
  claim do_not_cover_before(result, scenes, counted.region, span)
  claim result == start or any scene in scenes[from..] { result == scene.taken }
  claim scenes.is_empty() or result is not none
  claim if have_different_names(scenes) { have_different_names(counted.scenes) }
  claim covers(counted.scenes, counted.region) == not never_cover(scenes, counted.region, span)
  claim if not covers(counted.scenes, counted.region) {
    every scene in scenes { has_reached(result, scene.taken) }
  }

  var today = start
  for at in from..scenes.size {
    invariant counted.scenes == fresh_on(today, scenes[..at], span)
    invariant every scene in scenes[..at] { has_reached(today, scene.taken) }
    invariant every j in at..scenes.size { not has_passed(today, scenes[j].taken) }

    // The day only moves on from one that left a gap, and only as far as the next scene.
    invariant do_not_cover_before(today, scenes, counted.region, span)

    scene = scenes[at]
    if not has_reached(today, scene.taken) {
      if counted.is_full() { return today }
      proof cannot_complete_before(scene.taken, today, scenes, counted.scenes, counted.region, span)
      proof fresh_ones_age(today, scene.taken, scenes[..at], span)
      drop_too_old(edit counted, scene.taken, span)
      today = scene.taken
    }

    counted.add(scene)
  }

  prove if not covers(counted.scenes, counted.region) {
    never_cover(scenes, counted.region, span)
  } by {
    no_later_day_covers(today, scenes, counted.region, span)
  }

  today
}
