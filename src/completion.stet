// The search for the day of completion, the first on which the fresh scenes cover the region.
part proofs/completion

import time { Date, days_between }
import ./coverage { Coverage, covers }
import ./dates { drop_too_old, fresh_on, fresh_ones_age, is_after, is_fresh, is_on_or_after }
import ./grid { Region, Scene, have_different_names }

pub spec fn never_cover(scenes: [Scene], region: Region, span: u32) -> Bool {
  every day: Date { not covers(fresh_on(day, scenes, span), region) }
}

pub spec fn do_not_cover_before(today: Date?, scenes: [Scene], region: Region, span: u32) -> Bool {
  every day: Date {
    if today is some(now) and days_between(day, now) > 0 {
      not covers(fresh_on(day, scenes, span), region)
    }
  }
}

// Moves a coverage on from the day `start`, by counting in `scenes[from..]` a day at a time. Stops
// on the first day that it's full, or else on the last scene's day, and returns that day.
pub fn count_until_covered(
  edit coverage: Coverage,
  start: Date?,
  scenes: [Scene],
  from: Size,
  span: u32,
) -> Date? {
  proved require from <= scenes.size and coverage.scenes == fresh_on(start, scenes[..from], span)
  proved require every scene in scenes[..from] { is_on_or_after(start, scene.taken) }
  proved require every j in from..scenes.size {
    not is_after(start, scenes[j].taken)
      and every i in from..j { is_on_or_after(scenes[j].taken, scenes[i].taken) }
  }

  proved require do_not_cover_before(start, scenes, coverage.region, span)
  proved require coverage.region.has_ordered_cell()
  claim coverage.region == old coverage.region and coverage.scenes == fresh_on(result, scenes, span)
  claim do_not_cover_before(result, scenes, coverage.region, span)
  claim result == start or any scene in scenes[from..] { result == scene.taken }
  claim scenes.is_empty() or result is not none
  claim if have_different_names(scenes) { have_different_names(coverage.scenes) }
  claim covers(coverage.scenes, coverage.region) == not never_cover(scenes, coverage.region, span)
  claim if not covers(coverage.scenes, coverage.region) {
    every scene in scenes { is_on_or_after(result, scene.taken) }
  }

  var today = start
  for at in from..scenes.size {
    invariant coverage.scenes == fresh_on(today, scenes[..at], span)
    invariant every scene in scenes[..at] { is_on_or_after(today, scene.taken) }
    invariant every j in at..scenes.size { not is_after(today, scenes[j].taken) }

    // The day only moves on from one that left a gap, and only as far as the next scene.
    invariant do_not_cover_before(today, scenes, coverage.region, span)

    scene = scenes[at]
    if not is_on_or_after(today, scene.taken) {
      if coverage.is_full() { return today }
      proof cannot_complete_before(
        scene.taken, today, scenes, coverage.scenes, coverage.region, span,
      )
      proof fresh_ones_age(today, scene.taken, scenes[..at], span)
      drop_too_old(edit coverage, scene.taken, span)
      today = scene.taken
    }

    coverage.add(scene)
  }

  prove if not covers(coverage.scenes, coverage.region) {
    never_cover(scenes, coverage.region, span)
  } by {
    no_later_day_covers(today, scenes, coverage.region, span)
  }

  today
}
