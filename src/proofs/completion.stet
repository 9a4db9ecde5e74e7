part of completion

pub proof fn fewer_leave_a_gap(fewer: [Scene], more: [Scene], region: Region) {
  require not covers(more, region), every scene in fewer { more.has(scene) }
  claim not covers(fewer, region)
}

// If every scene that's fresh on that day is among some that leave a gap, the day isn't covered.
proof fn day_has_a_gap(day: Date?, scenes: [Scene], more: [Scene], region: Region, span: u32) {
  require not covers(more, region)
  require every scene in scenes {
    if is_fresh(scene, day, span) { more.has(scene) }
  }

  claim not covers(fresh_on(day, scenes, span), region)

  fewer_leave_a_gap(fresh_on(day, scenes, span), more, region)
}

pub proof fn fewer_never_cover(fewer: [Scene], more: [Scene], region: Region, span: u32) {
  require never_cover(more, region, span), every scene in fewer { more.has(scene) }
  claim never_cover(fewer, region, span)

  prove every day: Date { not covers(fresh_on(day, fewer, span), region) } by {
    day_has_a_gap(day, fewer, fresh_on(day, more, span), region, span)
  }
}

// After the newest scene's day, there are only fewer fresh ones.
proof fn no_later_day_covers(today: Date?, scenes: [Scene], region: Region, span: u32) {
  require do_not_cover_before(today, scenes, region, span)
  require not covers(fresh_on(today, scenes, span), region)
  require every scene in scenes { is_on_or_after(today, scene.taken) }
  claim never_cover(scenes, region, span)

  prove every day: Date {
    if not is_after(today, day) { not covers(fresh_on(day, scenes, span), region) }
  } by {
    day_has_a_gap(day, scenes, fresh_on(today, scenes, span), region, span)
  }
}

// Until the next scene is taken, the fresh scenes are among today's, which leave a gap.
proof fn cannot_complete_before(
  next: Date,
  today: Date?,
  scenes: [Scene],
  fresh: [Scene],
  region: Region,
  span: u32,
) {
  require do_not_cover_before(today, scenes, region, span), not covers(fresh, region)
  require every scene in scenes {
    not is_after(next, scene.taken)
      or (is_on_or_after(today, scene.taken)
        and if is_fresh(scene, today, span) { fresh.has(scene) })
  }

  claim do_not_cover_before(next, scenes, region, span)

  prove every day: Date {
    if is_after(next, day) and not is_after(today, day) {
      not covers(fresh_on(day, scenes, span), region)
    }
  } by {
    day_has_a_gap(day, scenes, fresh, region, span)
  }
}

// Scenes that are on time add nothing to an earlier day.
pub proof fn past_is_unchanged(
  today: Date?,
  kept: [Scene],
  arrivals: [Scene],
  region: Region,
  span: u32,
) {
  require never_cover(kept, region, span)
  require every scene in arrivals { not is_after(today, scene.taken) }
  claim do_not_cover_before(today, kept + arrivals, region, span)
}

pub proof fn fewer_do_not_cover_before(
  today: Date?,
  fewer: [Scene],
  more: [Scene],
  region: Region,
  span: u32,
) {
  require do_not_cover_before(today, more, region, span), every scene in fewer { more.has(scene) }
  claim do_not_cover_before(today, fewer, region, span)

  prove every day: Date {
    if is_after(today, day) { not covers(fresh_on(day, fewer, span), region) }
  } by {
    day_has_a_gap(day, fewer, fresh_on(day, more, span), region, span)
  }
}
