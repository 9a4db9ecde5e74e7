part of order

// No day leaves fewer gaps than this, and those before `best` leave more.
spec fn is_unbeaten(fewest: Int, best: Date?, scenes: [Scene], region: Region, span: u32) -> Bool {
  every day: Date {
    gaps_on(day, scenes, region, span) >= fewest + Int(is_after(best, day))
  }
}

proof fn nothing_is_unbeaten(scenes: [Scene], region: Region, span: u32) {
  require scenes.size == 0
  claim is_unbeaten(gaps_left([], region), none, scenes, region, span)
}

// One more scene changes nothing before its day, and no later day does better than the window.
proof fn one_more_scene(
  scenes: [Scene],
  start: Int,
  at: Int,
  fewest: Int,
  best: Date?,
  region: Region,
  span: u32,
) {
  require 0 <= start <= at < scenes.size
  require every i in 0..start { days_between(scenes[i].taken, scenes[at].taken) > span }
  require not is_after(best, scenes[at].taken)
  require is_unbeaten(fewest, best, scenes[..at], region, span)

  spec left = gaps_left(scenes[start..at + 1], region)
  claim if left < fewest {
    is_unbeaten(left, scenes[at].taken, scenes[..at + 1], region, span)
  } else {
    is_unbeaten(fewest, best, scenes[..at + 1], region, span)
  }

  // The new scene isn't fresh on an earlier day.
  prove every day: Date {
    if is_after(scenes[at].taken, day) {
      gaps_on(day, scenes[..at + 1], region, span) >= gaps_on(day, scenes[..at], region, span)
    }
  }

  // From its day on, every fresh scene is in the window.
  prove every day: Date {
    if not is_after(scenes[at].taken, day) { gaps_on(day, scenes[..at + 1], region, span) >= left }
  } by {
    fewer_leave_more_gaps(fresh_on(day, scenes[..at + 1], span), scenes[start..at + 1], region)
  }
}

proof fn sorting_keeps_the_gaps(sorted: [Scene], scenes: [Scene], region: Region, span: u32) {
  require every scene in scenes { sorted.has(scene) }
  claim every day: Date {
    gaps_on(day, sorted, region, span)
      <= gaps_on(day, scenes, region, span)
      <= gaps_left([], region)
  } by {
    fewer_leave_more_gaps(fresh_on(day, scenes, span), fresh_on(day, sorted, span), region)
    fewer_leave_more_gaps([], fresh_on(day, scenes, span), region)
  }
}

proof fn gaps_tell_the_covered_days(scenes: [Scene], region: Region, span: u32) {
  claim every day: Date {
    gaps_on(day, scenes, region, span) >= 0
      and (gaps_on(day, scenes, region, span) == 0) == covers(fresh_on(day, scenes, span), region)
  } by {
    no_gap_means_covered(fresh_on(day, scenes, span), region)
  }
}

proof fn best_share_is_the_limit(
  share: Percent,
  best: Date,
  scenes: [Scene],
  region: Region,
  span: u32,
) {
  require is_best_day(best, scenes, region, span)
  claim never_reach(share, scenes, region, span)
    == not reaches(share, fresh_on(best, scenes, span), region)
}
