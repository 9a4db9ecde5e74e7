// The day on which an order's scenes cover the most.
part of order

spec fn gaps_on(day: Date, scenes: [Scene], region: Region, span: u32) -> Int {
  gaps_left(fresh_on(day, scenes, span), region)
}

// The day has a covered cell, every earlier day has fewer, and no later day has more.
spec fn is_best_day(day: Date, scenes: [Scene], region: Region, span: u32) -> Bool {
  gaps_on(day, scenes, region, span) < gaps_left([], region) and every other: Date {
    gaps_on(other, scenes, region, span)
      >= gaps_on(day, scenes, region, span) + Int(days_between(other, day) > 0)
  }
}

spec fn show_nothing(scenes: [Scene], region: Region, span: u32) -> Bool {
  every day: Date { gaps_on(day, scenes, region, span) == gaps_left([], region) }
}

data BestDay { day: Date, outstanding: Int }

// Returns none if no day has a covered cell. The cover only grows on a day when a scene was taken,
// so only those days are tried, and each scene is counted in and out just once.
fn best_day(scenes: [Scene], region: Region, span: u32) -> BestDay? {
  claim (result is none) == show_nothing(scenes, region, span)
  claim if result is some(best) {
    is_best_day(best.day, scenes, region, span)
      and best.outstanding == gaps_on(best.day, scenes, region, span)
      and any scene in scenes { scene.taken == best.day }
  }

  oldest_first = scenes.sorted_by(scene => scene.taken)
  var fresh = Window.new(region, oldest_first)
  var best: Date? = none, fewest = fresh.outstanding()
  for scene in oldest_first {
    fresh.add_next()
    while not is_fresh(oldest_first[fresh.start], scene.taken, span) { fresh.drop_first() }
    if fresh.outstanding() < fewest {
      best = scene.taken
      fewest = fresh.outstanding()
    }
  }

  BestDay { day: try best, outstanding: fewest }
}
