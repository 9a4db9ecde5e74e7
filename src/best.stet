// The day on which an order's scenes cover the most, and what it could deliver from that day.
part of order

spec fn gaps_on(day: Date, scenes: [Scene], region: Region, span: u32) -> Int {
  gaps_left(fresh_on(day, scenes, span), region)
}

// The day has a covered cell, every earlier day has fewer, and no later day has more.
spec fn is_best_day(day: Date, scenes: [Scene], region: Region, span: u32) -> Bool {
  gaps_on(day, scenes, region, span) < gaps_left([], region) and every other: Date {
    gaps_on(other, scenes, region, span)
      >= gaps_on(day, scenes, region, span) + Int(days_between(other, day) > 0)
  }
}

spec fn show_nothing(scenes: [Scene], region: Region, span: u32) -> Bool {
  every day: Date { gaps_on(day, scenes, region, span) == gaps_left([], region) }
}

data BestDay { day: Date, outstanding: Int }

// Returns none if no day has a covered cell. The cover only grows on a day when a scene was taken,
// so only those days are tried, and each scene is counted in and out just once.
fn best_day(scenes: [Scene], region: Region, span: u32) -> BestDay? {
  claim (result is none) == show_nothing(scenes, region, span)
  claim if result is some(best) {
    is_best_day(best.day, scenes, region, span)
      and best.outstanding == gaps_on(best.day, scenes, region, span)
      and any scene in scenes { scene.taken == best.day }
  }

  oldest_first = scenes.sorted_by(scene => scene.taken)
  var fresh = Window.new(region, oldest_first)
  var best: Date? = none, fewest = fresh.outstanding()
  for scene in oldest_first {
    fresh.add_next()
    while not is_fresh(oldest_first[fresh.start], scene.taken, span) { fresh.drop_first() }
    if fresh.outstanding() < fewest {
      best = scene.taken
      fewest = fresh.outstanding()
    }
  }

  BestDay { day: try best, outstanding: fewest }
}

// What the customer gets if an order is closed: its best day, and the scenes to deliver.
pub type Offer { pub readonly day: Date, pub readonly delivery: Coverage }

// The chosen scenes are fresh on the best day, cover as much as all that are, and are all needed.
spec fn is_offer(day: Date, chosen: [Scene], kept: [Scene], region: Region, span: u32) -> Bool {
  is_best_day(day, kept, region, span)
    and (every scene in chosen {
      kept.has(scene) and 0 <= days_between(scene.taken, day) <= span
    })
    and gaps_left(chosen, region) == gaps_on(day, kept, region, span)
    and are_all_needed(chosen, region)
}

// Returns none if no day has a covered cell.
pub fn Order.best_offer(self) -> Offer? {
  claim (result is none) == show_nothing(@kept, @coverage.region, @span)
  claim if result is some(offer) {
    offer.delivery.region == @coverage.region
      and has_reached(@today, offer.day)
      and is_offer(offer.day, offer.delivery.scenes, @kept, @coverage.region, @span)
  }

  best = try best_day(@kept, @coverage.region, @span)
  var chosen = coverage_on(best.day, @kept, @coverage.region, @span)
  delivery.narrow(edit chosen)
  Offer { day: best.day, delivery: chosen }
}

pub fn Offer.share(self) -> Percent {
  counts = @delivery.counts()
  Percent.of_whole(counts.covered, counts.covered + counts.outstanding)
}
