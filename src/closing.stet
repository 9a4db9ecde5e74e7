// Closing an order on the day when its scenes covered the most, and opening it again.
part of order

spec fn gaps_on(day: Date, scenes: [Scene], region: Region, span: u32) -> Int {
  gaps_left(fresh_on(day, scenes, span), region)
}

// The day has a covered cell, every earlier day has fewer, and no later day has more.
spec fn is_best_day(day: Date, scenes: [Scene], region: Region, span: u32) -> Bool {
  gaps_on(day, scenes, region, span) < gaps_left([], region) and every other: Date {
    gaps_on(other, scenes, region, span)
      >= gaps_on(day, scenes, region, span) + Int(days_between(other, day) > 0)
  }
}

spec fn show_nothing(scenes: [Scene], region: Region, span: u32) -> Bool {
  every day: Date { gaps_on(day, scenes, region, span) == gaps_left([], region) }
}

data BestDay { day: Date, outstanding: Int }

// Returns none if no day has a covered cell. The cover only grows on a day when a scene was taken,
// so only those days are tried, and each scene is counted in and out just once.
fn best_day(scenes: [Scene], region: Region, span: u32) -> BestDay? {
  claim (result is none) == show_nothing(scenes, region, span)
  claim if result is some(best) {
    is_best_day(best.day, scenes, region, span)
      and best.outstanding == gaps_on(best.day, scenes, region, span)
      and any scene in scenes { scene.taken == best.day }
  }

  oldest_first = scenes.sorted_by(scene => scene.taken)
  var fresh = Window.new(region, oldest_first)
  var best: Date? = none, fewest = fresh.outstanding()
  proof nothing_is_unbeaten(oldest_first[..0], region, span)
  for at, scene in oldest_first {
    invariant fresh.region == region and fresh.scenes == oldest_first and fresh.end == at
    invariant every i in 0..fresh.start {
      days_between(oldest_first[i].taken, oldest_first[at - 1].taken) > span
    }

    invariant is_unbeaten(fewest, best, oldest_first[..at], region, span)
    invariant if best is some(day) {
      gaps_on(day, scenes, region, span) <= fewest < gaps_left([], region)
        and any earlier in oldest_first[..at] { earlier.taken == day }
    } else {
      fewest == gaps_left([], region)
    }

    fresh.add_next()
    while not is_fresh(oldest_first[fresh.start], scene.taken, span) {
      invariant fresh.region == region and fresh.scenes == oldest_first
      invariant fresh.start <= at and fresh.end == at + 1
      invariant every i in 0..fresh.start {
        days_between(oldest_first[i].taken, scene.taken) > span
      }

      fresh.drop_first()
    }

    proof one_more_scene(oldest_first, fresh.start, at, fewest, best, region, span)
    if fresh.outstanding() < fewest {
      proof fewer_leave_more_gaps(
        oldest_first[fresh.start..at + 1],
        fresh_on(scene.taken, scenes, span),
        region,
      )
      best = scene.taken
      fewest = fresh.outstanding()
    }
  }

  proof sorting_keeps_the_gaps(oldest_first, scenes, region, span)
  prove is_unbeaten(fewest, best, scenes, region, span)
  BestDay { day: try best, outstanding: fewest }
}

// What the customer gets if an order is closed: its best day, and the scenes to deliver.
pub type Offer { pub readonly day: Date, pub readonly delivery: Coverage }

// The chosen scenes are fresh on the best day, cover as much as all that are, and are all needed.
spec fn is_offer(day: Date, chosen: [Scene], kept: [Scene], region: Region, span: u32) -> Bool {
  is_best_day(day, kept, region, span)
    and (every scene in chosen {
      kept.has(scene) and 0 <= days_between(scene.taken, day) <= span
    })
    and gaps_left(chosen, region) == gaps_on(day, kept, region, span)
    and are_all_needed(chosen, region)
}

// What the customer and the desk are promised of a closed order, whatever the best day's rule is.
pub proof fn closed_order_offers_the_most(order: Order, chosen: [Scene]) {
  require order.is_closed(), every scene in chosen { order.kept.has(scene) }
  require every a in chosen {
    every b in chosen { a.taken.day_number() - b.taken.day_number() <= order.span }
  }

  spec delivered = order.shown().scenes
  claim not order.is_complete() and not covers(delivered, order.coverage.region)
  claim order.shown().region == order.coverage.region
  claim are_all_needed(delivered, order.coverage.region)
  claim every a in delivered {
    order.kept.has(a)
      and every b in delivered { a.taken.day_number() - b.taken.day_number() <= order.span }
  }

  claim gaps_left(delivered, order.coverage.region) <= gaps_left(chosen, order.coverage.region)

  open_order_has_nothing_to_deliver(order, delivered)
  if newest_day(chosen) is some(day) {
    fewer_leave_more_gaps(chosen, fresh_on(day, order.kept, order.span), order.coverage.region)
    prove gaps_left(delivered, order.coverage.region)
      <= gaps_on(day, order.kept, order.coverage.region, order.span)
  }
}

// The delivery shows just the cells that are covered on the best day, and not merely as many.
pub proof fn offer_loses_no_cell(order: Order, offer: Offer) {
  require order.offer is some(its_offer) and identical(its_offer, offer)

  spec fresh = fresh_on(offer.day, order.kept, order.span)
  claim show_all_of(offer.delivery.scenes, fresh, order.coverage.region)

  compare_gaps(fresh, offer.delivery.scenes, order.coverage.region)
}

// Returns none if no day has a covered cell.
pub fn Order.best_offer(self) -> Offer? {
  claim (result is none) == show_nothing(@kept, @coverage.region, @span)
  claim if result is some(offer) {
    offer.delivery.region == @coverage.region
      and is_on_or_after(@today, offer.day)
      and is_offer(offer.day, offer.delivery.scenes, @kept, @coverage.region, @span)
  }

  best = try best_day(@kept, @coverage.region, @span)
  var chosen = coverage_on(best.day, @kept, @coverage.region, @span)
  spec fresh = chosen.scenes
  delivery.narrow(edit chosen)
  proof compare_gaps(chosen.scenes, fresh, @coverage.region)
  Offer { day: best.day, delivery: chosen }
}

pub fn Offer.share(self) -> Percent {
  spec ordered = gaps_left([], @delivery.region)
  spec covered = ordered - gaps_left(@delivery.scenes, @delivery.region)
  claim result.hundredths * ordered <= covered * 10_000 < (result.hundredths + 1) * ordered

  counts = @delivery.counts()
  Percent.of_whole(counts.covered, counts.covered + counts.outstanding)
}

pub fn Order.is_closed(self) -> Bool { @offer is not none }

// The cells and scenes to report, which for a closed order are those of its delivery.
pub fn Order.shown(self) -> read Coverage {
  if @offer is some(offer) { offer.delivery } else { @coverage }
}

fn Order.refuse_if_closed(self) {
  if @is_closed() { fail Reason.closed }
}

pub fn Order.close(edit self, at_least: Percent) {
  claim fails
    == ((old self).is_complete()
      or (old self).is_closed()
      or never_reach(at_least, old @kept, old @coverage.region, old @span))
  claim if fails {
    identical(self, old self)
  } else {
    @offer is some(offer) and reaches(at_least, offer.delivery.scenes, @coverage.region)
  }

  claim differ_only_in_offer(self, old self)

  if @is_complete() { fail Reason.complete }
  if @is_closed() { fail Reason.already_closed }
  offer = @best_offer() else fail Reason.nothing_covered
  share = offer.share()
  proof best_share_is_the_limit(at_least, offer.day, @kept, @coverage.region, @span)
  if share.hundredths < at_least.hundredths { fail Reason.too_little(share, at_least) }
  @offer = offer
}

// The scenes cover some of the ordered cells, and no less than this share of them.
spec fn reaches(share: Percent, scenes: [Scene], region: Region) -> Bool {
  ordered = gaps_left([], region)
  covered = ordered - gaps_left(scenes, region)
  covered > 0 and covered * 10_000 >= share.hundredths * ordered
}

spec fn never_reach(share: Percent, scenes: [Scene], region: Region, span: u32) -> Bool {
  every day: Date { not reaches(share, fresh_on(day, scenes, span), region) }
}

pub fn Order.resume(edit self) {
  claim succeeds == (old self).is_closed()
  claim not @is_closed() and differ_only_in_offer(self, old self)

  if not @is_closed() { fail Reason.not_closed }
  @offer = none
}

pub spec fn differ_only_in_offer(a: Order, b: Order) -> Bool {
  a.span == b.span and a.today == b.today and a.kept == b.kept and identical(a.coverage, b.coverage)
}
