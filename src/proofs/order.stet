part of order

// Until the next scene is taken, the fresh scenes are among the held ones, which leave a gap.
proof fn cannot_complete_before(
  next: Date,
  start: Order,
  offered: [Scene],
  held: [Scene],
  today: Date?,
) {
  require missed_no_day(start, offered, today), not covers(held, start.coverage.region)
  require every scene in start.coverage.scenes + offered {
    days_between(next, scene.taken) >= 0
      or (has_reached(today, scene.taken)
        and if is_fresh(scene, today, start.span) { held.has(scene) })
  }

  claim missed_no_day(start, offered, next)

  prove every day: Date {
    if has_passed(next, day) and not has_passed(today, day) {
      not covers(fresh_on(day, start.coverage.scenes + offered, start.span), start.coverage.region)
    }
  } by {
    prove every scene in fresh_on(day, start.coverage.scenes + offered, start.span) {
      held.has(scene)
    }
  }
}
