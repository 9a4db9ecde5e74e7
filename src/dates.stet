// The rules for dates: how a day compares with an order's, and which scenes are fresh on it.
import time { Date, days_between }
import ./coverage { Coverage }
import ./grid { Region, Scene }

// A scene is fresh from the day that it was taken until `span` days later, which still counts.
pub fn is_fresh(scene: Scene, today: Date?, span: u32) -> Bool {
  today is some(day) and 0 <= days_between(scene.taken, day) <= span
}

// These two differ only when `today` is that very day. Both are false if the order has no day yet.
pub fn is_on_or_after(today: Date?, day: Date) -> Bool {
  today is some(now) and days_between(day, now) >= 0
}

pub fn is_after(today: Date?, day: Date) -> Bool {
  today is some(now) and days_between(day, now) > 0
}

pub spec fn fresh_on(today: Date?, scenes: [Scene], span: u32) -> [Scene] {
  scenes.filter(scene => today is some(day) and 0 <= days_between(scene.taken, day) <= span)
}

pub fn coverage_on(today: Date?, scenes: [Scene], region: Region, span: u32) -> Coverage {
  claim result.region == region and result.scenes == fresh_on(today, scenes, span)

  var coverage = Coverage.new(region)
  for scene in scenes {
    if is_fresh(scene, today, span) { coverage.add(scene) }
  }

  coverage
}

pub fn drop_too_old(edit coverage: Coverage, day: Date, span: u32) {
  coverage.retain(scene => days_between(scene.taken, day) <= span)
}

pub spec fn is_oldest_first(scenes: [Scene]) -> Bool {
  every j, scene in scenes {
    every i in 0..j { is_on_or_after(scene.taken, scenes[i].taken) }
  }
}

pub spec fn newest_day(scenes: [Scene]) -> Date? {
  claim every scene in scenes { is_on_or_after(result, scene.taken) }
  claim scenes.size == 0 or any scene in scenes { result == scene.taken }

  last = scenes.last() else return none
  before = newest_day(scenes[..scenes.size - 1])
  if is_on_or_after(before, last.taken) { before } else { last.taken }
}

// Moving on only ever takes scenes out of the fresh ones.
pub proof fn fresh_ones_age(today: Date?, day: Date, scenes: [Scene], span: u32) {
  require not is_after(today, day), every scene in scenes { is_on_or_after(today, scene.taken) }
  claim fresh_on(today, scenes, span).filter(scene => days_between(scene.taken, day) <= span)
    == fresh_on(day, scenes, span)
}
