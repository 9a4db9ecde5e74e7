part of order

proof fn filter_twice(
  scenes: [Scene],
  first: fn(Scene) -> Bool,
  second: fn(Scene) -> Bool,
  both: fn(Scene) -> Bool,
) {
  require every scene in scenes { both(scene) == (first(scene) and second(scene)) }
  claim scenes.filter(first).filter(second) == scenes.filter(both)

  if scenes.size > 0 { filter_twice(scenes[..scenes.size - 1], first, second, both) }
}

proof fn without_name(name: Str, today: Date?, kept: [Scene], region: Region, span: u32) {
  require never_cover(kept, region, span)

  spec rest = kept.filter(scene => scene.name != name)
  claim never_cover(rest, region, span)
  claim fresh_on(today, kept, span).filter(scene => scene.name != name)
    == fresh_on(today, rest, span)

  fewer_never_cover(rest, kept, region, span)
  filter_twice(
    kept,
    scene => scene.name != name,
    scene => is_fresh(scene, today, span),
    scene => scene.name != name and is_fresh(scene, today, span),
  )
  filter_twice(
    kept,
    scene => is_fresh(scene, today, span),
    scene => scene.name != name,
    scene => scene.name != name and is_fresh(scene, today, span),
  )
}

proof fn name_is_kept_once(name: Str, kept: [Scene]) {
  require have_different_names(kept), kept.any(scene => scene.name == name)
  claim kept.filter(scene => scene.name != name).size == kept.size - 1
}
