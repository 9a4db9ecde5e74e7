// Sorts out scenes that share a name. A repeat is the same scene again, and a conflict is another.
import ./grid { Scene, have_different_names }
import ./notice { Notice }
import ./refusal { Reason }

pub fn has_repeated_name(scenes: [Scene]) -> Bool {
  claim result == not have_different_names(scenes)

  var names = Set<Str>()
  for at, scene in scenes {
    invariant every name in names { scenes[..at].any(earlier => earlier.name == name) }

    if names.has(scene.name) { return true }
    names.add(scene.name)
  }

  false
}

// A fed scene has the name of a different one, which is kept or fed too.
pub spec fn has_conflict(kept: [Scene], fed: [Scene]) -> Bool {
  any scene in fed {
    (any other in kept { other.name == scene.name and other != scene })
      or any other in fed { other.name == scene.name and other != scene }
  }
}

// Splits the fed scenes into the new ones and those that repeat a kept or an earlier one.
pub fn without_repeats(kept: [Scene], fed: [Scene]) -> (List<Scene>, List<Notice>) {
  proved require have_different_names(kept)
  claim fails == has_conflict(kept, fed)
  claim if succeeds { have_different_names(result.0) }
  claim if succeeds {
    every scene in result.0 {
      every other in kept { other.name != scene.name }
    }
  }

  claim if succeeds {
    every scene in result.0 { fed.has(scene) }
  }

  claim if succeeds {
    every scene in fed { kept.has(scene) or result.0.has(scene) }
  }

  var known = Map<Str, read Scene>(), arrivals = List<Scene>(), repeats = List<Notice>()
  for at, scene in kept {
    invariant every name, seen in known { seen.name == name and kept.has(seen) }
    invariant every earlier in kept[..at] {
      known.get(earlier.name) is some(seen) and seen == earlier
    }

    known[scene.name] = scene
  }

  for at, scene in fed {
    invariant every name, seen in known {
      seen.name == name and (kept.has(seen) or arrivals.has(seen))
    }

    invariant every other in kept { known.get(other.name) is some(seen) and seen == other }
    invariant every other in fed[..at] { known.get(other.name) is some(seen) and seen == other }
    invariant every other in arrivals { fed[..at].has(other) }
    invariant have_different_names(arrivals)
    invariant every arrival in arrivals {
      every other in kept { other.name != arrival.name }
    }

    if known.get(scene.name) is some(namesake) {
      if namesake != scene { fail Reason.conflict(scene.name) }
      repeats.push(Notice { name: scene.name, kind: :skipped_repeat })
    } else {
      known[scene.name] = scene
      arrivals.push(scene)
    }
  }

  (arrivals, repeats)
}
