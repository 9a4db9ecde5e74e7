// The order's file. It holds the scenes and not the cells' states, so the two can't disagree.
import json { Json }
import time { Date }
import ./grid { Region, Scene, SceneName }
import ./order { Order, RestoreError }

data SavedOrder {
  span: u32,
  today: Date?,
  region: Region,
  scenes: List<Scene>,
  offered: List<SceneName>?,  // the names in a closed order's delivery
}

SavedOrder is Json { is_saved = true }

pub data Unreadable { reason: Text }

pub fn encode(saving: Order) -> Text {
  json.encode(SavedOrder {
    span: saving.span,
    today: saving.today,
    region: saving.coverage.region,
    scenes: saving.kept,
    offered: saving.offer.map(offer => offer.delivery.scenes.map(scene => copy scene.name)),
  })
}

pub fn decode(contents: [u8]) -> Order {
  SavedOrder { span, today, region, scenes, offered } = json.decode_saved<SavedOrder>(
    contents
  ) catch e {
    fail Unreadable { reason: "{e}" }
  }

  {
    var restored = Order.restore(region, span, today, scenes)
    if offered is some(names) { restored.restore_offer(scenes_named(names, restored.kept)) }
    restored
  } catch RestoreError(e) {
    fail Unreadable { reason: e.message }
  }
}

fn scenes_named(names: [SceneName], kept: [Scene]) -> List<Scene> {
  claim succeeds == every name in names {
    any scene in kept { scene.name == name }
  }

  claim if succeeds {
    result.size == names.size
      and every at, scene in result { kept.has(scene) and scene.name == names[at] }
  }

  var by_name = Map<Str, read Scene>(), found = List<Scene>()
  for scene in kept { by_name[scene.name] = scene }
  for name in names {
    found.push(by_name.get(name) else fail RestoreError.wrong_offer)
  }

  found
}

// An order that's saved and loaded is the same order.
pub proof fn reads_back(saving: Order) {
  claim decode(encode(saving)).span == saving.span
  claim decode(encode(saving)).today == saving.today
  claim decode(encode(saving)).kept == saving.kept
  claim decode(encode(saving)).coverage.region == saving.coverage.region
  claim decode(encode(saving)).coverage.scenes == saving.coverage.scenes
  claim decode(encode(saving)).is_closed() == saving.is_closed()
  claim decode(encode(saving)).offer?.day == saving.offer?.day
  claim decode(encode(saving)).offer?.delivery.scenes == saving.offer?.delivery.scenes

  if saving.offer is some(offer) {
    names = offer.delivery.scenes.map(scene => copy scene.name)
    prove every name in names {
      any scene in saving.kept { scene.name == name }
    }

    prove scenes_named(names, saving.kept) succeeds
    prove every at, scene in offer.delivery.scenes { scenes_named(names, saving.kept)[at] == scene }
    prove scenes_named(names, saving.kept) == offer.delivery.scenes
  }
}
