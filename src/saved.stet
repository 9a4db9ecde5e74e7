// The order's file. It holds the scenes and not the cells' states, so the two can't disagree.
import json { Json }
import time { Date }
import ./grid { Region, Scene, SceneName }
import ./order { Order, scenes_named }

data SavedOrder {
  span: u32,
  today: Date?,
  region: Region,
  scenes: List<Scene>,
  offered: List<SceneName>?,  // the names of the scenes in a closed order's offer
}

SavedOrder is Json { is_saved = true }

pub data Unreadable { reason: Text }

pub fn encode(saving: Order) -> Text {
  json.encode(SavedOrder {
    span: saving.span,
    today: saving.today,
    region: saving.coverage.region,
    scenes: saving.kept,
    offered: saving.offer.map(offer => offer.delivery.scenes.map(scene => copy scene.name)),
  })
}

pub fn decode(contents: [u8]) -> Order {
  SavedOrder { span, today, region, scenes, offered } = json.decode_saved<SavedOrder>(
    contents
  ) catch e {
    fail Unreadable { reason: "{e}" }
  }

  Order.restore(region, span, today, scenes, offered) catch e {
    fail Unreadable { reason: e.message }
  }
}

// An order that's saved and loaded is the same order.
pub proof fn reads_back(saving: Order) {
  claim decode(encode(saving)).span == saving.span
  claim decode(encode(saving)).today == saving.today
  claim decode(encode(saving)).kept == saving.kept
  claim decode(encode(saving)).coverage.region == saving.coverage.region
  claim decode(encode(saving)).coverage.scenes == saving.coverage.scenes
  claim decode(encode(saving)).is_closed() == saving.is_closed()
  claim decode(encode(saving)).offer?.day == saving.offer?.day
  claim decode(encode(saving)).offer?.delivery.scenes == saving.offer?.delivery.scenes

  if saving.offer is some(offer) {
    names = offer.delivery.scenes.map(scene => copy scene.name)
    prove every name in names {
      any scene in saving.kept { scene.name == name }
    }

    prove scenes_named(names, saving.kept) succeeds
    prove every at, scene in offer.delivery.scenes { scenes_named(names, saving.kept)[at] == scene }
    prove scenes_named(names, saving.kept) == offer.delivery.scenes
  }
}
