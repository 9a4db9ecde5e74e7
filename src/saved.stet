// The order's file. It holds the scenes and not the cells' states, so the two can't disagree.
import json { Json }
import time { Date }
import ./grid { Region, Scene }
import ./order { Order }

data SavedOrder { span: u32, today: Date?, region: Region, scenes: List<Scene> }

SavedOrder is Json { is_saved = true }

pub data Unreadable { reason: Text }

pub fn encode(saving: Order) -> Text {
  json.encode(SavedOrder {
    span: saving.span,
    today: saving.today,
    region: saving.coverage.region,
    scenes: saving.kept,
  })
}

pub fn decode(contents: [u8]) -> Order {
  SavedOrder { span, today, region, scenes } = json.decode_saved<SavedOrder>(contents) catch e {
    fail Unreadable { reason: "{e}" }
  }

  Order.restore(region, span, today, scenes) catch e { fail Unreadable { reason: e.message } }
}

// An order that's saved and loaded is the same order.
pub proof fn reads_back(saving: Order) {
  claim decode(encode(saving)).span == saving.span
  claim decode(encode(saving)).today == saving.today
  claim decode(encode(saving)).kept == saving.kept
  claim decode(encode(saving)).coverage.region == saving.coverage.region
  claim decode(encode(saving)).coverage.scenes == saving.coverage.scenes
}
