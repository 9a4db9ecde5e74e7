// What a feed has to say about a scene that didn't simply count.
import ./grid { Scene }

pub type NoticeKind =
  | skipped_repeat            // It's the same as a kept scene, or an earlier one in the feed.
  | skipped_after_completion  // The order was complete before the feed, or before the scene's day.
  | kept_too_old              // It doesn't count on the order's day, but may still be delivered.

pub data Notice { name: Text, kind: NoticeKind }

pub fn notices_for(scenes: [Scene], kind: NoticeKind) -> List<Notice> {
  scenes.map(scene => Notice { name: scene.name, kind })
}
