// Why a command is refused, and the words that an order's reasons are given in.
import time { Date }
import ./grid { Scene }
import ./percent { Percent }

// A command that can't be done, and what to tell the user. It has changed nothing.
pub data Refused { message: Text }

// Each of an order's commands fails with one of these.
pub type Reason =
  | closed
  | complete
  | conflict(name: Text)
  | later_scene(newest: Scene)
  | already_past(today: Date)
  | not_kept
  | already_closed
  | nothing_covered
  | too_little(share: Percent, at_least: Percent)
  | not_closed

pub fn Reason.words(self) -> Text {
  match self {
    :closed => "the order is closed (resume opens it again)"
    :complete => "the order is complete"
    :conflict(name) => "two different scenes are named {name}"
    :later_scene(newest) => "scene {newest.name} is dated {newest.taken}"
    :already_past(today) => "the order's day is {today}"
    :not_kept => "the order holds no such scene"
    :already_closed => "the order is already closed"
    :nothing_covered => "no day has a covered cell (0.00%)"
    :too_little(share, at_least) => "the best day covers {share}%, which is less than {at_least}%"
    :not_closed => "the order isn't closed"
  }
}

// `attempt` is what the user asked for, such as "rewind to 2026-06-01". The words for a closed
// order and for a conflict stand without it.
pub fn Reason.refusing(self, attempt: Str) -> Refused {
  if self is :closed | :conflict(_) { return Refused { message: @words() } }
  Refused { message: "can't {attempt}: {@words()}" }
}
