// What a chat's topic says about it.
import json { Json }
import server/store
import ./attention { WorkSeconds }

pub type SilenceSeconds = Int where 10 <= it <= 86_400
pub type AnswerSeconds = Int where 10 <= it <= 86_400

// Supervisors set these.
pub data Settings is Json {
  work_seconds: WorkSeconds,
  park_after_seconds: SilenceSeconds,
  answer_within_seconds: AnswerSeconds? = none,  // Without it, no chat is passed on by itself.
  urgent: Bool = false,
}

pub fn Settings.park_after(self) -> Duration { Duration.from_seconds(@park_after_seconds) }

pub type Percent = Int where 0 <= it <= 100

// `return_percent` is how many of its parked customers came back while room was kept for them.
pub data Topic { settings: Settings, return_percent: Percent }

// The settings were first saved under this name, when they were all about time.
pub Topic is store.Row { settings as "timing" }

pub const unknown = Topic {
  settings: Settings { work_seconds: 30, park_after_seconds: 180 },
  return_percent: 50,
}

// Moves the estimate a tenth of the way to the latest outcome. Rounding the step down stops it at
// 9 or 91, so a return is never taken to be impossible or certain.
pub fn Topic.learn(edit self, has_returned: Bool) {
  outcome = if has_returned { 100 } else { 0 }
  @return_percent += (outcome - @return_percent) / 10
}

test "a run of one outcome never makes the other impossible" {
  (has_returned, settled) = each((true, 91), (false, 9))
  var topic = unknown
  for _ in 0..100 { topic.learn(has_returned) }
  expect topic.return_percent == settled
}
