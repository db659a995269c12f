// What a chat's topic says about it.
import json { Json }
import ./attention { WorkSeconds }

pub type SilenceSeconds = Int where 10 <= it <= 86_400

// Supervisors set these.
pub data Timing is Json { work_seconds: WorkSeconds, park_after_seconds: SilenceSeconds }

pub fn Timing.park_after(self) -> Duration { Duration.from_seconds(@park_after_seconds) }

pub data Topic { timing: Timing }

pub const unknown = Topic { timing: Timing { work_seconds: 30, park_after_seconds: 180 } }
