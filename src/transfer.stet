// The record of a chat that has changed hands.

pub type Cause = agent | supervisor | unanswered

// `load` is that of `from`, just before.
pub data Transfer {
  at: Moment,
  chat: Text,
  from: Text,
  to: Text?,
  cause: Cause,
  load: Int,
  waited: Duration?,
}
