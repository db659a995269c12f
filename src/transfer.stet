// The record of a chat that has changed hands.
import ./chat { Chat }

pub type Cause = agent | supervisor

// `load` is that of `from`, just before.
pub data Transfer {
  at: Moment,
  chat: Text,
  from: Text,
  to: Text?,
  cause: Cause,
  load: Int,
  waited: Duration?,
}

// `chat` is as it was just before.
pub fn Transfer.new(
  id: Str,
  chat: Chat,
  to: Text?,
  cause: Cause,
  load: Int,
  at: Moment,
) -> Transfer {
  :active(from, assigned_at) = chat.status else panic("only an active chat changes hands")

  // A message may be dated up to a minute ahead.
  waited = chat.rhythm.awaiting_since.map(since => max(at - max(since, assigned_at), 0s))
  Transfer { at, chat: id, from, to, cause, load, waited }
}
