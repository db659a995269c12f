// The times of a chat's latest messages, by which its pause and its delays are put right when one
// is posted late. It's apart from the chat's row, which is read whenever a load is added up.
import server/store
import ./attention { Pause }
import ./rhythm { Rhythm }

// A message that more than this many later ones have overtaken is left out.
pub const max_overtaking = 50

pub type Sender = customer | agent

pub data Entry { at: Moment, from: Sender }

// In a tie, the customer's goes first.
fn Entry.goes_before(self, other: Entry) -> Bool {
  @at < other.at or (@at == other.at and @from == :customer and other.from == :agent)
}

pub type Transcript {
  // What came of the messages that `recent` no longer has, or that an older build was sent.
  earlier: Rhythm?,
  recent: List<Entry> = [],  // Oldest first.
}

pub Transcript is store.Row

pub fn Transcript.new(take earlier: Rhythm?) -> Transcript { Transcript { earlier } }

// Whether the message is neither a repeat nor left out.
fn Transcript.takes(self, entry: Entry) -> Bool {
  not @recent.has(entry) and @recent.count(it => it.at > entry.at) <= max_overtaking
}

// Whether it takes the message, and knows the time of each one that's as late or later.
pub fn Transcript.can_place(self, entry: Entry) -> Bool {
  @takes(entry) and not (@earlier is some(rhythm) and entry.at <= rhythm.latest_at())
}

pub fn Transcript.first_reply_after(self, at: Moment) -> Moment? {
  @recent.first_where(it => it.from == :agent and it.at > at)?.at
}

pub fn Transcript.first_question_from(self, at: Moment) -> Moment? {
  @recent.first_where(it => it.from == :customer and it.at >= at)?.at
}

// Returns false if it doesn't take the message.
pub fn Transcript.add(edit self, entry: Entry) -> Bool {
  if not @takes(entry) { return false }
  @recent.insert(@recent.partition_point(it => it.goes_before(entry)), entry)

  // The one more is for a reply that's tied with a late question.
  if @recent.size > max_overtaking + 1 { replay(edit @earlier, @recent.remove(0)) }
  true
}

// The pause that the messages would have given in the order of their times.
pub fn Transcript.pause(self) -> Pause {
  var rhythm = copy @earlier
  for entry in @recent { replay(edit rhythm, entry) }
  rhythm?.pause else panic("every chat has a customer's message")
}

// A chat begins with its customer's first message, so a reply from before that counts for nothing.
fn replay(edit so_far: Rhythm?, entry: Entry) {
  if edit so_far is some(rhythm) {
    match entry.from {
      :customer => rhythm.hear_customer(entry.at)
      :agent => { _ = rhythm.hear_agent(entry.at) }
    }
  } else if entry.from == :customer {
    so_far = Rhythm(entry.at)
  }
}
