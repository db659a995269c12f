// The times of a chat's latest messages, by which its pause and its delays are put right when one
// is posted late. It's apart from the chat's row, which is read whenever a load is added up.
import server/store
import ./attention { Pause }
import ./message { Message, max_overtaking, max_remembered }
import ./rhythm { Rhythm }

pub type Transcript {
  // What came of the messages that `recent` no longer has, or that an older build was sent.
  earlier: Rhythm?,
  recent: List<Message> = [],  // Oldest first.
}

pub Transcript is store.Row

pub fn Transcript.new(take earlier: Rhythm?) -> Transcript { Transcript { earlier } }

// Whether the message is neither a repeat nor left out.
fn Transcript.takes(self, message: Message) -> Bool {
  not @recent.has(message) and @recent.count(it => it.at > message.at) <= max_overtaking
}

// Whether it takes the message, and knows the time of each one that's as late or later.
pub fn Transcript.can_place(self, message: Message) -> Bool {
  @takes(message) and not (@earlier is some(rhythm) and message.at <= rhythm.latest_at())
}

pub fn Transcript.first_reply_after(self, at: Moment) -> Moment? {
  @recent.first_where(it => it.from == :agent and it.at > at)?.at
}

pub fn Transcript.first_question_from(self, at: Moment) -> Moment? {
  @recent.first_where(it => it.from == :customer and it.at >= at)?.at
}

// Returns false if it doesn't take the message.
pub fn Transcript.add(edit self, message: Message) -> Bool {
  if not @takes(message) { return false }
  @recent.insert(@recent.partition_point(it => it.goes_before(message)), message)
  if @recent.size > max_remembered { replay(edit @earlier, @recent.remove(0)) }
  true
}

// The pause that the messages would have given in the order of their times.
pub fn Transcript.pause(self) -> Pause {
  var rhythm = copy @earlier
  for message in @recent { replay(edit rhythm, message) }
  rhythm?.pause else panic("every chat has a customer's message")
}

// A chat begins with its customer's first message, so a reply from before that counts for nothing.
fn replay(edit so_far: Rhythm?, message: Message) {
  if edit so_far is some(rhythm) {
    match message.from {
      :customer => rhythm.hear_customer(message.at)
      :agent => rhythm.hear_agent(message.at)
    }
  } else if message.from == :customer {
    so_far = Rhythm(message.at)
  }
}
