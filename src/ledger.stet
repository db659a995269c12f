// The delays that a chat has put in the report since its agent got it, so that a message that's
// posted late can correct them. This mends only the wait that the message falls in. Working them
// all out again would let in the late messages that mustn't count.
import server/store
import ./delays { Filing, Wait }
import ./message { Message, max_overtaking }
import ./transcript { Transcript }

data Filed { wait: Wait, filing: Filing }

pub data Correction { filing: Filing, wrong: Duration, right: Duration }

// A late message can correct one delay, and bring another to light. It never takes one away.
pub data Revision { corrected: Correction? = none, found: Wait? = none }

pub type Ledger {
  agent: Text,
  assigned_at: Moment,

  // The assignment, or an earlier agent's reply that was dated after it. That reply isn't this
  // agent's to be counted for.
  corrects_from: Moment,
  filed: List<Filed> = [],  // In the order of the replies.
}

pub Ledger is store.Row
pub Ledger is Equal

// `agent_at` is the time of the latest reply that was posted before the assignment.
pub fn Ledger.new(agent: Str, assigned_at: Moment, agent_at: Moment?) -> Ledger {
  Ledger { agent, assigned_at, corrects_from: max(assigned_at, agent_at else assigned_at) }
}

pub fn Ledger.is_for(self, agent: Str, assigned_at: Moment) -> Bool {
  @agent == agent and @assigned_at == assigned_at
}

pub fn Ledger.file(edit self, wait: Wait, filing: Filing) {
  place = @filed.partition_point(it => it.wait.replied_at < wait.replied_at)
  @filed.insert(place, Filed { wait, filing })
  if @filed.size > max_overtaking { _ = @filed.remove(0) }
}

// This comes before the message is added to the transcript.
pub fn Ledger.revise(edit self, message: Message, transcript: Transcript) -> Revision {
  if message.at < @corrects_from or not transcript.can_place(message) { return Revision {} }
  match message.from {
    :customer =>
      @hear_question(message.at, transcript.first_reply_after(message.at) else return Revision {})
    :agent => @hear_reply(message.at, transcript.first_question_from(message.at))
  }
}

fn Ledger.hear_question(edit self, at: Moment, replied_at: Moment) -> Revision {
  wait = Wait { asked_at: at, replied_at, delay: replied_at - at }
  edit filed = @filed.first_where(it => it.wait.replied_at == replied_at)
    else return Revision { found: wait }

  if filed.wait.asked_at <= at { return Revision {} }
  Revision { corrected: filed.correct(wait) }
}

fn Ledger.hear_reply(edit self, at: Moment, next_question_at: Moment?) -> Revision {
  edit filed = @filed.first_where(it => it.wait.asked_at < at < it.wait.replied_at)
    else return Revision {}

  Wait { asked_at, replied_at, delay } = filed.wait
  answered = Wait { asked_at, replied_at: at, delay: delay - (replied_at - at) }

  // If the customer wrote again in between, the later reply still has a delay, and keeps its
  // filing.
  if next_question_at is some(again_at) and again_at < replied_at {
    rest = Wait { asked_at: again_at, replied_at, delay: replied_at - again_at }
    return Revision { corrected: filed.correct(rest), found: answered }
  }

  Revision { corrected: filed.correct(answered) }
}

fn Filed.correct(edit self, wait: Wait) -> Correction {
  wrong = replace(edit @wait, wait)
  Correction { filing: @filing, wrong: wrong.delay, right: wait.delay }
}
