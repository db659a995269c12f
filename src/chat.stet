// One open chat, and the steps that it can take.
import server/store
import ./attention { Demand }
import ./names { Name }
import ./rhythm { Rhythm }

const work_seconds = 30

pub type Status = new | active(agent: Text)

pub type Chat { pub readonly topic: Name, pub readonly rhythm: Rhythm, pub readonly status: Status }
  claim if @status is :new { @rhythm.is_awaiting_reply() }

pub Chat is store.Row
pub Chat is Equal

pub fn Chat.new(topic: Name, first_message_at: Moment) -> Chat {
  Chat { topic, rhythm: Rhythm(first_message_at), status: :new }
}

pub fn Chat.demand(self) -> Demand { attention.demand(work_seconds, @rhythm.pause) }

pub fn Chat.agent(self) -> Text? {
  match @status {
    :new => none
    :active(agent) => agent
  }
}

// What the chat adds to its agent's load.
pub fn Chat.weight(self) -> Size {
  match @status {
    :new => 0
    :active(_) => @demand()
  }
}

pub fn Chat.is_in_line(self) -> Bool { @status is :new }

pub fn Chat.set_topic(edit self, topic: Name) { @topic = topic }

pub fn Chat.hear_customer(edit self, at: Moment) { @rhythm.hear_customer(at) }

// Returns how long the customer waited, if this message answers them.
pub fn Chat.hear_agent(edit self, at: Moment) -> Duration? {
  require not @is_in_line()

  @rhythm.hear_agent(at)
}

pub fn Chat.assign(edit self, agent: Str) {
  require @is_in_line()

  @status = :active(agent)
}
