// One open chat, and the steps that it can take.
import server/store
import ./attention { Demand }
import ./names { Name }
import ./rhythm { Rhythm }

const work_seconds = 30

pub type Chat { pub readonly topic: Name, pub readonly rhythm: Rhythm }

pub Chat is store.Row
pub Chat is Equal

pub fn Chat.new(topic: Name, first_message_at: Moment) -> Chat {
  Chat { topic, rhythm: Rhythm(first_message_at) }
}

pub fn Chat.demand(self) -> Demand { attention.demand(work_seconds, @rhythm.pause) }

pub fn Chat.set_topic(edit self, topic: Name) { @topic = topic }

pub fn Chat.hear_customer(edit self, at: Moment) { @rhythm.hear_customer(at) }
