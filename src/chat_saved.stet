// How a chat is saved, and how one that an older build saved is read.
part of chat

pub Chat is store.Row {
  version = 2
  fn upgrade(take old: ChatV1) -> Chat {
    Chat {
      topic: ChatTopic { name: old.topic, named_at: old.topic_at, tied: old.tied_topics },
      settings: old.timing,
      rhythm: old.rhythm,
      place: Place { status: old.status, left_at: old.left_at, carry: old.carry },
      clocks: Clocks {
        heard_at: old.heard_at,
        wait_heard_at: old.wait_heard_at,
        put_off_until: old.put_off_until,
      },
    }
  }
}

// A chat as it was saved before its fields were grouped. Keep this while any data or backup has
// one.
type ChatV1 {
  topic: Name,
  topic_at: Moment? = none,
  tied_topics: List<Name> = [],
  timing: Settings,
  rhythm: Rhythm,
  status: Status,
  heard_at: Moment,
  wait_heard_at: Moment? = none,
  put_off_until: Moment? = none,
  left_at: Moment? = none,
  carry: Carry = Carry(),
}
  claim if @status is :parked(_, _) { not @rhythm.is_awaiting_reply() }
  claim if @status is :new | :returning(_) { @rhythm.is_awaiting_reply() }
  claim if @left_at is not none {
    @status is :returning(_) | :passed_on(_, _) and @rhythm.is_awaiting_reply()
  }

// The field got its saved name before chats could be passed on, when only a shift's end set it.
pub ChatV1 is store.Row { left_at as "shift_ended_at" }

test "a chat that an older build saved keeps every field" {
  start = Moment.epoch()
  var carry = Carry()
  carry.add(from: start, to: start + 7s, since: start, wait_heard_at: start + 2s)
  settings = Settings { work_seconds: 5, park_after_seconds: 10, urgent: true }
  chat = Chat.upgrade(ChatV1 {
    topic: "fraud",
    topic_at: start + 1s,
    tied_topics: ["billing"],
    timing: settings,
    rhythm: Rhythm(start),
    status: :returning("ana"),
    heard_at: start + 3s,
    wait_heard_at: start + 2s,
    put_off_until: start + 4s,
    left_at: start + 7s,
    carry,
  })

  expect chat.topic == ChatTopic { name: "fraud", named_at: start + 1s, tied: ["billing"] }
  expect chat.settings == settings and chat.rhythm == Rhythm(start)
  expect chat.place == Place { status: :returning("ana"), left_at: start + 7s, carry }
  expect chat.clocks
    == Clocks { heard_at: start + 3s, wait_heard_at: start + 2s, put_off_until: start + 4s }
}
