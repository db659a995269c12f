// What the scenes share. They run the real server on a simulated network, disk and clock.
import json
import time
import server/scenarios { Reply, TestClient, as_user, kill, start, wait }
import ../main

// The server and its clock.

pub const token_settings: List<Text> = [
  "SUPERVISOR_TOKENS=sol:supervisor-token-for-tests",
  "CHAT_SYSTEM_TOKENS=chat:chat-system-token-for-tests",
]

pub fn with_server(scene: fn()) { scenarios.run(main.main, settings: token_settings, scene) }

// Kills the server, and returns when it came back.
pub fn stop_for(outage: Duration) -> Moment {
  kill()
  wait(outage)
  start([])
  Clock.now()
}

pub fn wait_until(time: Moment) {
  if time > Clock.now() { wait(time - Clock.now()) }
}

// Until then, the timer leaves active chats alone, in case the chat system has messages to retry.
pub fn wait_out_start() { wait(1m) }

// Callers.

pub fn with_key(name: Str, key: Str) -> TestClient {
  as_user(name).with_header("authorization", "Bearer {key}")
}

pub fn supervisor() -> TestClient { with_key("sol", "supervisor-token-for-tests") }
pub fn chat_system() -> TestClient { with_key("chat", "chat-system-token-for-tests") }

// What a supervisor does.

pub fn hire(name: Str, limit: Int = 100) -> TestClient {
  added = supervisor().post("/agents", json.object().put("id", name).put("limit", limit).finish())
  with_key(name, added.text_at("key"))
}

pub fn set_limit(agent: Str, limit: Int) -> Reply {
  supervisor().put("/agents/{agent}/limit", json.object().put("limit", limit).finish())
}

// A setting that's none is left out of the request.
pub fn set_topic(
  id: Str,
  work: Int = 30,
  park_after: Int = 180,
  answer_within: Int? = none,
  urgent: Bool? = none,
  status: Int = 200,
) -> Reply {
  var body = json.object().put("work_seconds", work).put("park_after_seconds", park_after)
  if answer_within is some(seconds) { body = body.put("answer_within_seconds", seconds) }
  if urgent is some(is_urgent) { body = body.put("urgent", is_urgent) }

  reply = supervisor().put("/topics/{id}", body.finish())
  expect reply.status() == status
  if status == 200 {
    expect json.parse(reply.body).at("answer_within_seconds").opt_int() == answer_within
    expect reply.json_at("urgent") == "{urgent else false}"
  }

  reply
}

// What the chat system does.

pub fn message(sender: Str, at: Moment, topic: Str = "general") -> Text {
  json.object().put("from", sender).put("at", at).put("topic", topic).finish()
}

// Posts a message at once, even if it's dated ahead.
pub fn posts(sender: Str, chat: Str, at: Moment, topic: Str = "general") -> Reply {
  chat_system().post("/chats/{chat}/messages", message(sender, at, topic))
}

// Waits until that time, unless it has passed, and posts a message that's dated then.
pub fn writes_at(sender: Str, chat: Str, at: Moment, topic: Str = "general") -> Reply {
  wait_until(at)
  posts(sender, chat, at, topic)
}

// Each message is a second after the last, so that no two are tied.
pub fn writes(sender: Str, chat: Str, topic: Str = "general") -> Reply {
  wait(1s)
  posts(sender, chat, Clock.now(), topic)
}

// Posts each message to "a" in turn, and none before its date, which counts from `began`.
pub fn writes_each(began: Moment, messages: [(Str, Duration)]) {
  for (sender, after) in messages { expect writes_at(sender, "a", began + after).status() == 200 }
}

pub fn closes(chat: Str) {
  expect chat_system().post("/chats/{chat}/close", "").status() == 204
}

// What an agent does.

pub fn asks(agent: TestClient) -> Reply { agent.post("/agents/{agent.name}/next", "") }

pub fn transfers(caller: TestClient, chat: Str, to: Str) -> Reply {
  caller.post("/chats/{chat}/transfer", json.object().put("to", to).finish())
}

pub fn passes_on(caller: TestClient, chat: Str) -> Reply {
  caller.post("/chats/{chat}/transfer", `{}`)
}

pub fn set_own_shift(agent: TestClient, is_on_shift: Bool) -> Reply {
  agent.put("/agents/{agent.name}/shift", json.object().put("on_shift", is_on_shift).finish())
}

pub fn takes_break(agent: TestClient, from: Moment, to: Moment) {
  for (at, is_on_shift) in [(from, false), (to, true)] {
    wait_until(at)
    expect set_own_shift(agent, is_on_shift).status() == 200
  }
}

// How scenes begin.

// A new customer writes, and the agent takes the chat.
pub fn takes(agent: TestClient, chat: Str, topic: Str = "general") {
  _ = writes("customer", chat, topic)
  expect asks(agent).text_at("id") == chat
}

// A new customer writes, and the agent takes the chat and answers.
pub fn serves(agent: TestClient, chat: Str, topic: Str = "general") {
  takes(agent, chat, topic)
  expect writes("agent", chat, topic).status() == 200
}

// The agent is given the new chat "a". Returns when, which is just after its customer wrote.
pub fn begins_chat(agent: TestClient) -> Moment {
  takes(agent, "a")
  time_of_last_move()
}

// Leaves the customer "back" in line, since Ana filled up while they were away. The customer
// "fresh" has waited longer.
pub fn return_to_a_full_desk(ana: TestClient) {
  serves(ana, "back")
  wait(1h)
  for chat in ["a", "b", "c", "fresh"] { _ = writes("customer", chat) }
  for _ in 0..3 { _ = asks(ana) }
  expect writes("customer", "back").text_at("status") == "returning"
}

// What the server shows.

pub fn count_of(list: Str) -> Int { supervisor().get(list).int_at("items.size") }
pub fn load_of(agent: Str) -> Int { supervisor().get("/agents/{agent}").int_at("load") }
pub fn kept_room_of(agent: Str) -> Int { supervisor().get("/agents/{agent}").int_at("kept_room") }
pub fn demand_of(chat: Str) -> Int { chat_system().get("/chats/{chat}").int_at("demand") }
pub fn topic_of(chat: Str) -> Text { chat_system().get("/chats/{chat}").text_at("topic") }

pub fn awaiting_since(chat: Str) -> Moment? {
  time.parse(
    try json.parse(chat_system().get("/chats/{chat}").body).at("awaiting_since").opt_text()
  )
}

// As in "parked with ana", or "parked with nobody".
pub fn place_of(chat: Str) -> Text {
  shown = chat_system().get("/chats/{chat}")
  agent = json.parse(shown.body).at("agent").opt_text() else "nobody"
  "{shown.text_at("status")} with {agent}"
}

// Expects the timer to move the chat from one place to another, within half a second of `at`.
pub fn expect_move(chat: Str, at: Moment, to: Str, from: Str = "active with ana") {
  wait_until(at - 500ms)
  expect place_of(chat) == from
  wait_until(at + 500ms)
  expect place_of(chat) == to
}

pub fn time_of_last_move() -> Moment {
  time.parse(supervisor().get("/moves").text_at("items.{count_of("/moves") - 1}.at")) else never
}

// Reads every page, and marks an urgent chat as in "u1!".
pub fn whole_line(page_size: Int = 50) -> Text {
  var ids = List<Text>(), cursor = ""
  loop {
    page = json.parse(supervisor().get("/line?limit={page_size}&cursor={cursor}").body)
    for chat in page.at("items").items() {
      ids.push("{chat.at("id").text()}{if chat.at("urgent").bool() { "!" } else { "" }}")
    }

    cursor = page.at("next").opt_text() else return ids.join(" ")
  }
}

// The newest record, without its time. A scene's calls take some milliseconds, so the wait is
// rounded to a second.
pub fn last_transfer() -> Text {
  record = json.parse(supervisor().get("/transfers").json_at("items.0"))
  var parts = List<Text>()
  for name in ["chat", "from", "to", "cause"] {
    if record.at(name).opt_text() is some(value) { parts.push("{name} {value}") }
  }

  parts.push("load {record.at("load").int()}")
  if record.at("waited_seconds").opt_float() is some(waited) {
    parts.push("waited {waited.round()}")
  }

  parts.join(", ")
}

// As in "2 replies, 0 over a minute, mean 25, longest 45", for each band of load, with its lowest
// load in front. A scene's calls take some milliseconds, so the times are rounded to a second.
pub fn delays_by_load(query: Str = "") -> List<Text> {
  report = json.parse(supervisor().get("/reply-delays?{query}").body)
  report.at("by_load").items().map(row => {
    counts = "{row.at("replies").int()} replies, {row.at("over_a_minute").int()} over a minute"
    (mean, longest) = (row.at("mean_seconds").float(), row.at("longest_seconds").float())
    "{row.at("load_from").int()}: {counts}, mean {mean.round()}, longest {longest.round()}"
  })
}
