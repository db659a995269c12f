// What the scenes share. They run the real server on a simulated network, disk and clock.
import json
import server/scenarios { Reply, TestClient, as_user, wait }

pub const token_settings: List<Text> = [
  "SUPERVISOR_TOKENS=sol:supervisor-token-for-tests",
  "CHAT_SYSTEM_TOKENS=chat:chat-system-token-for-tests",
]

pub fn with_key(name: Str, key: Str) -> TestClient {
  as_user(name).with_header("authorization", "Bearer {key}")
}

pub fn supervisor() -> TestClient { with_key("sol", "supervisor-token-for-tests") }
pub fn chat_system() -> TestClient { with_key("chat", "chat-system-token-for-tests") }

pub fn hire(name: Str, limit: Int = 100) -> TestClient {
  added = supervisor().post("/agents", json.object().put("id", name).put("limit", limit).finish())
  with_key(name, added.text_at("key"))
}

pub fn message(sender: Str, at: Moment, topic: Str = "general") -> Text {
  json.object().put("from", sender).put("at", at).put("topic", topic).finish()
}

// Each message is a second after the last, so that no two are tied.
pub fn writes(sender: Str, chat: Str, topic: Str = "general") -> Reply {
  wait(1s)
  chat_system().post("/chats/{chat}/messages", message(sender, Clock.now(), topic))
}

// Waits until that time, unless it has passed, and posts a message that's dated then.
pub fn writes_at(sender: Str, chat: Str, at: Moment, topic: Str = "general") -> Reply {
  if at > Clock.now() { wait(at - Clock.now()) }
  chat_system().post("/chats/{chat}/messages", message(sender, at, topic))
}

pub fn asks(agent: TestClient) -> Reply { agent.post("/agents/{agent.name}/next", "") }

pub fn transfers(caller: TestClient, chat: Str, to: Str) -> Reply {
  caller.post("/chats/{chat}/transfer", json.object().put("to", to).finish())
}

pub fn passes_on(caller: TestClient, chat: Str) -> Reply {
  caller.post("/chats/{chat}/transfer", `{}`)
}

// A new customer writes, and the agent takes the chat.
pub fn takes(agent: TestClient, chat: Str, topic: Str = "general") {
  _ = writes("customer", chat, topic)
  expect asks(agent).text_at("id") == chat
}

// The same, and the agent answers.
pub fn serves(agent: TestClient, chat: Str, topic: Str = "general") {
  takes(agent, chat, topic)
  expect writes("agent", chat, topic).status() == 200
}

pub fn closes(chat: Str) {
  expect chat_system().post("/chats/{chat}/close", "").status() == 204
}

// As in "parked with ana", or "parked with nobody".
pub fn place_of(chat: Str) -> Text {
  shown = chat_system().get("/chats/{chat}")
  agent = json.parse(shown.body).at("agent").opt_text() else "nobody"
  "{shown.text_at("status")} with {agent}"
}
