// A topic's settings, and which topic a chat has.
import json
import server/scenarios { wait }
import ./helpers {
  asks, chat_system, demand_of, hire, message, place_of, posts, serves, set_topic, stop_for,
  supervisor, takes, topic_of, wait_out_start, whole_line, with_server, writes, writes_at,
}

with scenarios

// This is README.md's rule for an id.
fn is_valid_id(text: Str) -> Bool {
  1 <= text.size <= 100
    and text[0] != '.'
    and text.bytes.all(c => c is 'a'..='z' | 'A'..='Z' | '0'..='9' | '-' | '_' | '.' | '@')
}

test "a topic's settings give its chats' demand, and when they're parked" {
  with_server(() => {
    _ = set_topic("router", work: 70, park_after: 600)
    expect supervisor().get("/topics").int_at("items.0.work_seconds") == 70

    ana = hire("ana")
    serves(ana, "a", topic: "router")
    expect demand_of("a") == 50
    late = posts("customer", "a", Clock.now() - 1m, "billing")
    expect late.text_at("topic") == "router" and late.int_at("demand") == 52  // The pause is 66 s.

    wait(590s)
    expect place_of("a") == "active with ana"
    wait(15s)
    expect place_of("a") == "parked with ana"
  })
}

test "a topic's new settings apply from a chat's next message, and keep what was learned" {
  with_server(() => {
    serves(hire("ana"), "a")
    wait(4m)
    demand = writes("customer", "a").int_at("demand")

    expect set_topic("general", work: 3_600, park_after: 10).int_at("return_percent") == 55
    expect demand_of("a") == demand
    expect writes("agent", "a").int_at("demand") == 70
    wait(11s)
    expect place_of("a") == "parked with ana"
  })
}

test "a topic's time to answer is from 10 s to a day, and leaving it out ends it" {
  with_server(() => {
    for (seconds, status) in [(9, 400), (86_401, 400), (10, 200), (86_400, 200)] {
      _ = set_topic("a", answer_within: seconds, status: status)
    }

    expect supervisor().get("/topics").int_at("items.0.answer_within_seconds") == 86_400
    _ = set_topic("a")
    expect not supervisor().get("/topics").contains("answer_within_seconds")
  })
}

test "a topic's `urgent` is true or false, outlasts a crash, and is false if it's left out" {
  with_server(() => {
    _ = set_topic("fraud", urgent: true)
    for wrong in [`"yes"`, "1", "null"] {
      body = `{"work_seconds":5,"park_after_seconds":10,"urgent":` + wrong + "}"
      expect supervisor().put("/topics/fraud", body).status() == 400
    }

    _ = stop_for(1s)
    topics = supervisor().get("/topics")
    expect topics.json_at("items.0.urgent") == "true"
      and topics.int_at("items.0.work_seconds") == 30

    _ = set_topic("fraud")
    expect supervisor().get("/topics").json_at("items.0.urgent") == "false"
  })
}

test "a topic still counts if its message is overtaken by one that names none" {
  with_server(() => {
    _ = set_topic("router", work: 300, park_after: 600)
    ana = hire("ana", limit: 90)
    serves(ana, "a")

    second = json.object().put("from", "customer").put("at", Clock.now()).finish()
    for body in [second, message("customer", Clock.now() - 2s, "router")] {
      _ = chat_system().post("/chats/b/messages", body)
    }

    expect topic_of("b") == "router"
    expect asks(ana).text_at("reason") == "over_limit"
  })
}

test "a retry of a tied message doesn't take a chat's urgency away, even across a restart" {
  with_server(() => {
    _ = set_topic("fraud", urgent: true)
    _ = writes("customer", "a")
    at = Clock.now() + 1s
    for topic in ["billing", "fraud"] { _ = writes_at("customer", "b", at, topic) }
    expect whole_line() == "b! a"

    _ = stop_for(1s)
    expect writes_at("customer", "b", at, "billing").text_at("topic") == "fraud"
    expect whole_line() == "b! a"

    // The repeat still takes up the current topic's new settings.
    _ = set_topic("fraud", work: 70, urgent: true)
    expect writes_at("customer", "b", at, "billing").int_at("demand") == 50

    _ = writes_at("customer", "b", at + 1s, "billing")
    expect whole_line() == "a b"
  })
}

test "a customer whose topic isn't a valid id is heard as if they'd named none" {
  with_server(() => {
    _ = set_topic("billing", park_after: 10)
    wait_out_start()
    serves(hire("ana"), "a", topic: "billing")
    expect writes("customer", "a", "card stolen").status() == 200
    wait(15s)
    expect place_of("a") == "active with ana"
    expect topic_of("a") == "billing"

    for (chat, topic) in [("n1", "contraseña"), ("n2", ""), ("n3", "a".repeat(101))] {
      expect writes("customer", chat, topic).text_at("topic") == "general"
    }

    expect whole_line() == "n1 n2 n3"
    numbered = json.object().put("from", "customer").put("at", Clock.now()).put("topic", 7)
    expect chat_system().post("/chats/n4/messages", numbered.finish()).status() == 400
    expect supervisor().post("/agents", `{"id":"peña"}`).status() == 400
  })
}

test "a null topic names none, and one that isn't valid Unicode is refused" {
  with_server(() => {
    wait_out_start()
    opening = `{"from":"customer","at":` + json.encode(Clock.now()) + `,"topic":`
    expect chat_system().post("/chats/a/messages", opening + "null}").status() == 200
    expect chat_system().post("/chats/b/messages", opening + `"\ud83d"}`).status() == 400
    expect whole_line() == "a" and topic_of("a") == "general"
    expect chat_system().get("/chats/b").status() == 404
  })
}

test "whatever text its topic is, a message counts, and it names a topic just if that's an id" (
  topic: Text,
  is_from_agent: Bool,
) {
  with_server(() => {
    takes(hire("ana"), "a", topic: "billing")
    if not is_from_agent { _ = writes("agent", "a", "billing") }
    overtaken_at = Clock.now()

    heard = writes(if is_from_agent { "agent" } else { "customer" }, "a", topic)
    expect heard.status() == 200
    expect (json.parse(heard.body).at("awaiting_since").opt_text() is none) == is_from_agent
    expect heard.text_at("topic") == if is_valid_id(topic) { topic } else { "billing" }

    late = writes_at("agent", "a", overtaken_at, "refund")
    expect late.text_at("topic") == if is_valid_id(topic) { topic } else { "refund" }
  })
}
