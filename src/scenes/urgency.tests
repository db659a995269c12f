// What urgency does to the line, and what it leaves alone.
import tasks
import time
import server/scenarios { wait }
import ./helpers {
  asks, count_of, hire, passes_on, place_of, posts, serves, set_limit, set_own_shift, set_topic,
  stop_for, supervisor, takes, wait_out_start, whole_line, with_server, writes, writes_at,
}

with scenarios

test "a chat has `urgent` wherever it's shown in full, and a move, refusal or transfer doesn't" {
  urgent = each(true, false)
  with_server(() => {
    _ = set_topic("fraud", urgent: urgent)
    (ana, ben) = (hire("ana"), hire("ben"))
    _ = set_own_shift(ben, false)
    shown = [
      writes("customer", "a", "fraud").json_at("urgent"),
      supervisor().get("/chats/a").json_at("urgent"),
      supervisor().get("/line").json_at("items.0.urgent"),
      asks(ana).json_at("urgent"),
      ana.get("/agents/ana").json_at("chats.0.urgent"),
      supervisor().get("/agents").json_at("items.0.chats.0.urgent"),
      passes_on(ana, "a").json_at("urgent"),
    ]

    expect shown.all(value => value == "{urgent}")
    expect asks(ben).json_at("front") == `{"chat":"a","demand":30,"is_returning":true}`
    for list in ["/moves", "/refusals", "/transfers"] {
      expect count_of(list) > 0 and not supervisor().get(list).contains("urgent")
    }
  })
}

test "an urgent chat is parked like any other, with as much room kept, and stays urgent" {
  with_server(() => {
    _ = set_topic("fraud", park_after: 10, urgent: true)
    wait_out_start()
    ana = hire("ana")
    serves(ana, "a", "fraud")
    wait(12s)

    (shown, desk) = (supervisor().get("/chats/a"), ana.get("/agents/ana"))
    expect shown.text_at("status") == "parked" and shown.json_at("urgent") == "true"
    expect desk.text_at("chats.0.status") == "parked" and desk.json_at("chats.0.urgent") == "true"
    expect desk.int_at("kept_room") == 15
  })
}

test "urgent customers go first, by their wait and then by id, in pages and after a restart" {
  with_server(() => {
    _ = set_topic("fraud", urgent: true)
    began = Clock.now()
    for (chat, after) in [("n1", 0s), ("n2", 10s)] {
      _ = writes_at("customer", chat, began + after, "billing")
    }

    for (chat, after) in [("u2", 60s), ("u3", 90s), ("u1", 90s)] {
      _ = writes_at("customer", chat, began + after, "fraud")
    }

    for page_size in [50, 2] { expect whole_line(page_size) == "u2! u1! u3! n1 n2" }
    _ = stop_for(1s)
    for page_size in [50, 2] { expect whole_line(page_size) == "u2! u1! u3! n1 n2" }

    ana = hire("ana")
    for chat in ["u2", "u1", "u3"] { expect asks(ana).text_at("id") == chat }
    expect asks(hire("ben")).text_at("id") == "n1"
  })
}

test "an agent who can't fit the urgent chat at the front isn't offered a lighter one" {
  with_server(() => {
    _ = set_topic("outage", work: 70, urgent: true)
    ana = hire("ana")
    for chat in ["a", "b"] { takes(ana, chat) }
    _ = writes("customer", "n1", "billing")
    expect writes("customer", "o1", "outage").int_at("demand") == 50

    refused = asks(ana)
    expect refused.text_at("reason") == "over_limit" and refused.text_at("front.chat") == "o1"
    for chat in ["a", "b"] { expect place_of(chat) == "active with ana" }
    expect asks(hire("ben")).text_at("id") == "o1"
    expect asks(ana).text_at("id") == "n1"
  })
}

test "a chat takes its new topic's urgency, keeps its demand and its wait, and adds no move" {
  with_server(() => {
    _ = set_topic("fraud", urgent: true)
    began = Clock.now()
    _ = writes_at("customer", "n1", began, "billing")
    _ = writes_at("customer", "n2", began + 10s, "billing")
    moves = supervisor().get("/moves").body

    for (after, topic, line) in [(20s, "fraud", "n2! n1"), (25s, "billing", "n1 n2")] {
      shown = writes_at("customer", "n2", began + after, topic)
      expect whole_line() == line and shown.int_at("demand") == 30
      expect time.parse(shown.text_at("awaiting_since")) == began + 10s
    }

    expect supervisor().get("/moves").body == moves
  })
}

test "a topic's new urgency applies from a chat's next message, even across a restart" {
  restarts = each(false, true)
  with_server(() => {
    for chat in ["n1", "n2"] { _ = writes("customer", chat, "billing") }
    _ = set_topic("billing", urgent: true)
    if restarts { _ = stop_for(1s) }
    expect supervisor().get("/topics").json_at("items.0.urgent") == "true"
    expect whole_line() == "n1 n2"
    _ = writes("customer", "n2", "billing")
    expect whole_line() == "n2! n1"

    ordinary = set_topic("billing")
    if restarts { _ = stop_for(1s) }
    expect ordinary.json_at("urgent") == "false" and whole_line() == "n2! n1"
    _ = writes("customer", "n2", "billing")
    expect whole_line() == "n1 n2"
  })
}

test "a chat that turns urgent just as an agent asks is either theirs or at the front" {
  with_server(() => {
    _ = set_topic("fraud", urgent: true)
    ana = hire("ana")
    for chat in ["n1", "n2", "n3"] { _ = writes("customer", chat) }
    at = Clock.now()
    replies = simulate(only: [], () => tasks.map_index(2, i => {
      if i == 0 { asks(ana) } else { posts("customer", "n3", at, "fraud") }
    }))

    expect replies[1].status() == 200
    expect (replies[0].text_at("id"), whole_line()) is ("n3", "n1 n2") | ("n1", "n3! n2")
  })
}

test "room for just one of two returning customers goes to the urgent one" {
  with_server(() => {
    _ = set_topic("billing", work: 70, urgent: false)
    _ = set_topic("fraud", work: 70, urgent: true)
    ana = hire("ana")
    takes(ana, "r1", "billing")
    takes(ana, "r2", "fraud")
    _ = set_own_shift(ana, false)
    expect whole_line() == "r2! r1"

    _ = set_limit("ana", 70)
    expect set_own_shift(ana, true).int_at("load") == 50
    expect place_of("r2") == "active with ana" and whole_line() == "r1"
  })
}

test "a new urgent customer waits for an ordinary returning one, even one who is withheld" {
  with_server(() => {
    _ = set_topic("fraud", urgent: true)
    (ana, ben) = (hire("ana"), hire("ben"))
    takes(ana, "back")
    for (chat, topic) in [("fresh", "billing"), ("stolen", "fraud")] {
      _ = writes("customer", chat, topic)
    }

    _ = passes_on(ana, "back")
    expect whole_line() == "back stolen! fresh"
    expect asks(ana).text_at("reason") == "passed_on"
    for chat in ["back", "stolen", "fresh"] { expect asks(ben).text_at("id") == chat }
  })
}

test "an urgent chat is withheld from the agent who passed it on, like any other" {
  with_server(() => {
    _ = set_topic("fraud", urgent: true)
    (ana, ben) = (hire("ana"), hire("ben"))
    takes(ben, "ordinary")
    takes(ana, "skipped", "fraud")
    takes(ben, "later", "fraud")
    _ = set_own_shift(ben, false)
    _ = passes_on(ana, "skipped")

    expect whole_line() == "skipped! later! ordinary"
    for chat in ["later", "ordinary"] { expect asks(ana).text_at("id") == chat }
    expect asks(ana).text_at("reason") == "passed_on"
  })
}

test "a returning customer who fits their agent is handed back, though an urgent one doesn't fit" {
  with_server(() => {
    _ = set_topic("outage", work: 70, urgent: true)
    ana = hire("ana", limit: 130)
    for chat in ["heavy1", "heavy2"] { takes(ana, chat, "outage") }
    takes(ana, "light")
    _ = set_own_shift(ana, false)
    _ = set_limit("ana", 80)

    expect set_own_shift(ana, true).int_at("load") == 80
    expect place_of("light") == "active with ana" and whole_line() == "heavy2!"
  })
}

test "an urgent customer takes neither an agent's chat nor the room that's kept for another" {
  with_server(() => {
    _ = set_topic("fraud", urgent: true)
    ana = hire("ana", limit: 90)
    serves(ana, "stolen", "fraud")
    wait(1h)
    serves(ana, "quiet")
    wait(4m)
    for chat in ["a", "b"] { takes(ana, chat) }

    expect writes("customer", "stolen", "fraud").text_at("status") == "returning"
    expect asks(ana).text_at("reason") == "room_kept"
    _ = writes("customer", "quiet")
    for chat in ["a", "b", "quiet"] { expect place_of(chat) == "active with ana" }
    expect whole_line() == "stolen!"
  })
}
