// A chat that an agent or a supervisor passes on, to nobody in particular.
import server/scenarios { wait }
import ./helpers {
  asks, closes, hire, last_transfer, load_of, passes_on, place_of, serves, set_own_shift, set_topic,
  stop_for, supervisor, takes, wait_until, with_server, writes,
}

with scenarios

test "a chat that's passed on goes to the next agent who asks, and its room is handed back" {
  with_server(() => {
    (ana, ben) = (hire("ana"), hire("ben"))
    serves(ana, "r1")
    wait(1h)
    for chat in ["c1", "c2", "c3"] { takes(ana, chat) }
    for chat in ["c2", "c3"] { _ = writes("agent", chat) }
    _ = writes("customer", "n1")
    _ = set_topic("slow", work: 62)
    expect writes("customer", "r1", topic: "slow").int_at("demand") == 30
    expect place_of("r1") == "returning with ana"

    expect passes_on(ana, "c1").status() == 200
    expect place_of("c1") == "returning with nobody" and place_of("r1") == "active with ana"
    expect load_of("ana") == 90
    expect passes_on(ana, "c1").text_at("error") == "not_active"

    closes("c2")
    expect asks(ana).text_at("reason") == "passed_on"
    logged = supervisor().get("/refusals?agent=ana")
    expect logged.text_at("items.0.reason") == "passed_on"
    expect logged.json_at("items.0.front") == `{"chat":"c1","demand":30,"is_returning":true}`
    expect asks(ben).text_at("id") == "c1"
    expect asks(ana).text_at("id") == "n1"
  })
}

test "an agent skips a chat that they passed on, for two minutes and across a restart" {
  with_server(() => {
    (ana, ben) = (hire("ana"), hire("ben"))
    takes(ana, "c1")
    takes(ben, "r2")
    _ = set_own_shift(ben, false)
    _ = passes_on(ana, "c1")
    passed_at = Clock.now()

    expect asks(ana).text_at("id") == "r2"
    expect asks(ana).text_at("reason") == "passed_on"
    _ = stop_for(1s)
    wait_until(passed_at + 119s)
    expect asks(ana).text_at("reason") == "passed_on"
    wait_until(passed_at + 121s)
    expect place_of("c1") == "returning with nobody"
    expect asks(ana).text_at("id") == "c1"
  })
}

test "however many chats an agent has passed on, they're offered the returning customer behind" {
  count = each(1..=5)
  with_server(() => {
    (ana, ben) = (hire("ana", limit: 500), hire("ben"))
    for i in 0..count { takes(ana, "c{i}") }
    takes(ben, "behind")
    _ = writes("customer", "fresh")
    for i in 0..count { _ = passes_on(ana, "c{i}") }
    expect asks(ana).text_at("front.chat") == "c0"

    _ = passes_on(ben, "behind")
    expect asks(ana).text_at("id") == "behind"
    _ = set_own_shift(ana, false)
    expect asks(ana).text_at("reason") == "off_shift"
  })
}

test "a chat that's parked when it's passed on is withheld until it's had another agent" {
  with_server(() => {
    (ana, ben) = (hire("ana"), hire("ben"))
    serves(ana, "a")
    _ = passes_on(ana, "a")
    takes(ana, "fresh")
    _ = writes("customer", "a")
    expect asks(ana).text_at("reason") == "passed_on"

    _ = asks(ben)
    _ = passes_on(ben, "a")
    expect asks(ana).text_at("id") == "a"
  })
}

test "an answered chat that's passed on is parked with nobody, and comes back ahead of new ones" {
  with_server(() => {
    ana = hire("ana")
    _ = set_topic("general")
    serves(ana, "a")
    expect passes_on(supervisor(), "a").status() == 200
    expect place_of("a") == "parked with nobody" and load_of("ana") == 0
    expect last_transfer() == "chat a, from ana, cause supervisor, load 30"
    expect supervisor().get("/moves").text_at("items.2.status") == "parked"

    _ = writes("customer", "fresh")
    wait(10m)
    _ = writes("customer", "a")
    expect place_of("a") == "returning with nobody"
    expect supervisor().get("/line").text_at("items.0.id") == "a"
    expect supervisor().get("/topics").int_at("items.0.return_percent") == 50
    expect asks(ana).text_at("id") == "a"
  })
}

test "a chat is passed on if `to` is left out or null, and not if it's mistyped" {
  (body, status) = each(("", 200), (`{"to":null}`, 200), (`{"to":""}`, 400), (`{"too":"ben"}`, 400))
  with_server(() => {
    ana = hire("ana")
    takes(ana, "a")
    expect ana.post("/chats/a/transfer", body).status() == status
    expect place_of("a") == if status == 200 { "returning with nobody" } else { "active with ana" }
  })
}
