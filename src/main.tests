import server/scenarios { anonymous, kill, start }
import ./scenes { chat_system, hire, message, supervisor, token_settings, writes }

with scenarios

fn with_server(scene: fn()) { scenarios.run(main, settings: token_settings, scene) }

test "only a supervisor adds an agent, whose id stays taken after a crash" {
  with_server(() => {
    ana = hire("ana")
    expect anonymous().post("/agents", `{"id":"ben"}`).status() == 401
    expect ana.post("/agents", `{"id":"ben"}`).status() == 403
    expect chat_system().post("/agents", `{"id":"ben"}`).status() == 403
    expect supervisor().post("/agents", `{"id":"ben","limit":69}`).status() == 400

    kill()
    start([])
    expect supervisor().post("/agents", `{"id":"ana"}`).text_at("error") == "id_taken"
  })
}

test "customers line up by their first messages, and the line outlasts a crash" {
  with_server(() => {
    expect writes("customer", "z", topic: "billing").int_at("demand") == 30
    _ = writes("customer", "a")
    expect writes("customer", "z", topic: "refund").text_at("topic") == "refund"

    kill()
    start([])
    first = supervisor().get("/line?limit=1")
    expect first.text_at("items.0.id") == "z"
    expect supervisor().get("/line?cursor={first.text_at("next")}").text_at("items.0.id") == "a"
  })
}

test "a message from the future or the distant past is refused" {
  with_server(() => {
    for offset in [2m, -169h] {
      posted = chat_system().post("/chats/a/messages", message("customer", Clock.now() + offset))
      expect posted.text_at("error") == "bad_time"
    }

    expect chat_system().get("/chats/a").status() == 404
  })
}

test "a closed chat leaves the line, and a late message doesn't open it again" {
  with_server(() => {
    expect chat_system().post("/chats/a/close", "").status() == 404
    _ = writes("customer", "a")
    for _ in 0..2 {
      expect chat_system().post("/chats/a/close", "").status() == 204
    }

    expect writes("customer", "a").status() == 410
    expect supervisor().get("/line").int_at("items.size") == 0
  })
}
