import server/scenarios { anonymous, kill, start }
import ./scenes { chat_system, hire, supervisor, token_settings }

with scenarios

fn with_server(scene: fn()) { scenarios.run(main, settings: token_settings, scene) }

test "only a supervisor adds an agent, whose id stays taken after a crash" {
  with_server(() => {
    ana = hire("ana")
    expect anonymous().post("/agents", `{"id":"ben"}`).status() == 401
    expect ana.post("/agents", `{"id":"ben"}`).status() == 403
    expect chat_system().post("/agents", `{"id":"ben"}`).status() == 403
    expect supervisor().post("/agents", `{"id":"ben","limit":69}`).status() == 400

    kill()
    start([])
    expect supervisor().post("/agents", `{"id":"ana"}`).text_at("error") == "id_taken"
  })
}
