// The server's own start. The other scenes are in scenes/, by subject.
import server/scenarios { checkpoint, start, wait }
import ./scenes/helpers { token_settings }

with scenarios

test "the server won't start if the chat system shares a supervisor's name or token" {
  shared_pair = each("sol:chat-system-token-for-tests", "chat:supervisor-token-for-tests")
  given: List<Text> = [token_settings[0], "CHAT_SYSTEM_TOKENS={shared_pair}"]
  scenarios.run(main, autostart: false, settings: given, () => {
    since = checkpoint()
    start([])
    wait(1s)
    expect since.exit_codes() == [2]
  })
}
