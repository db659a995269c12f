// A chat dispatcher for one support center. NOTES.md lists the rules that must always hold, and
// `State.rules` holds every change to them. access.stet says who may call each route.

import cores
import settings
import system
import server/config
import server/http
import server/jobs
import server/saved_state
import server/saved_state_disk
import ./access
import ./chat
import ./dispatch/asking
import ./dispatch/assigning
import ./dispatch/closing
import ./dispatch/timer
import ./dispatch/transferring
import ./rhythm
import ./routes/agents
import ./routes/chats
import ./routes/moves
import ./routes/reports
import ./routes/topics
import ./state { database }

claim never uses chat.Chat.assign except [assigning.assign_if_room]
claim never uses chat.Chat.transfer except [transferring.change_hands, timer.time_out]
claim never uses chat.Chat.time_out except [timer.time_out]

// Only a posted message counts as a reply.
claim never uses rhythm.Rhythm.hear_agent except [chats.post_message]

// No timer or other route closes or transfers a chat, or asks for work on an agent's behalf.
claim never uses closing.close except [chats.close]
claim never uses transferring.change_hands except [chats.transfer]
claim never uses asking.ask_for_next except [agents.ask_for_next]

fn add_routes(edit router: http.Router<Text>) {
  agents.add_routes(edit router)
  chats.add_routes(edit router)
  moves.add_routes(edit router)
  reports.add_routes(edit router)
  topics.add_routes(edit router)
  router.health("/healthz", () => true)
  router.background(() => {
    // A machine's date is often put right just after it starts, which doesn't move this clock.
    started = Clock.monotonic()
    jobs.when_due(
      database,
      state => state.chats.times(it => it.due),
      (state, tx, id) => timer.time_out(edit state, edit tx, id, Clock.monotonic() - started),
    )
  })
}

fn main() {
  system.private_file_modes()  // so that this machine's other users can't read what it saves
  host = settings.host("HOST") else "127.0.0.1"
  port = settings.port("PORT") else 8080
  tokens = access.read_tokens()
  http_config = http.Config { max_body: 65_536, logged_params: ["id"] }

  // Check the settings first, since opening the data may upgrade it, and that can't be undone.
  http_config.validate(host)
  with saved_state.Store = saved_state_disk.open(database) {
    cores.each(config.core_count(port), _ => {
      http.serve(
        host,
        port,
        http_config,
        request => access.sign_in(tokens, request),
        http.coded_errors,
        add_routes,
        store: database.upkeep(),
      )
    })
  }
}
