// The routes by which supervisors tune each topic.
import json { Json }
import server/http { Request, Response }
import server/verbs { Verbs }
import ../access { Supervisor }
import ../names { Name }
import ../state { database }
import ../topic { Settings, Topic }
import ./views { Page, Paging }

pub fn add_routes(edit router: http.Router<Text>) {
  router.write("PUT /topics/:id", put)
  router.read("GET /topics", list)
}

data TopicView is Json {
  id: Text,
  work_seconds: Int,
  park_after_seconds: Int,
  answer_within_seconds: Int?,
  urgent: Bool,
  return_percent: Int,
}

fn view_topic(id: Str, topic: Topic) -> TopicView {
  Settings { work_seconds, park_after_seconds, answer_within_seconds, urgent } = topic.settings
  TopicView {
    id,
    work_seconds,
    park_after_seconds,
    answer_within_seconds,
    urgent,
    return_percent: topic.return_percent,
  }
}

fn put(caller: Supervisor, request: Request, id: Name, settings: Settings) -> Response {
  database.write(request, caller.by, (state, _) => {
    claim identical(state.chats, old state.chats)

    var topic = state.topic(id)
    topic.settings = settings
    state.topics.put(id, topic)
    http.json_of(200, view_topic(id, topic))
  })
}

fn list(_: Supervisor, request: Request, paging: Paging) -> Page<TopicView> {
  database.read(request, state => {
    Page.of(
      state.topics.all().page(paging.cursor, paging.limit, (id, topic) => view_topic(id, topic))
    )
  })
}
