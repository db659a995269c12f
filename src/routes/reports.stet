// What supervisors can look back on.
import format
import json { Json }
import server/http { Request }
import server/verbs { Verbs }
import ../access { Supervisor }
import ../names { Name }
import ../refusal { LoggedRefusal }
import ../state { database }
import ./views { Page, Paging, RefusalView, view_refusal }

pub fn add_routes(edit router: http.Router<Text>) { router.read("GET /refusals", list_refusals) }

data Whose is http.Query { agent: Name? }

data LoggedRefusalView is Json {
  agent: Text,
  at: Moment,
  requests: Int,
  refusal: format.Flat<RefusalView>,
}

fn view_logged(_id: Text, logged: LoggedRefusal) -> LoggedRefusalView? {
  LoggedRefusal { agent, at, requests, refusal } = logged
  LoggedRefusalView { agent, at, requests, refusal: format.Flat { value: view_refusal(refusal) } }
}

fn list_refusals(
  _: Supervisor,
  request: Request,
  whose: Whose,
  paging: Paging,
) -> Page<LoggedRefusalView> {
  Paging { cursor, limit } = paging
  database.read(request, state => {
    agent = whose.agent
      else return Page.of(state.refusals.all().reversed().page(cursor, limit, view_logged))

    _ = state.agent(agent)
    theirs = state.refusals.all_with_key(it => it.agent, agent)
    Page.of(theirs.reversed().page(cursor, limit, view_logged))
  })
}
