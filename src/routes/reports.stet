// What supervisors can look back on.
import error
import format
import json { Json }
import time { Seconds }
import server/http { Request }
import server/store
import server/verbs { Verbs }
import ../access { Supervisor }
import ../delays { Tally }
import ../names { Name }
import ../refusal { LoggedRefusal }
import ../state { State, database }
import ../transfer { Cause, Transfer }
import ./views { Page, Paging, RefusalView, view_refusal }

pub fn add_routes(edit router: http.Router<Text>) {
  router.read("GET /refusals", list_refusals)
  router.read("GET /transfers", list_transfers)
  router.read("GET /reply-delays", show_delays)
}

data Whose is http.Query { agent: Name? }

// Fails with 404 if it names an agent who doesn't exist.
fn Whose.checked(self, state: State) -> Name? {
  if @agent is some(id) { _ = state.agent(id) }
  @agent
}

// A page of a log, or of just that agent's entries in it.
fn newest_first<Entry: store.Row + store.DiskRow + Copy + Owned, By: store.Indexes<Text, Entry>, View: Owned>(
  log: store.Table<Text, Entry, store.OnDisk, By>,
  by_agent: pure fn(By) -> store.Index<Text>,
  agent: Name?,
  paging: Paging,
  view: fn(Text, Entry) -> View?,
) -> Page<View> {
  Paging { cursor, limit } = paging
  id = agent else return Page.of(log.all().reversed().page(cursor, limit, view))
  Page.of(log.all_with_key(by_agent, id).reversed().page(cursor, limit, view))
}

data LoggedRefusalView is Json {
  agent: Text,
  at: Moment,
  requests: Int,
  refusal: format.Flat<RefusalView>,
}

fn view_logged(_id: Text, logged: LoggedRefusal) -> LoggedRefusalView? {
  LoggedRefusal { agent, at, requests, refusal } = logged
  LoggedRefusalView { agent, at, requests, refusal: format.Flat { value: view_refusal(refusal) } }
}

fn list_refusals(
  _: Supervisor,
  request: Request,
  whose: Whose,
  paging: Paging,
) -> Page<LoggedRefusalView> {
  database.read(request, state => {
    newest_first(state.refusals, it => it.agent, whose.checked(state), paging, view_logged)
  })
}

data TransferView is Json {
  at: Moment,
  chat: Text,
  from: Text,
  to: Text?,
  cause: Cause,
  load: Int,
  waited_seconds: Seconds?,
}

fn view_transfer(_id: Text, transfer: Transfer) -> TransferView? {
  Transfer { at, chat, from, to, cause, load, waited } = transfer
  TransferView { at, chat, from, to, cause, load, waited_seconds: waited }
}

fn list_transfers(
  _: Supervisor,
  request: Request,
  whose: Whose,
  paging: Paging,
) -> Page<TransferView> {
  database.read(request, state => {
    newest_first(state.transfers, it => it.from, whose.checked(state), paging, view_transfer)
  })
}

data Span is http.Query { from: Moment?, to: Moment? }

data TallyView { replies: Int, over_a_minute: Int, mean_seconds: Seconds, longest_seconds: Seconds }
data AtLoad { load_from: Int, load_to: Int, tally: format.Flat<TallyView> }
data AtChatCount { active_chats: Int, tally: format.Flat<TallyView> }
data DelayReport is Json { by_load: List<AtLoad>, by_active_chats: List<AtChatCount> }

fn view_tally(tally: Tally) -> format.Flat<TallyView> {
  Tally { replies, over_a_minute, total, longest } = tally
  mean = (total / replies).round_down(1ms)
  format.Flat {
    value: TallyView { replies, over_a_minute, mean_seconds: mean, longest_seconds: longest },
  }
}

fn show_delays(_: Supervisor, request: Request, whose: Whose, span: Span) -> DelayReport {
  if span.from is some(from) and span.to is some(to) {
    error.check(from < to, "`from` has to be before `to`", code: "bad_time")
  }

  database.read(request, state => {
    owner: Text = whose.checked(state) else delays.everyone
    var rows = state.delays.all().under(owner)
    if span.from is some(from) { rows = rows.from((owner, from.round_down(delays.period))) }
    if span.to is some(to) { rows = rows.before((owner, to)) }

    var by_load = Map<Int, Tally>(), by_count = Map<Int, Tally>()
    for row in take rows {
      (_, _, band, active_chats) = row.key()
      by_load.get_or_insert(band, Tally {}).add(row.value())
      by_count.get_or_insert(active_chats, Tally {}).add(row.value())
    }

    loads = by_load.map((band, tally) => {
      AtLoad { load_from: band, load_to: band + delays.band_width - 1, tally: view_tally(tally) }
    })

    counts =
      by_count.map((active_chats, tally) => AtChatCount { active_chats, tally: view_tally(tally) })
    DelayReport {
      by_load: loads.sorted_by(row => row.load_from),
      by_active_chats: counts.sorted_by(row => row.active_chats),
    }
  })
}
