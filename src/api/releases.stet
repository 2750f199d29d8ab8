// The routes by which drafts are read and released, and what's been released is reworded.
import error
import json { Json }
import server/http { Request, Response }
import server/verbs { Verbs }
import /src/access { Officer, Reviewer }
import /src/clocks
import /src/drafts { Kind, Topic }
import /src/pending { Pending }
import /src/publishing
import /src/readable { is_readable }
import /src/rewording
import /src/state { database }
import /src/wording
import ./notices
import ./paging { PageSize }
import ./views { NoticeView, PeriodView }

pub fn add_routes(edit router: http.Router<Text>) {
  router.read("GET /drafts", list)

  // A release derives its draft again, which can take seconds if a much-used system has most of
  // the faults that the quota allows.
  router.with(http.Options { cpu: 20s }, group => group.write("POST /drafts/:id/release", release))

  // These screen their text, which can take most of a second at the quota of systems.
  router.with(http.Options { cpu: 5s }, group => {
    group.write("PATCH /notices/:id", reword_notice)
    group.write("PATCH /announcements/:id", reword_announcement)
  })
}

data DraftView {
  id: Text,
  payment_type: Text,
  name: Text,
  planned: Bool,
  kind: Kind,
  replaces: List<Text>,
  message: Text,
  periods: List<PeriodView>,
}

data DraftPage { drafts: List<DraftView>, next: Text? }
DraftPage is Json { writes_null = true }

fn view_of(entry: Pending) -> DraftView {
  Pending { topic, payment_type, name, draft } = entry
  DraftView {
    id: entry.id(),
    payment_type,
    name,
    planned: entry.is_planned(),
    kind: draft.kind(),
    replaces: draft.replaces.map(notice => notice.id),
    message: wording.message(topic, name, draft.periods),
    periods: draft.periods.map(PeriodView.of),
  }
}

data Wanted is http.Query { payment_type: Text?, from: Text?, limit: PageSize = paging.usual_size }

fn list(_: Reviewer, request: Request, wanted: Wanted) -> DraftPage {
  from = wanted.from.map(
    cursor => error.check_field("from", pending.place_in(cursor), "must be a page's `next`")
  )
  clock = Clock.now()
  database.read(request, state => {
    ids = state.payment_types.all()
      .keys()
      .filter(id => wanted.payment_type is none or wanted.payment_type == id)
    waiting = pending.page(state, ids, clocks.last_begun(state, clock), wanted.limit + 1, from)

    // The last draft of a full page is kept back, to begin the next.
    shown = waiting.size - Int(pending.is_full(waiting, wanted.limit + 1))
    DraftPage { drafts: waiting[..shown].map(view_of), next: waiting.get(shown)?.id() }
  })
}

type Message = Text
  where it.size <= 4_000 and is_readable(it),
    "can't be blank or invisible, have a control character, or be longer than 4,000 bytes"

// Without a `message`, the draft's own is released.
data ReleaseForm is Json { message: Message? }

fn release(officer: Officer, request: Request, id: Str, form: ReleaseForm) -> Response {
  database.write(request, officer.caller, (state, tx) => {
    chosen = pending.find(state, id, clocks.last_begun(state, tx.now))
    notice_id = publishing.release(edit state, edit tx, chosen, form.message)
    notice = state.notices.get(notice_id) else panic("it has just been saved")
    http.json_of(201, NoticeView.of(notice_id, notice))
  })
}

// `version` is the one that the officer read.
data NewWords is Json { version: Int, message: Message }

fn reword_notice(officer: Officer, request: Request, id: Str, new: NewWords) -> Response {
  reword(officer, request, :incident, id, new)
}

fn reword_announcement(officer: Officer, request: Request, id: Str, new: NewWords) -> Response {
  reword(officer, request, :maintenance, id, new)
}

fn reword(officer: Officer, request: Request, topic: Topic, id: Str, new: NewWords) -> Response {
  database.write(request, officer.caller, (state, tx) => {
    rewording.reword(edit state, topic, id, new.version, new.message, tx.now)
    http.json_of(200, notices.latest_view(state, topic, id))
  })
}
