// The routes for the public notices and announcements.
import error
import json { Json }
import server/http { Anyone, Request }
import server/store
import server/verbs { Verbs }
import /src/drafts { Topic }
import /src/minutes { Minute }
import /src/state { Notice, State, database }
import ./paging { PageSize }
import ./views { NoticeView }

pub fn add_routes(edit router: http.Router<Text>) {
  router.read("GET /notices", list)
  router.read("GET /notices/:id", show)
  router.read("GET /notices/:id/versions/:version", show_version)
  router.read("GET /announcements", list_announcements)
  router.read("GET /announcements/:id", show_announcement)
  router.read("GET /announcements/:id/versions/:version", show_announcement_version)
}

pub data Wanted is http.Query {
  payment_type: Text?,
  from: Text = "",
  limit: PageSize = paging.usual_size,
}

pub data NoticePage { notices: List<NoticeView>, next: Text? }
NoticePage is Json { writes_null = true }

fn list(_: Anyone, request: Request, wanted: Wanted) -> NoticePage {
  database.read(request, state => notice_page(state, wanted))
}

pub fn notice_page(state: State, wanted: Wanted) -> NoticePage {
  page = page_of(state, :incident, wanted, _ => true)
  NoticePage { notices: page.items, next: page.next }
}

pub data Timing is http.Query { upcoming: Bool = false }

pub data AnnouncementPage { announcements: List<NoticeView>, next: Text? }
AnnouncementPage is Json { writes_null = true }

fn list_announcements(
  _: Anyone,
  request: Request,
  wanted: Wanted,
  timing: Timing,
) -> AnnouncementPage {
  now = minutes.containing(Clock.now())
  database.read(request, state => announcement_page(state, wanted, timing, now))
}

pub fn announcement_page(
  state: State,
  wanted: Wanted,
  timing: Timing,
  now: Minute,
) -> AnnouncementPage {
  page = page_of(state, :maintenance, wanted, announcement => {
    not timing.upcoming or announcement.periods.any(period => period.span.end > now)
  })

  AnnouncementPage { announcements: page.items, next: page.next }
}

// The latest release comes first, so an amendment brings an old notice back to the top.
fn page_of(
  state: State,
  topic: Topic,
  wanted: Wanted,
  is_wanted: fn(Notice) -> Bool,
) -> store.Page<NoticeView> {
  if wanted.payment_type is some(payment_type) {
    rows = state.notices.all_by(it => it.payment_type).under((topic.name, payment_type))
    rows.reversed().page(wanted.from, wanted.limit, (id, notice) => {
      if is_wanted(notice) { NoticeView.of(id, notice) } else { none }
    })
  } else {
    rows = state.notices.all_by(it => it.position).under(topic.name)
    rows.reversed().page(wanted.from, wanted.limit, (id, notice) => {
      if is_wanted(notice) { NoticeView.of(id, notice) } else { none }
    })
  }
}

fn show(_: Anyone, request: Request, id: Str) -> NoticeView {
  database.read(request, state => latest_view(state, :incident, id))
}

fn show_announcement(_: Anyone, request: Request, id: Str) -> NoticeView {
  database.read(request, state => latest_view(state, :maintenance, id))
}

pub fn latest_view(state: State, topic: Topic, id: Str) -> NoticeView {
  claim succeeds == (state.notices.row(id) is some(current) and current.topic == topic)

  NoticeView.of(id, error.found(state.find_notice(topic, id)))
}

fn show_version(_: Anyone, request: Request, id: Str, version: Int) -> NoticeView {
  database.read(request, state => version_view(state, :incident, id, version))
}

fn show_announcement_version(_: Anyone, request: Request, id: Str, version: Int) -> NoticeView {
  database.read(request, state => version_view(state, :maintenance, id, version))
}

pub fn version_view(state: State, topic: Topic, id: Str, version: Int) -> NoticeView {
  // Each version that was kept can be read, under its own topic alone.
  claim if state.notices.row(id) is some(current)
      and current.topic == topic
      and state.earlier_versions.row((id, version)) is some(kept) {
    succeeds and (version == current.version or result == NoticeView.of(id, kept))
  }

  claim if succeeds {
    state.notices.row(id) is some(current) and current.topic == topic
  }

  latest = error.found(state.find_notice(topic, id))
  if version == latest.version { return NoticeView.of(id, latest) }
  NoticeView.of(id, error.found(state.earlier_versions.get((id, version))))
}
