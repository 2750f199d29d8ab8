// The routes for the public notices.
import error
import json { Json }
import server/http { Anyone, Request }
import server/verbs { Verbs }
import /src/state { State, database }
import ./paging { PageSize }
import ./views { NoticeView }

pub fn add_routes(edit router: http.Router<Text>) {
  router.read("GET /notices", list)
  router.read("GET /notices/:id", show)
  router.read("GET /notices/:id/versions/:version", show_version)
}

pub data Wanted is http.Query {
  payment_type: Text?,
  from: Text = "",
  limit: PageSize = paging.usual_size,
}

pub data NoticePage { notices: List<NoticeView>, next: Text? }
NoticePage is Json { writes_null = true }

fn list(_: Anyone, request: Request, wanted: Wanted) -> NoticePage {
  database.read(request, state => notice_page(state, wanted))
}

// The latest release comes first, so an amendment brings an old notice back to the top.
pub fn notice_page(state: State, wanted: Wanted) -> NoticePage {
  page = if wanted.payment_type is some(payment_type) {
    rows = state.notices.all_by(it => it.payment_type).under(payment_type)
    rows.reversed().page(wanted.from, wanted.limit, (id, notice) => NoticeView.of(id, notice))
  } else {
    rows = state.notices.all_by(it => it.released_at)
    rows.reversed().page(wanted.from, wanted.limit, (id, notice) => NoticeView.of(id, notice))
  }

  NoticePage { notices: page.items, next: page.next }
}

fn show(_: Anyone, request: Request, id: Str) -> NoticeView {
  database.read(request, state => latest_view(state, id))
}

pub fn latest_view(state: State, id: Str) -> NoticeView {
  NoticeView.of(id, error.found(state.notices.get(id)))
}

fn show_version(_: Anyone, request: Request, id: Str, version: Int) -> NoticeView {
  database.read(request, state => version_view(state, id, version))
}

pub fn version_view(state: State, id: Str, version: Int) -> NoticeView {
  // Each version that was kept can be read.
  claim if state.notices.row(id) is some(current)
      and state.earlier_versions.row((id, version)) is some(kept) {
    succeeds and (version == current.version or result == NoticeView.of(id, kept))
  }

  latest = error.found(state.notices.get(id))
  if version == latest.version { return NoticeView.of(id, latest) }
  NoticeView.of(id, error.found(state.earlier_versions.get((id, version))))
}
