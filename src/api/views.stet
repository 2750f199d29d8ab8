// The parts of a reply that several routes share.
import json { Json }
import /src/drafts { Kind }
import /src/minutes { Stamp }
import /src/outages { Period, Status }
import /src/state { Notice }

pub data PeriodView { status: Status, start: Stamp, end: Stamp? }
pub PeriodView is Json { writes_null = true }

pub fn PeriodView.of(period: Period) -> PeriodView {
  PeriodView {
    status: period.status,
    start: Stamp { minute: period.span.start },
    end: Stamp.of_end(period.span.end),
  }
}

pub data NoticeView {
  id: Text,
  version: Int,
  kind: Kind,
  released_at: Moment,
  payment_type: Text,
  name: Text,
  message: Text,
  periods: List<PeriodView>,
  merged_into: Text?,
}

pub NoticeView is Json { writes_null = true }

pub fn NoticeView.of(id: Str, notice: Notice) -> NoticeView {
  Notice {
    version,
    kind,
    released_at,
    payment_type,
    name,
    message,
    periods,
    merged_into,
    topic: _,
    in_time: _,
    times_reworded: _,
    position: _,
  } = notice

  NoticeView {
    id,
    version,
    kind,
    released_at,
    payment_type,
    name,
    message,
    periods: periods.map(PeriodView.of),
    merged_into,
  }
}
