// The parts of a reply that several routes share.
import json { Json }
import /src/minutes { Stamp }
import /src/outages { Period, Status }

pub data PeriodView { status: Status, start: Stamp, end: Stamp? }
pub PeriodView is Json { writes_null = true }

pub fn PeriodView.of(period: Period) -> PeriodView {
  PeriodView {
    status: period.status,
    start: Stamp { minute: period.span.start },
    end: Stamp.of_end(period.span.end),
  }
}
