// Why saving a draft's new versions does what `release` claims. None of this runs.
part of publishing

spec fn NewVersions.merges(self, key: Str) -> Bool {
  @mergers is some(mergers) and mergers.ids.has(key)
}

// They take the place of just the notices that the draft replaces, and have its periods.
spec fn NewVersions.are_for(self, chosen: Pending, before: State) -> Bool {
  @notice.is_about(chosen.topic, chosen.payment_type)
    and @notice.periods == chosen.draft.periods
    and (before.notices.row(@id) is none or any other in chosen.draft.replaces { other.id == @id })
    and every key: Text {
      @merges(key) == (key != @id and any other in chosen.draft.replaces { other.id == key })
    }
}

spec fn NewVersions.are_saved(self, before: State, after: State) -> Bool {
  after.notices.row(@id) is some(saved)
    and saved == Notice { ..@notice, version: saved.version, position: saved.position }
    and every key: Text {
      key == @id
        or if @merges(key) {
          @is_merger(after, key)
        } else {
          after.notices.row(key) == before.notices.row(key)
        }
    }
}

spec fn NewVersions.is_merger(self, state: State, key: Str) -> Bool {
  @mergers is some(mergers)
    and state.notices.row(key) is some(saved)
    and saved == Notice {
      ..@notice,
      version: saved.version,
      position: saved.position,
      kind: :merger,
      message: mergers.message,
      periods: [],
      in_time: [],
      merged_into: @id,
    }
}

// An announcement is dated in the last minute that has begun, and keeps the minutes that it's in
// time for.
spec fn is_in_time(notice: Notice, chosen: Pending, before: State, last_begun: Int) -> Bool {
  minute_of(notice.released_at) == last_begun and every minute: Int {
    spans.covers(notice.in_time, minute)
      == (chosen.draft.extent.has(minute)
        and (before.warns(chosen.payment_type, minute)
          or is_48_hours_before(notice.released_at, minute)))
  }
}

// The replaced notices spoke only of the draft's time, and no other notice did.
proof fn after_saving(
  before: State,
  after: State,
  chosen: Pending,
  versions: NewVersions,
  last_begun: Int,
) {
  require chosen.is_current(before, last_begun)
  require versions.are_for(chosen, before), versions.are_saved(before, after)
  require chosen.topic is :incident or is_in_time(versions.notice, chosen, before, last_begun)
  claim tells_as_drafted(before, after, chosen, last_begun)
  claim warns_as_drafted(before, after, chosen, versions.notice.released_at)

  // So nothing changes in what was announced of the minutes that have begun.
  claim every id: Text, status: Status, minute: Int {
    if minute <= last_begun {
      after.tells(:maintenance, id, status, minute)
        == before.tells(:maintenance, id, status, minute)
    }
  }

  claim every id: Text, minute: Int {
    if minute <= last_begun { after.warns(id, minute) == before.warns(id, minute) }
  }
}
