// The one way from the private timeline to the public record: a draft, and then its release.
import codec
import error
import sha256
import time { YearMonth }
import server/saved_state { Tx }
import ./amendments
import ./clocks
import ./drafts { Draft, Standing, Topic }
import ./minutes { Minute, minute_of }
import ./outages { Downtime, Period, Status, reports }
import ./screening { is_clean }
import ./state {
  Notice, State, adds_no_contradiction, excuses_nothing_afterwards, future_time_message,
  mergers_state_nothing, new_notices_are_fit, overstates_nothing,
}
import ./timeline { should_tell }
import ./warnings { is_48_hours_before }
import ./wording

// A draft that's waiting for an officer. `name` is its payment type's public one.
pub data Pending { topic: Topic, payment_type: Text, name: Text, draft: Draft }

// When a draft begins, its payment type, and whether it's planned. No two drafts have the same.
pub type Place = (Int, Text, Bool)

pub fn Pending.place(self) -> Place { (Int(@draft.extent.start), @payment_type, @is_planned()) }

pub fn Pending.is_planned(self) -> Bool { @topic is :maintenance }

// The id changes whenever the draft does, so an officer can only release what they were shown.
pub fn Pending.id(self) -> Text {
  id = "{@payment_type}.{@draft.extent.start}.{codec.hex(sha256.sha256("{self}")[..12])}"
  if @is_planned() { "{id}.planned" } else { id }
}

pub fn place_in(draft_id: Str) -> Place? {
  [payment_type, start, _] = draft_id.trim_suffix(".planned").split('.').list() else return none
  some((try start.to_int(), copy payment_type, draft_id.ends_with(".planned")))
}

// It says just what should be told of its extent, and replaces just the notices that speak of that.
spec fn Pending.is_current(self, state: State, last_begun: Int) -> Bool {
  state.payment_types.row(@payment_type) is some(row)
    and row.name == @name
    and @is_true(state, last_begun)
    and @replaces_its_extent(state)
}

spec fn Pending.is_true(self, state: State, last_begun: Int) -> Bool {
  every status: Status, minute: Int {
    reports(@draft.periods, status, minute)
      == (@draft.extent.has(minute)
        and should_tell(state, @topic, @payment_type, status, minute, last_begun))
  }
}

spec fn Pending.replaces_its_extent(self, state: State) -> Bool {
  (every replaced in @draft.replaces {
    is_stored(state, @topic, @payment_type, replaced) and replaced.is_within(@draft.extent)
  })
    and every id: Text {
      if state.notices.row(id) is some(notice) and notice.is_about(@topic, @payment_type) {
        every period in notice.periods {
          if @draft.extent.overlaps(period.span) {
            any replaced in @draft.replaces { replaced.id == id }
          }
        }
      }
    }
}

spec fn is_stored(state: State, topic: Topic, payment_type: Str, standing: Standing) -> Bool {
  state.notices.row(standing.id) is some(notice)
    and notice.is_about(topic, payment_type)
    and notice.periods == standing.periods
}

const max_page_periods = 100_000

spec fn Pending.period_count(self) -> Int {
  claim result >= 0

  @draft.periods.size + @draft.replaces.sum(notice => notice.periods.size)
}

spec fn periods_in(entries: [Pending]) -> Int { entries.sum(entry => entry.period_count()) }

// One incident can have any number of periods, so a few drafts may be all that fit in memory.
// There's always room for two: one to show, and one that the next page begins with.
spec fn fill_page(drafts: Int, periods: Int, limit: Int) -> Bool {
  drafts >= limit or (drafts >= 2 and periods >= max_page_periods)
}

pub fn is_full(page: [Pending], limit: Int) -> Bool {
  claim result == fill_page(page.size, periods_in(page), limit)

  periods = page.sum(
    entry => entry.draft.periods.size + entry.draft.replaces.sum(notice => notice.periods.size)
  )
  page.size >= limit or (page.size >= 2 and periods >= max_page_periods)
}

// Returns the drafts of these payment types, newest first, starting at `from` if that's given.
pub fn pending(
  state: State,
  payment_types: [Text],
  last_begun: Minute,
  limit: Size,
  from: Place? = none,
) -> List<Pending> {
  claim every entry in result {
    entry.is_current(state, last_begun) and payment_types.has(entry.payment_type)
  }

  claim result.size <= limit and every entry in result { entry.is_from(from) }

  // However large the incidents are, all but the last fit in a fixed amount of memory.
  claim result.size <= 2 or periods_in(result[..result.size - 1]) < max_page_periods
  claim are_oldest_first(result.reversed())

  // A draft is left out only if the page is full, and has none that's older.
  claim every topic: Topic {
    every id in payment_types {
      if timeline.downtime_of(state, topic) returns downtime {
        if drafts_of(state, topic, id, downtime, last_begun) returns all {
          every entry in all {
            if entry.is_from(from) and not result.has(entry) {
              fill_page(result.size, periods_in(result), limit)
                and every shown in result { entry.place() <= shown.place() }
            }
          }
        }
      }
    }
  }

  incidents = newest_on(state, :incident, payment_types, last_begun, limit, from)
  planned = newest_on(state, :maintenance, payment_types, last_begun, limit, from)
  newest(newest_of_both(incidents, planned, limit), limit).reversed()
}

// Enough of one topic's newest drafts to fill a page.
fn newest_on(
  state: State,
  topic: Topic,
  payment_types: [Text],
  last_begun: Minute,
  limit: Size,
  from: Place?,
) -> List<Pending> {
  claim every entry in result {
    entry.is_current(state, last_begun)
      and payment_types.has(entry.payment_type)
      and entry.is_from(from)
  }

  claim every id in payment_types {
    every entry in drafts_of(state, topic, id, timeline.downtime_of(state, topic), last_begun) {
      if entry.is_from(from) { result.has(entry) or entry.is_outnumbered(result, limit) }
    }
  }

  downtime = timeline.downtime_of(state, topic)
  var waiting = List<Pending>()
  for at, id in payment_types {
    // Only current drafts that were asked for are ever kept.
    invariant every entry in waiting {
      entry.is_current(state, last_begun)
        and payment_types.has(entry.payment_type)
        and entry.is_from(from)
    }

    // A draft is dropped only once there are enough newer ones to fill the page.
    invariant every done in payment_types[..at] {
      every entry in drafts_of(state, topic, done, downtime, last_begun) {
        if entry.is_from(from) { waiting.has(entry) or entry.is_outnumbered(waiting, limit) }
      }
    }

    // Every payment type may have a draft for every fault, which is too many to hold at once.
    wanted = drafts_of(state, topic, id, downtime, last_begun).filter(entry => entry.is_from(from))
    waiting = newest_of_both(waiting, newest(wanted, limit), limit)
  }

  waiting
}

fn Pending.is_from(self, from: Place?) -> Bool {
  if from is some(first) { @place() <= first } else { true }
}

spec fn are_oldest_first(entries: [Pending]) -> Bool {
  every later in 0..entries.size {
    every earlier in 0..later { entries[earlier].place() <= entries[later].place() }
  }
}

// Whether there are enough `entries` that are no older than this one to fill a page.
spec fn Pending.is_outnumbered(self, entries: [Pending], limit: Int) -> Bool {
  fill_page(entries.count(other => @place() <= other.place()), @periods_since(entries), limit)
}

spec fn Pending.periods_since(self, entries: [Pending]) -> Int {
  entries.sum(other => if @place() <= other.place() { other.period_count() } else { 0 })
}

// Either all that's kept is as new as `entry`, or all that's dropped is older than it.
proof fn stays_outnumbered(entry: Pending, entries: [Pending], first: Int, limit: Int) {
  require are_oldest_first(entries), 0 <= first <= entries.size
  require not entry.is_outnumbered(entries[first..], limit)
  require first == 0 or fill_page(entries.size - first, periods_in(entries[first..]), limit)
  claim not entry.is_outnumbered(entries, limit)
}

fn newest(entries: [Pending], limit: Size) -> List<Pending> {
  proved require are_oldest_first(entries)
  claim result.size <= limit
    and are_oldest_first(result)
    and every entry in result { entries.has(entry) }
  claim every entry in entries { result.has(entry) or entry.is_outnumbered(result, limit) }
  claim every entry: Pending {
    if (entries.has(entry) and not result.has(entry)) or entry.is_outnumbered(entries, limit) {
      fill_page(result.size, periods_in(result), limit)
        and every shown in result { entry.place() <= shown.place() }
    }
  }

  claim every entry: Pending {
    if entry.is_outnumbered(entries, limit) { entry.is_outnumbered(result, limit) }
  }

  claim result.size <= 2 or periods_in(result[1..]) < max_page_periods

  var first = entries.size
  while first > 0 and not is_full(entries[first..], limit) { first -= 1 }

  prove every entry: Pending {
    if not entry.is_outnumbered(entries[first..], limit) {
      not entry.is_outnumbered(entries, limit)
    }
  } by {
    stays_outnumbered(entry, entries, first, limit)
  }

  copy entries[first..]
}

fn newest_of_both(take a: List<Pending>, take b: List<Pending>, limit: Size) -> List<Pending> {
  claim result.size <= limit and are_oldest_first(result)
  claim every entry in result { (old a).has(entry) or (old b).has(entry) }
  claim every entry: Pending {
    if (old a).has(entry)
        or (old b).has(entry)
        or entry.is_outnumbered(old a, limit)
        or entry.is_outnumbered(old b, limit) {
      result.has(entry) or entry.is_outnumbered(result, limit)
    }
  }

  a.append(b)
  a.sort_by(entry => entry.place())
  newest(a, limit)
}

// All of one payment type's drafts on a topic, oldest first.
fn drafts_of(
  state: State,
  topic: Topic,
  payment_type: Str,
  downtime: Downtime,
  last_begun: Minute,
) -> List<Pending> {
  proved require timeline.is_downtime_of(state, topic, downtime)
  claim every entry in result {
    entry.topic == topic
      and entry.payment_type == payment_type
      and entry.is_current(state, last_begun)
  }

  // Each minute that the public hasn't been told the truth about is in a draft.
  claim every status: Status, minute: Int {
    if is_told_wrongly(state, topic, payment_type, status, minute, last_begun) {
      any entry in result { entry.draft.extent.has(minute) }
    }
  }

  name = (state.payment_types.get(payment_type) else return []).name
  actual = timeline.periods(state, topic, payment_type, downtime, last_begun)
  notices = standing_notices(state, topic, payment_type)
  needed = drafts.needed(actual, notices)
  entries = needed.map(draft => Pending { topic, payment_type, name, draft })
  prove every entry in entries {
    entry.draft.is_faithful(actual, notices)
      and entry.topic == topic
      and entry.payment_type == payment_type
  }

  prove every entry in entries { entry.is_true(state, last_begun) }
  prove every entry in entries { entry.replaces_its_extent(state) }
  entries
}

spec fn is_told_wrongly(
  state: State,
  topic: Topic,
  payment_type: Str,
  status: Status,
  minute: Int,
  last_begun: Int,
) -> Bool {
  state.payment_types.row(payment_type) is not none
    and state.tells(topic, payment_type, status, minute)
      != should_tell(state, topic, payment_type, status, minute, last_begun)
}

fn standing_notices(state: State, topic: Topic, payment_type: Str) -> List<Standing> {
  claim every standing in result { is_stored(state, topic, payment_type, standing) }
  claim every id: Text {
    if state.notices.row(id) is some(notice) and notice.is_about(topic, payment_type) {
      notice.periods.is_empty() or any standing in result { standing.id == id }
    }
  }

  claim every status: Status, minute: Int {
    drafts.tell(result, status, minute) == state.tells(topic, payment_type, status, minute)
  }

  state.notices_of(topic, payment_type).filter_map(((id, notice)) => {
    if notice.periods.is_empty() { return none }
    Standing { id, version: notice.version - notice.times_reworded, periods: notice.periods }
  })
}

// Fails with 409 if the draft has changed or been released since it was given this id.
pub fn find(state: State, draft_id: Str, last_begun: Minute) -> Pending {
  claim if succeeds { result.is_current(state, last_begun) }

  place = error.found(place_in(draft_id))
  topic: Topic = if place.2 { :maintenance } else { :incident }
  waiting = newest_on(state, topic, [place.1], last_begun, limit: 1, from: place)
  waiting.first_where(entry => entry.id() == draft_id)
    else fail error.conflict("That draft has changed or been released.", code: "stale_draft")
}

// The officer's own message if they sent one, and otherwise the drafted one.
fn Pending.message(self, sent: Str?) -> Text {
  sent else wording.message(@topic, @name, @draft.periods)
}

// An officer can't choose these words, so a listed name that's in them mustn't stop the release.
fn Pending.merger_message(self, internal_names: [Text]) -> Text {
  words = wording.merger_message(@topic, @name)
  if is_clean(internal_names, words) { words } else { @name }
}

spec fn Pending.announces(self, payment_type: Str, minute: Int) -> Bool {
  @topic is :maintenance and @payment_type == payment_type and @draft.extent.has(minute)
}

spec fn incident_notice(state: State, id: Str) -> Notice? {
  if state.notices.row(id) is some(notice) and notice.topic is :incident { notice } else { none }
}

// Publishes a draft, with any message that was `sent`, and returns its notice's id. The earliest of
// the notices that it replaces is amended, and any others are merged into that one.
pub fn release(edit state: State, edit tx: Tx, chosen: Pending, sent: Str?) -> Text {
  proved require chosen.is_current(state, minute_of(clocks.reached(state, tx.now)))

  // It's refused just when its words don't pass the screen, a notice gives a time that hasn't come,
  // or the officer says "unavailable" and the draft doesn't.
  claim succeeds
    == (is_clean((old state).internal_names(), chosen.message(sent))
      and is_clean((old state).internal_names(), chosen.name)
      and is_clean((old state).internal_names(), chosen.payment_type)
      and (chosen.topic is :maintenance or every period in chosen.draft.periods {
        period.span.is_known_at(minutes.containing(old tx.now))
      })
      and if sent is some(text) and text.lower_ascii().contains("unavailable") {
        any period in chosen.draft.periods { period.status is :unavailable }
      })

  claim if succeeds {
    state.notices.row(result) is some(saved)
      and saved.is_about(chosen.topic, chosen.payment_type)
      and saved.name == chosen.name
      and saved.message
        == (sent else wording.message(chosen.topic, chosen.name, chosen.draft.periods))
      and saved.kind == chosen.draft.kind()
      and saved.periods == chosen.draft.periods
  }

  // The notices now say just what they should of the draft's time, and what they did of all else.
  claim if succeeds {
    every topic: Topic, id: Text, status: Status, minute: Int {
      state.tells(topic, id, status, minute)
        == if topic == chosen.topic
            and id == chosen.payment_type
            and chosen.draft.extent.has(minute) {
              should_tell(
                old state,
                topic,
                id,
                status,
                minute,
                minute_of(clocks.reached(old state, old tx.now)),
              )
            } else {
              (old state).tells(topic, id, status, minute)
            }
    }
  }

  // An announcement warns of the unavailable minutes that were warned of already, or are 48 hours
  // away. Nothing else gives a warning or breaks one.
  claim if succeeds {
    every id: Text, minute: Int {
      state.warns(id, minute)
        == if chosen.announces(id, minute) {
          reports(chosen.draft.periods, :unavailable, minute)
            and ((old state).warns(id, minute)
              or is_48_hours_before(clocks.reached(old state, old tx.now), minute))
        } else {
          (old state).warns(id, minute)
        }
    }
  }

  // Releasing an announcement changes no notice and no figure.
  claim if chosen.topic is :maintenance {
    identical(state.figure_amendments, (old state).figure_amendments)
      and (every id: Text { incident_notice(state, id) == incident_notice(old state, id) })
      and every id: Text, month: YearMonth, from: Minute {
        state.tally(id, month, from, minutes.containing(old tx.now))
          == (old state).tally(id, month, from, minutes.containing(old tx.now))
      }
  }

  // These are what `State.rules` asks of every route.
  claim new_notices_are_fit(old state, state)
  claim adds_no_contradiction(old state, state)
  claim overstates_nothing(old state, state)
  claim mergers_state_nothing(old state, state)
  claim excuses_nothing_afterwards(old state, state, old tx.now)
  claim amendments.are_complete(old state, state, old tx.now)

  Pending { topic, payment_type, name, draft } = chosen
  message = chosen.message(sent)
  internal_names = state.internal_names()
  screening.check_public(internal_names, message)
  screening.check_public(internal_names, name)
  screening.check_public(internal_names, payment_type)

  // The store refuses this too, but only at the end, and it has to come before `not_unavailable`.
  now = minutes.containing(tx.now)
  if topic is :incident and not draft.periods.all(period => period.span.is_known_at(now)) {
    fail error.conflict("{future_time_message}")
  }

  if sent is some(text) and wording.overstates(text, draft.periods) {
    fail error.new(
      422,
      "The draft has no unavailable period. Reword the message without \"unavailable\", or send none.",
      code: "not_unavailable",
    )
  }

  id = draft.replaces.first()?.id else tx.new_id()
  if draft.replaces.is_empty() and state.notices.has(id) { panic("a new id is never in use") }
  spec reached = clocks.reached(state, tx.now)
  released_at = clocks.release_date(state, topic, tx.now)
  notice = Notice {
    topic,
    payment_type,
    name,
    kind: draft.kind(),
    released_at,
    message,
    periods: draft.periods,
    in_time: match topic {
      :incident => []
      :maintenance =>
        warnings.in_time(state.warnings_of(payment_type), draft.extent, released_at).spans
    },
  }

  // A release that merges nothing needn't spend time on screening a merger's words.
  merger_message = if draft.replaces.size > 1 {
    chosen.merger_message(internal_names)
  } else {
    name
  }

  spec before = state
  last_begun = clocks.last_begun(state, tx.now)
  published_before = state.published(payment_type)
  save_notices(edit state, id, notice, draft.replaces, merger_message)
  proof tells_after_saving(before, state, chosen, id, notice, merger_message, last_begun)
  proof warns_after_saving(before, state, chosen, id, notice, merger_message, last_begun)

  prove every minute: Int {
    (minute <= last_begun or minute * 60_000_000 > tx.now.micros())
      and (minute > last_begun or not is_48_hours_before(reached, minute))
  }

  prove every other: Text, status: Status, minute: Int {
    if minute <= last_begun {
      state.tells(:maintenance, other, status, minute)
        == before.tells(:maintenance, other, status, minute)
    }
  }

  prove every other: Text, minute: Int {
    if minute <= last_begun { state.warns(other, minute) == before.warns(other, minute) }
  }

  // An announcement changes only minutes that haven't begun, and no figure has any of those.
  if topic is :incident {
    amendments.record(
      edit state,
      proof_only(before),
      published_before,
      id,
      draft.extent,
      tx.now,
      last_begun,
    )
  } else {
    proof amendments.figures_stay(before, state, last_begun)
  }

  id
}

// Merges the others that it replaces into `notice`, and saves that under `id`. It's saved last, so
// that it's listed before them.
fn save_notices(
  edit state: State,
  id: Str,
  notice: Notice,
  replaces: [Standing],
  merger_message: Str,
) {
  claim are_saved(old state, state, id, notice, replaces, merger_message)

  for at, other in replaces {
    invariant state.notices.row(id) == (old state).notices.row(id)
    invariant are_merged(old state, state, id, notice, replaces[..at], merger_message)

    if other.id != id {
      state.add_version(other.id, Notice {
        ..notice,
        kind: :merger,
        message: merger_message,
        periods: [],
        in_time: [],
        merged_into: id,
      })
    }
  }

  state.add_version(id, notice)
}

spec fn are_saved(
  before: State,
  after: State,
  id: Str,
  notice: Notice,
  replaces: [Standing],
  merger_message: Str,
) -> Bool {
  after.notices.row(id) is some(saved)
    and saved == Notice { ..notice, version: saved.version, position: saved.position }
    and are_merged(before, after, id, notice, replaces, merger_message)
}

// Apart from the one under `id`, those that it replaces are mergers, and the rest are unchanged.
spec fn are_merged(
  before: State,
  after: State,
  id: Str,
  notice: Notice,
  replaces: [Standing],
  merger_message: Str,
) -> Bool {
  every key: Text {
    key == id
      or if any other in replaces { other.id == key } {
        after.notices.row(key) is some(saved)
          and saved == Notice {
            ..notice,
            version: saved.version,
            position: saved.position,
            kind: :merger,
            message: merger_message,
            periods: [],
            in_time: [],
            merged_into: id,
          }
      } else {
        after.notices.row(key) == before.notices.row(key)
      }
  }
}

// The replaced notices spoke only of the draft's time, and no other notice did.
proof fn tells_after_saving(
  before: State,
  after: State,
  chosen: Pending,
  id: Str,
  notice: Notice,
  merger_message: Str,
  last_begun: Int,
) {
  require chosen.is_current(before, last_begun),
    are_saved(before, after, id, notice, chosen.draft.replaces, merger_message)
  require notice.is_about(chosen.topic, chosen.payment_type)
    and notice.periods == chosen.draft.periods
  require before.notices.row(id) is none or any other in chosen.draft.replaces { other.id == id }
  claim every topic: Topic, payment_type: Text, status: Status, minute: Int {
    after.tells(topic, payment_type, status, minute)
      == if topic == chosen.topic
          and payment_type == chosen.payment_type
          and chosen.draft.extent.has(minute) {
            should_tell(before, topic, payment_type, status, minute, last_begun)
          } else {
            before.tells(topic, payment_type, status, minute)
          }
  }
}

proof fn warns_after_saving(
  before: State,
  after: State,
  chosen: Pending,
  id: Str,
  notice: Notice,
  merger_message: Str,
  last_begun: Int,
) {
  require chosen.is_current(before, last_begun),
    are_saved(before, after, id, notice, chosen.draft.replaces, merger_message)
  require notice.is_about(chosen.topic, chosen.payment_type)
    and notice.periods == chosen.draft.periods
  require before.notices.row(id) is none or any other in chosen.draft.replaces { other.id == id }
  claim every payment_type: Text, minute: Int {
    after.warns(payment_type, minute)
      == if chosen.announces(payment_type, minute) {
        warnings.warns(notice.periods, notice.in_time, minute)
      } else {
        before.warns(payment_type, minute)
      }
  }
}
