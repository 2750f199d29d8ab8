// The stored data, and the rules that every change to it has to pass.
import time { YearMonth }
import server/saved_state { Tx }
import server/store
import ./access { Role }
import ./amendments
import ./drafts { Kind, Topic }
import ./figures { Figure, Published, Tally }
import ./minutes { Minute }
import ./names { Name }
import ./outages { Eras, Fault, Period, Status, reports }
import ./screening
import ./spans { Span }
import ./timeline { implies }
import ./warnings { Warning, are_given_of, is_48_hours_before }
import ./wording

// A kind of payment, as the public knows it. Nothing is reported of it before `tracked_from`.
pub data PaymentType { name: Name, tracked_from: Minute }

// An internal system. Its id and its aliases are all names that the public mustn't see.
pub data System { aliases: Aliases }
pub type Aliases = List<Name> where it.size <= 10

// The routes that could carry a payment type, over all the time that it has been tracked.
pub data RouteMap { eras: Eras }

// One version of a public notice or announcement. `name` is what its payment type was called at the
// time. A withdrawal or a merger has no periods.
pub data Notice {
  payment_type: Text,
  name: Text,
  version: Int = 1,
  kind: Kind,
  released_at: Moment,
  message: Text,
  periods: List<Period>,
  merged_into: Text? = none,
  topic: Topic = :incident,
  // An announcement's unavailable minutes can be planned only within these.
  in_time: List<Span> = [],
  // How many of its versions have come since the last one that was released from a draft.
  times_reworded: Int = 0,
  // The highest comes first in its topic's list. `released_at` can't stand in for it, since that
  // follows the clock. It's 0 in what was stored before there were positions.
  position: Int = 0,
}

// Whether it's a rewording of `earlier` that reports and warns of just what that did.
pub fn Notice.rewords(self, earlier: Notice) -> Bool {
  self == Notice {
    ..earlier,
    name: @name,
    version: @version,
    kind: @kind,
    released_at: @released_at,
    message: @message,
    times_reworded: earlier.times_reworded + 1,
    position: @position,
  }
}

// Each key begins with the topic's name. The lists go by position, and then by time.
pub data NoticeIndexes {
  released_at: store.Index<(Text, Moment)>,
  position: store.Index<(Text, Int, Moment)>,
  payment_type: store.Index<(Text, Text, Int, Moment)>,
}

pub NoticeIndexes is store.Indexes<Text, Notice> {
  fn add_keys(edit self, _id: Text, notice: Notice) {
    @released_at.add((notice.topic.name, notice.released_at))
    @position.add((notice.topic.name, notice.position, notice.released_at))
    @payment_type.add((notice.topic.name, notice.payment_type, notice.position, notice.released_at))
  }
}

pub data VersionIndexes { released_at: store.Index<Moment> }

pub VersionIndexes is store.Indexes<(Text, Int), Notice> {
  fn add_keys(edit self, _key: (Text, Int), notice: Notice) { @released_at.add(notice.released_at) }
}

// How one version of a notice changed a month's figure.
pub data FigureAmendment {
  amended_at: Moment,
  notice: Text,
  version: Int,
  before: Figure,
  after: Figure,
}

// A payment type, a month such as "2027-01", and which of that month's amendments it is.
pub type AmendmentKey = (Text, Text, Int)

pub type State {
  // What the engineers keep, which is private.
  pub systems: store.Table<Text, System> = store.Table(),
  pub maps: store.Table<Text, RouteMap> = store.Table(),  // by payment type
  pub faults: store.Table<Text, Fault> = store.Table(),
  pub maintenance: store.Table<Text, Fault> = store.Table(),  // planned work

  // What the officers have published, which anyone may read.
  pub payment_types: store.Table<Text, PaymentType> = store.Table(),
  pub notices: store.Table<Text, Notice, store.InMemory, NoticeIndexes> = store.Table(),
  // by id and version
  pub earlier_versions: store.Table<(Text, Int), Notice, store.InMemory, VersionIndexes> =
    store.Table(),
  pub figure_amendments: store.Table<AmendmentKey, FigureAmendment> = store.Table(),
}

pub State is store.Tables

pub const database = saved_state.Database<State>.new()

spec fn System.is_called(self, id: Str, name: Str) -> Bool {
  name == id or any alias in @aliases { alias == name }
}

pub fn System.names(self, id: Str) -> List<Text> {
  claim every name: Text { result.has(name) == @is_called(id, name) }

  var all: List<Text> = [id]
  for alias in @aliases { all.push(alias) }
  all
}

pub fn RouteMap.systems(self) -> Set<Text> {
  var systems = Set<Text>()
  for era in @eras {
    for route in era.routes {
      for requirement in route.requires {
        systems.add(requirement.system)
        for backup in requirement.backups { systems.add(backup) }
      }
    }
  }

  systems
}

pub fn State.uses_system(self, id: Str) -> Bool {
  @maps.all().values().any(map => map.systems().has(id))
    or @faults.all().values().any(fault => fault.system == id)
    or @maintenance.all().values().any(work => work.system == id)
}

pub fn State.uses_payment_type(self, id: Str) -> Bool { @maps.has(id) or @has_notices(id) }

fn State.has_notices(self, payment_type: Str) -> Bool {
  not @notices_of(:incident, payment_type).is_empty()
    or not @notices_of(:maintenance, payment_type).is_empty()
}

pub spec fn Notice.is_about(self, topic: Topic, payment_type: Str) -> Bool {
  @topic == topic and @payment_type == payment_type
}

// The latest version of each of a payment type's notices on a topic, with its id.
pub fn State.notices_of(self, topic: Topic, payment_type: Str) -> List<(Text, Notice)> {
  claim every (id, notice) in result {
    @notices.row(id) == notice and notice.is_about(topic, payment_type)
  }

  claim every id: Text {
    if @notices.row(id) is some(notice) and notice.is_about(topic, payment_type) {
      any row in result { row.0 == id }
    }
  }

  @notices.all_by(it => it.payment_type).under((topic.name, payment_type)).to_list()
}

// Whether the latest version of some notice on the topic gives the payment type that status in that
// minute.
pub spec fn State.tells(
  self,
  topic: Topic,
  payment_type: Str,
  status: Status,
  minute: Int,
) -> Bool {
  any id: Text {
    @notices.row(id) is some(notice)
      and notice.is_about(topic, payment_type)
      and reports(notice.periods, status, minute)
  }
}

// The periods that `published` gathers, but read straight from the table, without its index.
spec fn State.told_periods(self, payment_type: Str) -> [Period] {
  opaque

  claim every status: Status, minute: Int {
    reports(result, status, minute) == @tells(:incident, payment_type, status, minute)
  }

  @notices.entries()
    .filter(row => row.1.is_about(:incident, payment_type))
    .flat_map(row => row.1.periods)
}

// The same for its warnings.
spec fn State.told_warnings(self, payment_type: Str) -> [Warning] {
  opaque

  claim every minute: Int { are_given_of(result, minute) == @warns(payment_type, minute) }

  @notices.entries()
    .filter(row => row.1.is_about(:maintenance, payment_type))
    .map(row => Warning { periods: row.1.periods, in_time: row.1.in_time })
}

// What a payment type's notices and announcements add up to, for the part of a month that's between
// `tracked_from` and `until`.
pub spec fn State.tally(
  self,
  payment_type: Str,
  month: YearMonth,
  tracked_from: Int,
  until: Int,
) -> Tally {
  figures.tally_for(
    @told_periods(payment_type),
    @told_warnings(payment_type),
    month,
    tracked_from,
    until,
  )
}

// Whether `published` gives each month the figure that the stored notices and announcements do.
pub spec fn State.adds_up_as(self, payment_type: Str, published: Published) -> Bool {
  every month: YearMonth, tracked_from: Minute, until: Minute {
    figures.tally_for(published.periods, published.warnings, month, tracked_from, until)
      == @tally(payment_type, month, tracked_from, until)
  }
}

// All that the latest versions of a payment type's notices report, and its announcements warn of.
pub fn State.published(self, payment_type: Str) -> Published {
  claim @adds_up_as(payment_type, result)

  periods = @notices_of(:incident, payment_type).flat_map(((_, notice)) => notice.periods)
  prove every status: Status, minute: Int {
    reports(periods, status, minute) == @tells(:incident, payment_type, status, minute)
  }

  Published { periods, warnings: @warnings_of(payment_type) }
}

// All that the latest versions of a payment type's announcements report.
pub fn State.announced_periods(self, payment_type: Str) -> List<Period> {
  claim every status: Status, minute: Int {
    reports(result, status, minute) == @tells(:maintenance, payment_type, status, minute)
  }

  @notices_of(:maintenance, payment_type).flat_map(((_, notice)) => notice.periods)
}

// Whether the latest version of some announcement calls that minute unavailable, and was in time
// to.
pub spec fn State.warns(self, payment_type: Str, minute: Int) -> Bool {
  any id: Text {
    @notices.row(id) is some(notice)
      and notice.is_about(:maintenance, payment_type)
      and warnings.warns(notice.periods, notice.in_time, minute)
  }
}

pub fn State.warnings_of(self, payment_type: Str) -> List<Warning> {
  claim every minute: Int { are_given_of(result, minute) == @warns(payment_type, minute) }

  @notices_of(:maintenance, payment_type)
    .map(((_, notice)) => Warning { periods: notice.periods, in_time: notice.in_time })
}

fn State.top_position(self, topic: Topic) -> Int {
  top = @notices.all_by(it => it.position).under(topic.name).reversed().limit(1).values()
  top.first()?.position else 0
}

// Saves `notice` as the next version under `id`, at the top of its list, and keeps the one that it
// replaces.
pub fn State.add_version(edit self, id: Str, take notice: Notice) {
  notice.position = @top_position(notice.topic) + 1
  if @notices.get(id) is some(earlier) {
    notice.version = earlier.version + 1
    @earlier_versions.insert((id, earlier.version), earlier)
  }

  @notices.put(id, notice)
}

spec fn State.lists_name(self, name: Str) -> Bool {
  any id: Text {
    @systems.row(id) is some(system) and system.is_called(id, name)
  }
}

// Whether `text` has a listed system's id or alias in it, spelled as it was listed.
spec fn State.names_system(self, text: Str) -> Bool {
  any name: Text { @lists_name(name) and text.contains(name) }
}

pub fn State.internal_names(self) -> List<Text> {
  claim every name: Text { result.has(name) == @lists_name(name) }

  rows = @systems.all().to_list()
  var names = List<Text>()
  for at, (id, system) in rows {
    invariant every name: Text {
      names.has(name) == any row in rows[..at] { row.1.is_called(row.0, name) }
    }

    names.append(system.names(id))
  }

  prove every id: Text {
    if @systems.row(id) is not none {
      any row in rows { row.0 == id }
    }
  }

  names
}

pub const future_time_message: Literal =
  "The notice gives a time that hasn't come yet. Check the map's changes."

pub State is saved_state.Stored {
  keeps_members = true

  fn rules(before: State, after: State, edit tx: Tx) {
    // A new table won't compile until it's listed here.
    State {
      systems,
      maps,
      faults,
      maintenance,
      payment_types,
      notices,
      earlier_versions,
      figure_amendments,
    } = after

    keeps_private = systems.all_changes(before.systems, (_, _, _) => false)
      and maps.all_changes(before.maps, (_, _, _) => false)
      and faults.all_changes(before.faults, (_, _, _) => false)
      and maintenance.all_changes(before.maintenance, (_, _, _) => false)
    is_engineer = tx.role == Role.engineer.number
    tx.guard_rule("only an engineer changes what's private", keeps_private or is_engineer)

    keeps_public = payment_types.all_changes(before.payment_types, (_, _, _) => false)
      and notices.all_changes(before.notices, (_, _, _) => false)
      and earlier_versions.all_changes(before.earlier_versions, (_, _, _) => false)
      and figure_amendments.all_changes(before.figure_amendments, (_, _, _) => false)
    is_officer = tx.role == Role.officer.number
    tx.guard_rule("only an officer changes what's public", keeps_public or is_officer)

    kept_apart = tx.keeps_rule(
      "a change to what's private changes nothing public",
      keeps_private or keeps_public,
    )
    proved require kept_apart

    // Either would change its published figures with no amendment.
    tracking = payment_types.all_changes(before.payment_types, (id, previous, latest) => {
      earlier = previous else return true
      later = latest else return not after.has_notices(id)
      later.tracked_from == earlier.tracked_from
    })

    kept_tracking =
      tx.keeps_rule("a payment type keeps its tracked_from, and stays if it has a notice", tracking)
    proved require kept_tracking

    history = earlier_versions.all_old_rows(before.earlier_versions, _ => false)
      and figure_amendments.all_old_rows(before.figure_amendments, _ => false)
    kept_history =
      tx.keeps_rule("earlier versions and amendments are never edited or removed", history)
    proved require kept_history

    versions = notices.all_changes(before.notices, (id, previous, latest) => {
      earlier = previous else return true
      latest is some(notice)
        and notice.version > earlier.version
        and earlier_versions.get((id, earlier.version)) == earlier
    })

    kept_versions =
      tx.keeps_rule("a notice changes only by a new version, and the old one is kept", versions)
    proved require kept_versions

    tx.guard_rule(
      "a notice never becomes an announcement, nor the other way round",
      notices.all_changes(before.notices, (_, previous, latest) => {
        previous is none or previous?.topic == latest?.topic
      }),
    )

    // Earlier versions are public too, and the rules on a notice's words and times don't see them.
    tx.guard_rule(
      "a version is kept only as it was released",
      earlier_versions.all_changes(before.earlier_versions, (key, _, latest) => {
        latest is some(kept) and kept.version == key.1 and before.notices.get(key.0) == kept
      }),
    )

    tx.guard_rule(
      "no new version of a notice has an internal name in it",
      new_notices_are_clean(before, after),
    )

    // The proofs take an ongoing fault to last for ever, so they'd let a forecast pass as true.
    now = minutes.containing(tx.now)
    tx.guard_rule(
      "no new version of a notice gives a time that hasn't come",
      notices.all_changes(before.notices, (_, previous, latest) => {
        notice = latest else return true
        notice.topic is :maintenance
          or (previous is some(earlier) and notice.rewords(earlier))
          or notice.periods.all(period => period.span.is_known_at(now))
      }),
      message: future_time_message,
    )

    tx.guard_rule(
      "the quota of systems",
      systems.size() <= 2_000,
      message: "There are too many systems.",
    )
    tx.guard_rule(
      "the quota of faults",
      faults.size() <= 100_000,
      message: "There are too many faults.",
    )
    tx.guard_rule(
      "the quota of planned work",
      maintenance.size() <= 10_000,
      message: "There is too much planned work.",
    )
    tx.guard_rule(
      "the quota of payment types",
      payment_types.size() <= 100,
      message: "There are too many payment types.",
    )

    // These never run. They're proved of every route, including any that's added later.
    if not tx.skips_proof {
      proved require amendments.are_complete(before, after, tx.now)
      proved require new_notices_are_fit(before, after)
      proved require adds_no_contradiction(before, after)
      proved require overstates_nothing(before, after)
      proved require mergers_state_nothing(before, after)
      proved require excuses_nothing_afterwards(before, after, tx.now)
    }
  }
}

// Each notice that was saved reports only what happened, and each announcement only what's planned
// or was already announced, unless it was just reworded. Neither names a system.
pub spec fn new_notices_are_fit(before: State, after: State) -> Bool {
  opaque

  claim if identical(before.notices, after.notices) { result }

  every id: Text {
    if after.notices.row(id) is some(saved) and before.notices.row(id) != saved {
      not before.names_system(saved.message)
        and not before.names_system(saved.name)
        and not before.names_system(saved.payment_type)
        and every status: Status, minute: Int {
          if reports(saved.periods, status, minute) {
            implies(before, saved.topic, saved.payment_type, status, minute)
              or (saved.topic is :maintenance
                and before.tells(:maintenance, saved.payment_type, status, minute))
              or (before.notices.row(id) is some(earlier)
                and saved.times_reworded == earlier.times_reworded + 1
                and saved.is_about(earlier.topic, earlier.payment_type)
                and saved.periods == earlier.periods)
          }
        }
    }
  }
}

// A minute comes to be warned of only while it's at least 48 hours away. Once it has begun, neither
// that nor what was announced of it can change.
pub spec fn excuses_nothing_afterwards(before: State, after: State, clock: Moment) -> Bool {
  opaque

  claim if identical(before.notices, after.notices) { result }

  (every id: Text, minute: Int {
    if after.warns(id, minute) and not before.warns(id, minute) {
      is_48_hours_before(clock, minute)
    }
  })
    and every id: Text, status: Status, minute: Int {
      if minute * 60_000_000 <= clock.micros() {
        after.warns(id, minute) == before.warns(id, minute)
          and after.tells(:maintenance, id, status, minute)
            == before.tells(:maintenance, id, status, minute)
      }
    }
}

// No minute comes to be both unavailable and degraded, which would have a figure count it twice.
pub spec fn adds_no_contradiction(before: State, after: State) -> Bool {
  opaque

  claim if identical(before.notices, after.notices) { result }

  every topic: Topic, id: Text, minute: Int {
    if after.tells(topic, id, :unavailable, minute) and after.tells(topic, id, :degraded, minute) {
      before.tells(topic, id, :unavailable, minute) and before.tells(topic, id, :degraded, minute)
    }
  }
}

// A notice is saved with the word "unavailable" only if it has such a period. The service's own
// words are let off, since a payment type's name is in those.
pub spec fn overstates_nothing(before: State, after: State) -> Bool {
  opaque

  claim if identical(before.notices, after.notices) { result }

  every id: Text {
    if after.notices.row(id) is some(saved)
        and before.notices.row(id) != saved
        and saved.message.lower_ascii().contains("unavailable") {
      (any period in saved.periods { period.status is :unavailable })
        or (saved.kind is :merger and saved.has_merger_words())
        or if wording.message(saved.topic, saved.name, saved.periods) returns drafted {
          saved.message == drafted
        }
    }
  }
}

// Merging a notice away leaves it no status or time of its own, in its periods or in its words.
pub spec fn mergers_state_nothing(before: State, after: State) -> Bool {
  opaque

  claim if identical(before.notices, after.notices) { result }

  every id: Text {
    if after.notices.row(id) is some(saved)
        and saved.merged_into is some(main)
        and before.notices.row(id)?.merged_into != main {
      saved.periods.is_empty() and saved.has_merger_words()
    }
  }
}

pub spec fn Notice.has_merger_words(self) -> Bool {
  @message == @name or if wording.merger_message(@topic, @name) returns words { @message == words }
}

fn new_notices_are_clean(before: State, after: State) -> Bool {
  // A release may give many mergers the same words, so each text is screened just once.
  var texts = Set<Text>()
  _ = after.notices.all_changes(before.notices, (_, _, latest) => {
    if latest is some(notice) {
      texts.extend([notice.payment_type, notice.name, notice.message])
    }

    true
  })

  texts.all(text => screening.is_clean(after.internal_names(), text))
}
