// The stored data. Its parts have the queries of it, and the rules that every change has to pass.
part state/queries, state/rules, state/proved_rules

import time { YearMonth }
import server/saved_state { Tx }
import server/store
import ./access { Role }
import ./amendments
import ./drafts { Kind, Topic }
import ./figures { Figure, Published, Tally }
import ./minutes { Minute }
import ./names { Name }
import ./outages { Eras, Fault, Period, Status, reports }
import ./screening
import ./spans { Span }
import ./timeline { implies }
import ./warnings { Warning, are_given_of, is_48_hours_before }
import ./wording

// A kind of payment, as the public knows it. Nothing is reported of it before `tracked_from`.
pub data PaymentType { name: Name, tracked_from: Minute }

// An internal system. Its id and its aliases are all names that the public mustn't see.
pub data System { aliases: Aliases }
pub type Aliases = List<Name> where it.size <= 10

// The routes that could carry a payment type, over all the time that it has been tracked.
pub data RouteMap { eras: Eras }

// One version of a public notice or announcement. `name` is what its payment type was called at the
// time. A withdrawal or a merger has no periods.
pub data Notice {
  payment_type: Text,
  name: Text,
  version: Int = 1,
  kind: Kind,
  released_at: Moment,
  message: Text,
  periods: List<Period>,
  merged_into: Text? = none,
  topic: Topic = :incident,
  // An announcement's unavailable minutes can be planned only within these.
  in_time: List<Span> = [],
  // How many of its versions have come since the last one that was released from a draft.
  times_reworded: Int = 0,
  // The highest comes first in its topic's list. `released_at` can't stand in for it, since that
  // follows the clock. It's 0 in what was stored before there were positions.
  position: Int = 0,
}

// Whether it's a rewording of `earlier` that reports and warns of just what that did.
pub fn Notice.rewords(self, earlier: Notice) -> Bool {
  self == Notice {
    ..earlier,
    name: @name,
    version: @version,
    kind: @kind,
    released_at: @released_at,
    message: @message,
    times_reworded: earlier.times_reworded + 1,
    position: @position,
  }
}

// Each key begins with the topic's name. The lists go by position, and then by time.
pub data NoticeIndexes {
  released_at: store.Index<(Text, Moment)>,
  position: store.Index<(Text, Int, Moment)>,
  payment_type: store.Index<(Text, Text, Int, Moment)>,
}

pub NoticeIndexes is store.Indexes<Text, Notice> {
  fn add_keys(edit self, _id: Text, notice: Notice) {
    @released_at.add((notice.topic.name, notice.released_at))
    @position.add((notice.topic.name, notice.position, notice.released_at))
    @payment_type.add((notice.topic.name, notice.payment_type, notice.position, notice.released_at))
  }
}

pub data VersionIndexes { released_at: store.Index<Moment> }

pub VersionIndexes is store.Indexes<(Text, Int), Notice> {
  fn add_keys(edit self, _key: (Text, Int), notice: Notice) { @released_at.add(notice.released_at) }
}

// How one version of a notice changed a month's figure.
pub data FigureAmendment {
  amended_at: Moment,
  notice: Text,
  version: Int,
  before: Figure,
  after: Figure,
}

// A payment type, a month's `amendments.month_key`, and which of that month's amendments it is.
pub type AmendmentKey = (Text, Text, Int)

pub type State {
  // What the engineers keep, which is private.
  pub systems: store.Table<Text, System> = store.Table(),
  pub maps: store.Table<Text, RouteMap> = store.Table(),  // by payment type
  pub faults: store.Table<Text, Fault> = store.Table(),
  pub maintenance: store.Table<Text, Fault> = store.Table(),  // planned work

  // What the officers have published, which anyone may read.
  pub payment_types: store.Table<Text, PaymentType> = store.Table(),
  pub notices: store.Table<Text, Notice, store.InMemory, NoticeIndexes> = store.Table(),
  // by id and version
  pub earlier_versions: store.Table<(Text, Int), Notice, store.InMemory, VersionIndexes> =
    store.Table(),
  pub figure_amendments: store.Table<AmendmentKey, FigureAmendment> = store.Table(),
}

pub State is store.Tables

pub const database = saved_state.Database<State>.new()

fn State.top_position(self, topic: Topic) -> Int {
  top = @notices.all_by(it => it.position).under(topic.name).reversed().limit(1).values()
  top.first()?.position else 0
}

// Saves `notice` as the next version under `id`, at the top of its list, and keeps the one that it
// replaces.
pub fn State.add_version(edit self, id: Str, take notice: Notice) {
  notice.position = @top_position(notice.topic) + 1
  if @notices.get(id) is some(earlier) {
    notice.version = earlier.version + 1
    @earlier_versions.insert((id, earlier.version), earlier)
  }

  @notices.put(id, notice)
}
