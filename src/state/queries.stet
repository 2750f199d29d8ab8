// What can be asked of the stored data: what is in use, the internal names, and what is published.
part of state

spec fn System.is_called(self, id: Str, name: Str) -> Bool {
  name == id or any alias in @aliases { alias == name }
}

pub fn System.names(self, id: Str) -> List<Text> {
  claim every name: Text { result.has(name) == @is_called(id, name) }

  var all: List<Text> = [id]
  for alias in @aliases { all.push(alias) }
  all
}

spec fn State.lists_name(self, name: Str) -> Bool {
  any id: Text {
    @systems.row(id) is some(system) and system.is_called(id, name)
  }
}

// Whether `text` has a listed system's id or alias in it, spelled as it was listed.
spec fn State.names_system(self, text: Str) -> Bool {
  any name: Text { @lists_name(name) and text.contains(name) }
}

pub fn State.internal_names(self) -> List<Text> {
  claim every name: Text { result.has(name) == @lists_name(name) }

  rows = @systems.all().to_list()
  var names = List<Text>()
  for at, (id, system) in rows {
    invariant every name: Text {
      names.has(name) == any row in rows[..at] { row.1.is_called(row.0, name) }
    }

    names.append(system.names(id))
  }

  prove every id: Text {
    if @systems.row(id) is not none {
      any row in rows { row.0 == id }
    }
  }

  names
}

pub fn RouteMap.systems(self) -> Set<Text> {
  var systems = Set<Text>()
  for era in @eras {
    for route in era.routes {
      for requirement in route.requires {
        systems.add(requirement.system)
        for backup in requirement.backups { systems.add(backup) }
      }
    }
  }

  systems
}

pub fn State.uses_system(self, id: Str) -> Bool {
  @maps.all().values().any(map => map.systems().has(id))
    or @faults.all().values().any(fault => fault.system == id)
    or @maintenance.all().values().any(work => work.system == id)
}

pub fn State.uses_payment_type(self, id: Str) -> Bool { @maps.has(id) or @has_notices(id) }

fn State.has_notices(self, payment_type: Str) -> Bool {
  not @notices_of(:incident, payment_type).is_empty()
    or not @notices_of(:maintenance, payment_type).is_empty()
}

pub spec fn Notice.is_about(self, topic: Topic, payment_type: Str) -> Bool {
  @topic == topic and @payment_type == payment_type
}

// The latest version under `id`, unless that's on the other topic.
pub fn State.find_notice(self, topic: Topic, id: Str) -> Notice? {
  latest = try @notices.get(id)
  if latest.topic == topic { latest } else { none }
}

// The latest version of each of a payment type's notices on a topic, with its id.
pub fn State.notices_of(self, topic: Topic, payment_type: Str) -> List<(Text, Notice)> {
  claim every (id, notice) in result {
    @notices.row(id) == notice and notice.is_about(topic, payment_type)
  }

  claim every id: Text {
    if @notices.row(id) is some(notice) and notice.is_about(topic, payment_type) {
      any row in result { row.0 == id }
    }
  }

  @notices.all_by(it => it.payment_type).under((topic.name, payment_type)).to_list()
}

// Whether the latest version of some notice on the topic gives the payment type that status in that
// minute.
pub spec fn State.tells(
  self,
  topic: Topic,
  payment_type: Str,
  status: Status,
  minute: Int,
) -> Bool {
  any id: Text {
    @notices.row(id) is some(notice)
      and notice.is_about(topic, payment_type)
      and reports(notice.periods, status, minute)
  }
}

// The periods that `published` gathers, but read straight from the table, without its index.
spec fn State.told_periods(self, payment_type: Str) -> [Period] {
  opaque

  claim every status: Status, minute: Int {
    reports(result, status, minute) == @tells(:incident, payment_type, status, minute)
  }

  @notices.entries()
    .filter(row => row.1.is_about(:incident, payment_type))
    .flat_map(row => row.1.periods)
}

// The same for its warnings.
spec fn State.told_warnings(self, payment_type: Str) -> [Warning] {
  opaque

  claim every minute: Int { are_given_of(result, minute) == @warns(payment_type, minute) }

  @notices.entries()
    .filter(row => row.1.is_about(:maintenance, payment_type))
    .map(row => Warning { periods: row.1.periods, in_time: row.1.in_time })
}

// What a payment type's notices and announcements add up to, for the part of a month that's between
// `tracked_from` and `until`.
pub spec fn State.tally(
  self,
  payment_type: Str,
  month: YearMonth,
  tracked_from: Int,
  until: Int,
) -> Tally {
  figures.tally_for(
    @told_periods(payment_type),
    @told_warnings(payment_type),
    month,
    tracked_from,
    until,
  )
}

// Whether `published` gives each month the figure that the stored notices and announcements do.
pub spec fn State.adds_up_as(self, payment_type: Str, published: Published) -> Bool {
  every month: YearMonth, tracked_from: Minute, until: Minute {
    figures.tally_for(published.periods, published.warnings, month, tracked_from, until)
      == @tally(payment_type, month, tracked_from, until)
  }
}

// All that the latest versions of a payment type's notices report, and its announcements warn of.
pub fn State.published(self, payment_type: Str) -> Published {
  claim @adds_up_as(payment_type, result)

  periods = @notices_of(:incident, payment_type).flat_map(((_, notice)) => notice.periods)
  prove every status: Status, minute: Int {
    reports(periods, status, minute) == @tells(:incident, payment_type, status, minute)
  }

  Published { periods, warnings: @warnings_of(payment_type) }
}

// All that the latest versions of a payment type's announcements report.
pub fn State.announced_periods(self, payment_type: Str) -> List<Period> {
  claim every status: Status, minute: Int {
    reports(result, status, minute) == @tells(:maintenance, payment_type, status, minute)
  }

  @notices_of(:maintenance, payment_type).flat_map(((_, notice)) => notice.periods)
}

// Whether the latest version of some announcement calls that minute unavailable, and was in time
// to.
pub spec fn State.warns(self, payment_type: Str, minute: Int) -> Bool {
  any id: Text {
    @notices.row(id) is some(notice)
      and notice.is_about(:maintenance, payment_type)
      and warnings.warns(notice.periods, notice.in_time, minute)
  }
}

pub fn State.warnings_of(self, payment_type: Str) -> List<Warning> {
  claim every minute: Int { are_given_of(result, minute) == @warns(payment_type, minute) }

  @notices_of(:maintenance, payment_type)
    .map(((_, notice)) => Warning { periods: notice.periods, in_time: notice.in_time })
}
