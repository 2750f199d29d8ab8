// The rules that every change to the stored data has to pass.
part of state

pub const future_time_message: Literal =
  "The notice gives a time that hasn't come yet. Check the map's changes."

pub State is saved_state.Stored {
  keeps_members = true

  fn rules(before: State, after: State, edit tx: Tx) {
    guard_roles(before, after, edit tx)
    guard_tracking(before, after, edit tx)
    guard_history(before, after, edit tx)
    guard_words(before, after, edit tx)
    guard_times(before, after, edit tx)
    guard_quotas(after, edit tx)

    // These never run. They're proved of every route, including any that's added later.
    if not tx.skips_proof {
      proved require amendments.are_complete(before, after, tx.now)
      proved require new_notices_are_fit(before, after)
      proved require adds_no_contradiction(before, after)
      proved require overstates_nothing(before, after)
      proved require mergers_state_nothing(before, after)
      proved require excuses_nothing_afterwards(before, after, tx.now)
    }
  }
}

fn guard_roles(before: State, after: State, edit tx: Tx) {
  // A new table won't compile until it's listed here.
  State {
    systems,
    maps,
    faults,
    maintenance,
    payment_types,
    notices,
    earlier_versions,
    figure_amendments,
  } = after

  keeps_private = systems.all_changes(before.systems, (_, _, _) => false)
    and maps.all_changes(before.maps, (_, _, _) => false)
    and faults.all_changes(before.faults, (_, _, _) => false)
    and maintenance.all_changes(before.maintenance, (_, _, _) => false)
  is_engineer = tx.role == Role.engineer.number
  tx.guard_rule("only an engineer changes what's private", keeps_private or is_engineer)

  keeps_public = payment_types.all_changes(before.payment_types, (_, _, _) => false)
    and notices.all_changes(before.notices, (_, _, _) => false)
    and earlier_versions.all_changes(before.earlier_versions, (_, _, _) => false)
    and figure_amendments.all_changes(before.figure_amendments, (_, _, _) => false)
  is_officer = tx.role == Role.officer.number
  tx.guard_rule("only an officer changes what's public", keeps_public or is_officer)

  kept_apart = tx.keeps_rule(
    "a change to what's private changes nothing public",
    keeps_private or keeps_public,
  )
  proved require kept_apart
}

// Moving `tracked_from`, or removing the payment type, would change its figures with no amendment.
fn guard_tracking(before: State, after: State, edit tx: Tx) {
  tracking = after.payment_types.all_changes(before.payment_types, (id, previous, latest) => {
    earlier = previous else return true
    later = latest else return not after.has_notices(id)
    later.tracked_from == earlier.tracked_from
  })

  kept_tracking =
    tx.keeps_rule("a payment type keeps its tracked_from, and stays if it has a notice", tracking)
  proved require kept_tracking
}

fn guard_history(before: State, after: State, edit tx: Tx) {
  history = after.earlier_versions.all_old_rows(before.earlier_versions, _ => false)
    and after.figure_amendments.all_old_rows(before.figure_amendments, _ => false)
  kept_history =
    tx.keeps_rule("earlier versions and amendments are never edited or removed", history)
  proved require kept_history

  versions = after.notices.all_changes(before.notices, (id, previous, latest) => {
    earlier = previous else return true
    latest is some(notice)
      and notice.version > earlier.version
      and after.earlier_versions.get((id, earlier.version)) == earlier
  })

  kept_versions =
    tx.keeps_rule("a notice changes only by a new version, and the old one is kept", versions)
  proved require kept_versions

  tx.guard_rule(
    "a notice never becomes an announcement, nor the other way round",
    after.notices.all_changes(before.notices, (_, previous, latest) => {
      previous is none or previous?.topic == latest?.topic
    }),
  )

  // Earlier versions are public too, and the rules on a notice's words and times don't see them.
  tx.guard_rule(
    "a version is kept only as it was released",
    after.earlier_versions.all_changes(before.earlier_versions, (key, _, latest) => {
      latest is some(kept) and kept.version == key.1 and before.notices.get(key.0) == kept
    }),
  )
}

fn guard_words(before: State, after: State, edit tx: Tx) {
  // A release may give many mergers the same words, so each text is screened just once.
  var texts = Set<Text>()
  _ = after.notices.all_changes(before.notices, (_, _, latest) => {
    if latest is some(notice) {
      texts.extend([notice.payment_type, notice.name, notice.message])
    }

    true
  })

  tx.guard_rule(
    "no new version of a notice has an internal name in it",
    texts.all(text => screening.is_clean(after.internal_names(), text)),
  )
}

// The proofs take an ongoing fault to last for ever, so they'd let a forecast pass as true.
fn guard_times(before: State, after: State, edit tx: Tx) {
  now = minutes.containing(tx.now)
  tx.guard_rule(
    "no new version of a notice gives a time that hasn't come",
    after.notices.all_changes(before.notices, (_, previous, latest) => {
      notice = latest else return true
      notice.topic is :maintenance
        or (previous is some(earlier) and notice.rewords(earlier))
        or notice.periods.all(period => period.span.is_known_at(now))
    }),
    message: future_time_message,
  )
}

fn guard_quotas(after: State, edit tx: Tx) {
  tx.guard_rule(
    "the quota of systems",
    after.systems.size() <= 2_000,
    message: "There are too many systems.",
  )
  tx.guard_rule(
    "the quota of faults",
    after.faults.size() <= 100_000,
    message: "There are too many faults.",
  )
  tx.guard_rule(
    "the quota of planned work",
    after.maintenance.size() <= 10_000,
    message: "There is too much planned work.",
  )
  tx.guard_rule(
    "the quota of payment types",
    after.payment_types.size() <= 100,
    message: "There are too many payment types.",
  )
}
