// Gives a released notice or announcement new words, and leaves all that it reports as it was.
import error
import ./drafts { Kind, Topic }
import ./screening
import ./state { Notice, State }
import ./wording

// Saves `message` as the next version of the one that the officer read, unless it has those words.
pub fn reword(edit state: State, topic: Topic, id: Str, version: Int, message: Str, now: Moment) {
  latest = error.found(state.notices.get(id))
  if latest.topic != topic { fail error.not_found() }
  if latest.version != version {
    fail error.conflict("That isn't the latest version. Read it again.", code: "stale_version")
  }

  if latest.message == message { return }

  name = (state.payment_types.get(latest.payment_type) else panic("it has a notice")).name
  internal_names = state.internal_names()
  screening.check_public(internal_names, message)
  screening.check_public(internal_names, name)
  screening.check_public(internal_names, latest.payment_type)

  // A merger has no periods, and speaks of those of the notice that it points to.
  main = state.notices.get(latest.merged_into else id) else panic("a notice is never removed")
  if wording.overstates(message, main.periods) {
    fail error.new(
      422,
      "It has no unavailable period. Reword the message without \"unavailable\".",
      code: "not_unavailable",
    )
  }

  kind: Kind = if latest.kind is :withdrawal | :merger { latest.kind } else { :rewording }
  state.add_version(id, Notice {
    ..latest,
    name,
    kind,
    released_at: state.rewording_time(now),
    message,
    times_reworded: latest.times_reworded + 1,
  })
}
