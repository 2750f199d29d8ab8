// The checks on a new version's words, which a release and a rewording share. They're two steps,
// since a release has a refusal of its own that comes between them.
import error
import ./outages { Period }
import ./screening { is_clean }
import ./wording

// Fails with 422 unless the public may be shown each text that the version has.
pub fn screen(internal_names: [Text], message: Str, name: Str, payment_type: Str) {
  claim succeeds
    == (is_clean(internal_names, message)
      and is_clean(internal_names, name)
      and is_clean(internal_names, payment_type))

  screening.check_public(internal_names, message)
  screening.check_public(internal_names, name)
  screening.check_public(internal_names, payment_type)
}

// Fails with 422, and gives the officer `advice`, if their message says "unavailable" and no period
// does.
pub fn check_not_overstated(message: Str, periods: [Period], take advice: error.Sentence) {
  if wording.overstates(message, periods) { fail error.new(422, advice, code: "not_unavailable") }
}
