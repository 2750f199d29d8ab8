// How the API says no.
import error
import json { Json }
import server/http { Request, Response }
import /src/screening

pub fn unknown_system() -> error.Error {
  error.bad_request("A system has to be listed before it's used.", code: "unknown_system")
}

// Fails with 422 if `text` has any of `names` in it.
pub fn keep_out(names: [Text], text: Str) {
  claim if succeeds {
    every name in names { not text.contains(name) }
  }

  found = screening.names_in(text, names)
  if found.is_empty() { return }

  // A sentence's values reach the caller, but not the log.
  fail error.with_sentence(
    error.new(422, code: "internal_name"),
    "The public would see an internal system's name.",
    found.map(name => (copy "name", name)),
  )
}

data NamesFound is Json { error: Text, message: Text, names: List<Text> }

// The reply to any failure. One from `keep_out` also lists the names that were found.
pub fn respond(request: Request, failure: error.Error) -> Response {
  if failure.client_code() == "internal_name" and failure.sentence() is some((message, values)) {
    body = NamesFound { error: "internal_name", message, names: values.map(((_, name)) => name) }
    return http.json(422, json.encode(body))
  }

  http.coded_errors(request, failure)
}
