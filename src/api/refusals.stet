// How the API says no.
import error
import json { Json }
import server/http { Request, Response }

pub fn unknown_system() -> error.Error {
  error.bad_request("A system has to be listed before it's used.", code: "unknown_system")
}

data NamesFound is Json { error: Text, message: Text, names: List<Text> }

// The reply to any failure. One from `screening.keep_out` also lists the names that were found.
pub fn respond(request: Request, failure: error.Error) -> Response {
  if failure.client_code() == "internal_name" and failure.sentence() is some((message, values)) {
    body = NamesFound { error: "internal_name", message, names: values.map(((_, name)) => name) }
    return http.json(422, json.encode(body))
  }

  http.coded_errors(request, failure)
}
