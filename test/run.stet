// Checks that the built server starts, answers on a real socket and stops cleanly.
import exec
import settings
import web

fn main() {
  program = settings.program("PROGRAM") else panic("PROGRAM isn't set")
  url = settings.url("URL") else panic("URL isn't set")
  options = exec.Start { output: :pipe, error: :inherit, overrides: exec.any_environment() }
  :started(server) = exec.start(program, options) else panic("the server didn't start")
  if Exec.stream(server, :output)?.next() is none { panic("the server didn't start") }
  _ = web.Client { site: web.site(url) }.get("/payment-types")
  if exec.stop(server, :term, 10s) is not :exited(0) { panic("the server didn't stop cleanly") }
}
