// The reply to each failure, whether it's ours or the library's.
import error
import server/http
import ./turns

pub fn render(request: http.Request, failure: error.Error) -> http.Response {
  // A server that stops gives 504 to each route that has begun, as its write may have been done. An
  // upload that never had its turn gets the 503 that any other waiting write does.
  if failure.status == 504 and turns.is_upload_waiting() {
    not_started = error.with_client_message(
      error.unavailable(),
      "the request timed out before it started, so nothing was done",
    )
    return http.json_errors(request, not_started).header("retry-after", "1")
  }

  // Each handler refuses a bad request itself. So a write that breaks one of the database's
  // constraints is our bug, and mustn't be answered with the library's 400 or 409.
  if failure.cause is :constraint(name) | :foreign_key(name) {
    return http.json_errors(request, error.other("a write broke the constraint {name}"))
  }

  http.json_errors(request, failure)
}
