// A write that waits for a lock holds one of the database's few connections, which every request
// needs. So writes first wait here, where they hold nothing. Requests for gaps do too, in queues of
// their own, since each can keep a connection busy for a second.
import error
import server/http
import server/slots
import ./access { Bearer }
import ./api
import ./gaps
import ./uploads

// How many of a studio's requests of each kind may run at once. Each person only has one of those
// places.
pub table Work | places_per_studio: Int {
  write        | 3
  find_gaps    | 1
}

// The most copies of the hardest score take under 30 seconds to rewrite, and a write may have to
// wait for a few of those.
const longest_wait = 2m
pub const time_limit = longest_wait + 1m

// For each of a studio's routes that waits here. With a time limit of its own, a request doesn't
// count among the few hundred that the server runs at once, which reads need. It may also use more
// CPU time, as a rewrite has to.
pub const options = http.Options { time_limit }

// All studios together get no more places than four can fill with writes, so that reads have their
// share of the cores. Reads also keep four connections, of which only two can take a transaction.
const most_places = 12
const connections_for_reads = 4

pub type InTurn { places: Int }

pub fn InTurn.new(connections: Int) -> InTurn {
  InTurn { places: (connections - connections_for_reads).clamp(1, most_places) }
}

pub InTurn is http.Order<Bearer> {
  fn answer(
    self,
    edit arrived: http.Arrived<Bearer>,
    steps: http.OrderSteps<Bearer>,
  ) -> http.Response {
    arrived.require_path()
    route = arrived.require_route()
    if not route.writes and arrived.pattern(route) != gaps.path { return arrived.run(steps, route) }
    work = if route.writes { Work.write } else { Work.find_gaps }
    caller = arrived.caller() else return arrived.run(steps, route)

    // A body that's slow to arrive mustn't hold a place. `run` refuses one that's too large.
    is_upload = uploads.routes.has("{route.method} {arrived.pattern(route)}")
    limit = if is_upload { api.max_score_body } else { api.max_body }
    arrived.read_body(steps, limit) catch error.Error { status: 413, .. } {}

    // An upload's body is still unread, so it takes its turn later.
    if is_upload { return arrived.run(steps, route) }
    @run(caller, work, () => arrived.run(steps, route))
  }
}

// Waits for the caller's turn, and holds it during `run`. All of the body has to have arrived.
pub fn InTurn.run(
  self,
  caller: Bearer,
  work: Work,
  run: fn() -> http.Response fails error.Error,
) -> http.Response {
  deadline = Clock.monotonic() + longest_wait
  in_turn("{work.name} by account {caller.account_id}", 1, deadline, () => {
    in_turn("{work.name} in studio {caller.studio_id}", work.places_per_studio, deadline, () => {
      // The admin's writes are quick, and one may be to end a stolen token.
      if caller.is_admin() { return run() }
      in_turn("all studios", @places, deadline, () => {
        caller.require_live_token()
        run()
      })
    })
  }) catch e {
    // An ended token gets 401 even if its turn never came. The library also looks at a token
    // after a long wait, and says that the request timed out if it has only just been ended.
    if e.status == 429 or e.cause is :not_started { caller.require_live_token() }
    fail e
  }
}

fn in_turn(
  queue: Str,
  places: Int,
  deadline: MonotonicTime,
  run: fn() -> http.Response fails error.Error,
) -> http.Response {
  slots.run_when_free(queue, () => places, deadline - Clock.monotonic(), run)
    else fail error.with_retry_after(error.new(429, code: "busy"), 10s)
}
