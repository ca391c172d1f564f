// A write that waits for a lock holds one of the database's few connections, which every request
// needs. So writes first wait here, where they hold nothing. Requests for gaps do too, in queues of
// their own, since each can keep a connection busy for a second.
import error
import server/http
import server/slots
import ./access { Bearer }

// How many of a studio's requests of each kind may run at once. Each person only has one of those
// places.
pub table Work | places_per_studio: Int {
  write        | 3
  find_gaps    | 1
}

// The most copies of the hardest score take under 30 seconds to rewrite, and a write may have to
// wait for a few of those.
pub const longest_wait = 2m

// All studios together get no more places than four can fill with writes, so that reads have their
// share of the cores. Reads also keep four connections, of which only two can take a transaction.
const most_places = 12
const connections_for_reads = 4

pub type Queues { places_in_all: Int }

pub fn Queues.new(connections: Int) -> Queues {
  Queues { places_in_all: (connections - connections_for_reads).clamp(1, most_places) }
}

// Waits for the caller's turn, and holds it during `respond`. Fails with 429 if it doesn't come in
// time, and with 401 if their token has been ended meanwhile.
pub fn Queues.with_turn(
  self,
  caller: Bearer,
  work: Work,
  respond: fn() -> http.Response fails error.Error,
) -> http.Response {
  deadline = Clock.monotonic() + longest_wait
  with_place("{work.name} by account {caller.account_id}", 1, deadline, () => {
    with_place("{work.name} in studio {caller.studio_id}", work.places_per_studio, deadline, () => {
      // The admin's writes are quick, and one may be to end a stolen token.
      if caller.is_admin() { return respond() }
      with_place("all studios", @places_in_all, deadline, () => {
        caller.require_live_token()
        respond()
      })
    })
  }) catch e {
    // An ended token gets 401 even if its turn never came. The library also looks at a token
    // after a long wait, and says that the request timed out if it has only just been ended.
    if e.status == 429 or e.cause is :not_started { caller.require_live_token() }
    fail e
  }
}

fn with_place(
  queue: Str,
  places: Int,
  deadline: MonotonicTime,
  respond: fn() -> http.Response fails error.Error,
) -> http.Response {
  slots.run_when_free(queue, () => places, deadline - Clock.monotonic(), respond)
    else fail error.with_retry_after(error.new(429, code: "busy"), 10s)
}
