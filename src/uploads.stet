// The routes that take a score. Its body may be over the server's own limit, so the library only
// reads it once the route has begun. A turn that was taken by then would be held for as long as the
// body takes to arrive. So these routes take their own, and otherwise do what `router.change` does.
import error
import serving
import type_parts
import server/db { Tx }
import server/http { Input, SignedIn }
import server/marks
import server/repeats
import server/row_ids
import server/verbs
import ./access { Author, Bearer }
import ./api
import ./turns { InTurn }

// Each route that's given to `change` has to be here, or it would wait for its own turn.
pub const routes: List<Text> = ["POST /exercises", "PUT /exercises/:id"]

type Call = http.Call<SignedIn<Bearer>>
type Planned = http.Planned<http.Writes, SignedIn<Bearer>>

// A method and a path, which are checked against the handler's inputs.
pub type Route<A> { planned: read Planned }

pub Route<A: record of Input> is FromLiteral<()> {
  fn plan(pieces: [Str], _known: [type_parts.Nothing?]) -> Planned fails type_parts.Refused {
    http.plan<http.Writes, Bearer, SignedIn<Bearer>>(pieces[0], Author.checks, http.taken_by<A>)
  }

  fn fill(plan: Planned, .._holes: ()) -> Route<A> { Route { planned: plan } }
}

// This is 1 until the request's turn comes.
const is_waiting = serving.Note.new(:request)

pub fn change<A: record of Input, R: row_ids.Searchable + verbs.Outcome of db.Recorded>(
  edit router: http.Router<Bearer>,
  in_turn: InTurn,
  route: Route<A>,
  handler: pure fn(Author, edit Tx, ..A) -> R fails error.Error allowing marks.InTx,
) {
  from handler

  use = router.use_of_keys<R>(:optional)
  router.with(http.Options { ..turns.options, max_body: api.max_score_body }, group => {
    group.writes(route.planned, before_body: call => check_before_chunks<A>(call, use), call => {
      is_waiting.set(1)
      in_turn.run(call.by.id, :write, () => {
        is_waiting.set(0)
        verbs.change_once<http.Router<Bearer>, Author, A, R, error.Error>(
          call,
          repeats.key_sent(call, use),
          use,
          (author, tx) => handler(author, edit tx, ..call.inputs<A>()),
        )
      })
    })
  })
}

// Chunks that add up to too much get 413 before the route's steps run. So for a body of no stated
// size, this makes the refusals that rank above that one. It takes no lock, as it has no turn yet.
fn check_before_chunks<A: record of Input>(call: Call, use: repeats.Use) {
  if call.request.header("content-length") is not none { return }
  _ = repeats.key_sent(call.reading(call.request.with_body("")), use)
  _ = access.teacher_of(call.by)
  for part<F> in A {
    if F.source is :path { _ = call.sent().read<F>(part.name) }
  }
}

// A server that stops gives 504 to each route that has begun, as its write may have been done. An
// upload that never had its turn gets the 503 that any other waiting write does.
pub fn render_error(request: http.Request, failure: error.Error) -> http.Response {
  if failure.status != 504 or is_waiting.get() == 0 { return api.render_error(request, failure) }
  not_started = error.with_client_message(
    error.unavailable(),
    "the request timed out before it started, so nothing was done",
  )
  api.render_error(request, not_started).header("retry-after", "1")
}
