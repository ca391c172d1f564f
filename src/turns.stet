// When a request takes its turn in the queues. Each write and each request for gaps does, as soon
// as all of its body has arrived, so that a slow sender never holds a place.
//
// For most, that's before their route begins, in `Scheduler.answer`. An upload is a route whose
// body may be over the server's own limit. The library only reads such a body once the route has
// begun, so an upload takes its turn there, in `Scheduler.add_upload`.
import error
import serving
import type_parts
import server/db { Tx }
import server/http { Input, SignedIn }
import server/marks
import server/repeats
import server/row_ids { Searchable }
import server/verbs
import ./access { Author, Bearer, Teacher }
import ./api
import ./queues { Queues, Work }

pub const time_limit = queues.longest_wait + 1m

// For each of a studio's routes that takes a turn. With a time limit of its own, a request doesn't
// count among the few hundred that the server runs at once, which reads need. It may also use more
// CPU time, as a rewrite has to.
pub const options = http.Options { time_limit }

// The library only tells `answer` whether a route writes. So the two exceptions are named here, by
// the constants that their routes are added with.
pub data Scheduler { queues: Queues, uploads: List<Text>, gaps_route: Text }

pub Scheduler is http.Order<Bearer> {
  fn answer(
    self,
    edit arrived: http.Arrived<Bearer>,
    steps: http.OrderSteps<Bearer>,
  ) -> http.Response {
    arrived.require_path()
    route = arrived.require_route()
    work = @work_for(route, arrived.pattern(route)) else return arrived.run(steps, route)
    caller = arrived.caller() else return arrived.run(steps, route)
    is_upload = @uploads.has("{route.method} {arrived.pattern(route)}")

    // This waits for the body, though it leaves an upload's large or chunked one to the route. Even
    // then it puts off the 413 for a stated size that's too large, so that a bad key, caller or id
    // is refused first.
    limit = if is_upload { api.max_score_body } else { api.max_body }
    arrived.read_body(steps, limit) catch error.Error { status: 413, .. } {}

    if is_upload { return arrived.run(steps, route) }
    @queues.with_turn(caller, work, () => arrived.run(steps, route))
  }
}

fn Scheduler.work_for(self, route: http.Match, pattern: Str) -> Work? {
  if route.writes { return :write }
  (_, gaps_pattern) = @gaps_route.cut(' ')
  if gaps_pattern == pattern { :find_gaps } else { none }
}

// ## Uploads

type Call = http.Call<SignedIn<Bearer>>
type Planned = http.Planned<http.Writes, SignedIn<Bearer>>

// A method and a path, which are checked against the handler's inputs.
pub type UploadRoute<A> { planned: read Planned }

pub UploadRoute<A: record of Input> is FromLiteral<()> {
  fn plan(pieces: [Str], _known: [type_parts.Nothing?]) -> Planned fails type_parts.Refused {
    http.plan<http.Writes, Bearer, SignedIn<Bearer>>(pieces[0], Author.checks, http.taken_by<A>)
  }

  fn fill(plan: Planned, .._holes: ()) -> UploadRoute<A> { UploadRoute { planned: plan } }
}

// Does what `router.change` does, for a teacher's route that takes a score.
pub fn Scheduler.add_upload<A: record of Input, R: Searchable + verbs.Outcome of db.Recorded>(
  self,
  edit router: http.Router<Bearer>,
  route: UploadRoute<A>,
  handler: pure fn(Author, edit Tx, ..A) -> R fails error.Error allowing marks.InTx,
) {
  from handler

  // Otherwise `answer` would take its turn too, and each request would wait for itself.
  if not @uploads.has(route.planned.text()) {
    panic("{route.planned.for_log()} has to be one of the scheduler's uploads")
  }

  use = router.use_of_keys<R>(:optional)
  router.with(http.Options { ..options, max_body: api.max_score_body }, group => {
    group.writes(route.planned, before_body: call => check_before_chunks<A>(call, use), call => {
      set_stage(:waiting)
      @queues.with_turn(call.by.id, :write, () => {
        set_stage(:running)
        verbs.change_once<http.Router<Bearer>, Author, A, R, error.Error>(
          call,
          repeats.key_sent(call, use),
          use,
          (author, tx) => handler(author, edit tx, ..call.inputs<A>()),
        )
      })
    })
  })
}

// Chunks that add up to too much get 413 before the route's steps run. So for a body of no stated
// size, this makes the refusals that rank above that one. It takes no lock, as it has no turn yet.
fn check_before_chunks<A: record of Input>(call: Call, use: repeats.Use) {
  if call.request.header("content-length") is not none { return }
  _ = repeats.key_sent(call.reading(call.request.with_body("")), use)
  verbs.NoDatabase.by_itself(no_tx => { _ = Teacher.admit(copy call.by, (), edit no_tx) })
  for part<F> in A {
    if F.source is :path { _ = call.sent().read<F>(part.name) }
  }
}

// How far an upload has got. It's kept in a note, which outlasts the route if the server stops. A
// note starts at 0, so any other request stays at the first of these.
type Stage = not_queued | waiting | running

const stage = serving.Note.new(:request)

fn set_stage(reached: Stage) { stage.set(Int(reached)) }

// Whether the request that's being served is an upload that hasn't had its turn.
pub fn is_upload_waiting() -> Bool { Stage.all[stage.get()] is :waiting }
