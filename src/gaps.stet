// The instruments in a student's exercises that have nowhere to go. They aren't stored, but are
// found from the originals, so they can't be out of date.
import json { Json }
import sql { Row }
import server/db { Page, Tx }
import server/http
import server/verbs { Verbs }
import ./access { Bearer, Setup, Viewer }
import ./api { Paging }
import ./kit { Kit }
import ./score { Instrument }
import ./turns

// It's the one read that takes a turn, so main names it to the scheduler.
pub const route = "GET /students/:student_id/gaps"

pub fn add_routes(edit router: http.Router<Bearer>) {
  router.with(turns.options, group => { group.query(route, list_gaps) })
}

data Gap is Row { instrument: Instrument, exercise_ids: List<Int>, essential_in: List<Int> }

data GapView is Json {
  instrument: Instrument,
  exercise_ids: List<Int>,
  essential_in: List<Int>,
  suggestions: List<Instrument>,
}

fn Gap.view(self, kit: Kit) -> GapView {
  claim every name: Instrument {
    result.suggestions.has(name) == kit.has_replaced(@instrument, name)
  }

  GapView {
    instrument: @instrument,
    exercise_ids: @exercise_ids,
    essential_in: @essential_in,
    suggestions: kit.pieces
      .filter(piece => piece.replaces.has(@instrument))
      .map(piece => piece.instrument),
  }
}

fn list_gaps(viewer: Viewer, edit tx: Tx, paging: Paging) -> Page<GapView> {
  setup = access.setup_of(viewer, edit tx)
  page = tx.page<Gap>(gaps_of(setup), "instrument", paging.page())
  Page { items: page.items.map(gap => gap.view(setup.kit)), next: page.next }
}

// Every note may be for another instrument, so Postgres goes through the scores, and only sends one
// page. The collation "C" sorts by character code, whatever the database's own is.
fn gaps_of(setup: Setup) -> sql.Rows<Gap> {
  in_kit = setup.kit.pieces.map(piece => piece.instrument)
  covered =
    in_kit + setup.standing.filter(entry => setup.kit.has(entry.to)).map(entry => entry.from)
  """
    select instrument, array_agg(exercise.id order by exercise.id) as exercise_ids,
      coalesce(array_agg(exercise.id order by exercise.id) filter (where is_essential),
        array[]::bigint[]) as essential_in
    from {access.linked_exercises(setup.viewer)}, lateral (
      select (note ->> 'instrument') collate "C" as instrument,
        bool_or(note -> 'essential' = 'true') as is_essential
      from jsonb_array_elements(exercise.score -> 'beats') beat, jsonb_array_elements(beat) note
      where note ->> 'instrument' not in (
        select unnest({covered}::text[])
        union all
        select substitute ->> 'from'
        from jsonb_array_elements(exercise.score -> 'substitutes') substitute
        where substitute ->> 'to' = any({in_kit}::text[])
        union all
        select jsonb_array_elements_text(exercise.score -> 'own_substitutes_only'))
      group by 1) gap
    group by instrument
    """
}
