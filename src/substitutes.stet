// The routes for a student's standing list, which their teacher writes.
import json { AsText, Json }
import server/db { Tx }
import server/http
import server/verbs { Verbs }
import ./access { Bearer, TheirTeacher, Viewer }
import ./copies { Impact }
import ./score { StandingList }
import ./turns

pub fn add_routes(edit router: http.Router<Bearer>) {
  router.query("GET /students/:student_id/substitutes", show_list)
  router.with(turns.options, group => {
    group.change("PUT /students/:student_id/substitutes", set_list)
  })
}

data WholeList is Json { substitutes: StandingList }

fn show_list(viewer: Viewer, edit tx: Tx) -> WholeList {
  WholeList { substitutes: access.setup_of(viewer, edit tx).standing }
}

fn set_list(caller: TheirTeacher, edit tx: Tx, new: WholeList) -> Impact {
  // Changing a list writes no original, and no other student's copy.
  claim never uses access.own_exercises
  claim before access.copies_to_write(viewer) { viewer.student_id == caller.viewer.student_id }

  tx.must_change("""
    update {access.standing_list_to_write(caller)}
    set standing_list = {AsText(new.substitutes)}, {access.setup_version} = {access.setup_version} + 1
    where true
    """)
  copies.rewrite_for_setup(caller.viewer, edit tx)
}
