// The routes by which a student changes their kit.
import error
import json { AsText, Json }
import server/db { Tx }
import server/http
import server/verbs { Verbs }
import ./access { Bearer, TheStudent, Viewer }
import ./copies { Impact }
import ./kit { Kit, Refusal }
import ./score { Instrument }
import ./turns

pub fn add_routes(edit router: http.Router<Bearer>) {
  router.query("GET /students/:student_id/kit", show_kit)
  router.with(turns.options, group => {
    group.change("PUT /students/:student_id/kit", set_kit)
    group.change("POST /students/:student_id/kit/pieces", add_piece)
    group.change("PUT /students/:student_id/kit/pieces/:piece", replace_piece)
    group.change("DELETE /students/:student_id/kit/pieces/:piece", remove_piece)
  })
}

fn show_kit(viewer: Viewer, edit tx: Tx) -> Kit { access.setup_of(viewer, edit tx).kit }

fn set_kit(student: TheStudent, edit tx: Tx, new: Kit) -> Impact {
  change_kit(student, edit tx, _ => new)
}

data NewPiece is Json { instrument: Instrument }

fn add_piece(student: TheStudent, edit tx: Tx, new: NewPiece) -> Impact {
  change_kit(student, edit tx, current => current.adding(new.instrument))
}

fn replace_piece(student: TheStudent, edit tx: Tx, piece: Str, new: NewPiece) -> Impact {
  change_kit(student, edit tx, current => current.replacing(piece, new.instrument))
}

fn remove_piece(student: TheStudent, edit tx: Tx, piece: Str) -> Impact {
  change_kit(student, edit tx, current => current.removing(piece))
}

fn change_kit(student: TheStudent, edit tx: Tx, change: fn(Kit) -> Kit fails Refusal) -> Impact {
  // Changing a kit writes no original, and no other student's copy.
  claim never uses access.own_exercises except [change]
  claim before access.copies_to_write(viewer) { viewer.student_id == student.viewer.student_id }

  current = access.setup_of(student.viewer, edit tx).kit
  changed = change(current) catch refusal { fail explain(refusal) }
  tx.must_change("""
    update {access.kit_to_write(student)}
    set kit = {AsText(changed)}, {access.setup_version} = {access.setup_version} + 1
    where true
    """)
  copies.rewrite_for_setup(student.viewer, edit tx)
}

fn explain(refusal: Refusal) -> error.Error {
  match refusal {
    :no_such_piece => error.not_found("the kit has no such piece")
    :already_in_kit => error.conflict("the kit already has that piece", code: "already_in_kit")
    :kit_full => error.conflict("a kit has at most {kit.max_pieces} pieces", code: "kit_full")
    :replaced_too_often => error.conflict(
      "a piece stands in for at most {kit.max_replaced} others, so remove it and add the new one",
      code: "replaced_too_often",
    )
  }
}
