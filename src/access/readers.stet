// What a copy is made from, each read along with its version.
part of access

// An original as it was read. Only this module makes one, so its version belongs to its score.
pub check Original { pub readonly id: Int, pub readonly score: Score, pub readonly version: Int }

data ScoreRow is Row { score: AsText<Score>, score_version: Int }

// Fails with 404 unless it's one of these exercises.
pub fn original_in(exercises: sql.Rows<Exercises>, edit tx: Tx, id: Int) -> Original {
  found =
    error.found(tx.one<ScoreRow>("select score, score_version from {exercises} where id = {id}"))
  Original { id, score: found.score.value, version: found.score_version }
}

// A student's setup is their kit and their standing list, which share one version. This is one as
// it was read. Only this module makes one, so its version belongs to its contents.
pub check Setup {
  pub readonly viewer: Viewer,
  pub readonly kit: Kit,
  pub readonly standing: StandingList,
  pub readonly version: Int,
}

// The student's column for that version, which was named before there were standing lists.
pub const setup_version: Sql = "kit_version"

data SetupRow is Row { kit: AsText<Kit>, standing_list: AsText<StandingList>, setup_version: Int }

pub fn setup_of(viewer: Viewer, edit tx: Tx) -> Setup {
  found = row.required(
    tx.one<SetupRow>(
      "select kit, standing_list, {setup_version} as setup_version from {student_of(viewer)}"
    )
  )
  Setup {
    viewer,
    kit: found.kit.value,
    standing: found.standing_list.value,
    version: found.setup_version,
  }
}
