// One story of a teacher who uses a standing list. Each part goes on from the one before.
import json
import keys
import server/scenarios
import /src/arrangement { ArrangedBeat }
import /src/score { Beats, Note, Score }
import /src/kit { Kit, Piece }
import ./helpers {
  Person, add_exercise, add_routine, add_student, add_teacher, admin, draft, link, may, revise,
  set_list, with_server,
}

with scenarios
with Keys, keys.KeyChecks = helpers.fake_keys()

// The ids of the exercises.
const a = 1
const b = 2
const c = 3
const d = 4

const hi_hat = Note { limb: :right_hand, instrument: "hi_hat" }
const hi_hat_study: Beats = [[Note { ..hi_hat, is_essential: true }]]

const two_pads = Kit {
  pieces: [
    Piece { instrument: "kick" },
    Piece { instrument: "pad", replaces: ["snare"] },
    Piece { instrument: "pad_2" },
  ],
}

const backbeat: Beats = [
  [hi_hat, Note { limb: :right_foot, instrument: "kick" }],
  [hi_hat, Note { limb: :left_hand, instrument: "snare", is_essential: true }],
]

// What becomes of each note, as in "kick>kick -hi_hat | snare>pad".
fn Person.moves(self, exercise_id: Int) -> Text {
  beats = json.decode<List<ArrangedBeat>>(@copy_of(exercise_id).json_at("beats"))
  beats
    .map(beat => {
      played = beat.notes.map(note => "{note.written.instrument}>{note.played.instrument}")
      (played + beat.dropped.map(note => "-{note.instrument}")).join(" ")
    })
    .join(" | ")
}

data Lesson { tess: Person, sam: Person, ann: Person }

fn Lesson.open() -> Lesson {
  tess = add_teacher("tess")
  (sam, ann) = (add_student("sam", tess), add_student("ann", tess))
  to_pads = [
    may("snare", "pad"),
    may("snare", "pad_2"),
    may("hi_hat", "pad"),
    may("hi_hat", "pad_2"),
  ]
  expect add_exercise(tess, draft(Score { beats: backbeat })) == a
  expect add_exercise(tess, draft(Score { beats: backbeat, substitutes: copy to_pads[..] })) == b
  expect add_exercise(tess, draft(Score { beats: hi_hat_study, own_substitutes_only: ["hi_hat"] }))
    == c
  for student in [sam, ann] {
    _ = student.set_kit(two_pads)
    for id in [a, b, c] { _ = link(tess, student, id) }
  }

  _ = add_routine(tess, sam, [a, b])
  Lesson { tess, sam, ann }
}

fn Lesson.unplayable_counts(self) -> (Int, Int) {
  reply = @tess.client.get("/students")
  (reply.int_at("items.0.unplayable"), reply.int_at("items.1.unplayable"))
}

const hopping: Str = "kick>kick hi_hat>pad | snare>pad hi_hat>pad_2"
const without_hi_hat: Str = "kick>kick -hi_hat | snare>pad -hi_hat"
const both_rearranged: Str = `{"rearranged":[1,2],"unplayable":[3]}`

fn Lesson.start_with_no_list(self) {
  expect @sam.standing_list() == `{"substitutes":[]}`
  expect @sam.plays(a) == "loses_essential_notes" and @sam.plays(c) == "loses_essential_notes"
  expect @sam.moves(b) == hopping
  expect @sam.gaps() == ["hi_hat [1] [] []", `snare [1] [1] ["pad"]`]
  expect @unplayable_counts() == (2, 2)
  expect @sam.record(b, @sam.arrangement_of(b), 120).status() == 201
}

fn Lesson.expect_a_pad_for_each(self) {
  for id in [a, b] {
    expect @sam.moves(id) == "kick>kick hi_hat>pad_2 | snare>pad hi_hat>pad_2"
  }

  expect @sam.client.get("{@sam.path()}/routines").json_at("items.0.playable") == "true"
  expect @sam.records() == ["120 earlier"] and @sam.gaps() == []
  expect @unplayable_counts() == (1, 2)
  expect @sam.copy_of(a).json_at("original.substitutes") == "[]"
}

fn Lesson.give_each_a_pad(self) {
  anns = [a, b, c].map(id => @ann.copy_of(id).body)
  reply = set_list(@tess, @sam, [may("snare", "pad"), may("hi_hat", "pad_2")])
  expect reply.status() == 200 and reply.body == both_rearranged
  @expect_a_pad_for_each()
  expect [a, b, c].map(id => @ann.copy_of(id).body) == anns
}

fn Lesson.remove_a_pad_and_put_it_back(self) {
  expect @sam.remove_piece("pad_2").body == both_rearranged
  expect @sam.moves(a) == without_hi_hat
  expect @sam.moves(b) == "kick>kick hi_hat>pad | snare>pad -hi_hat"
  expect @sam.gaps() == ["hi_hat [1] [] []"]
  expect @sam.standing_list()
    == `{"substitutes":[{"from":"snare","to":"pad"},{"from":"hi_hat","to":"pad_2"}]}`

  expect @sam.add_piece("pad_2").body == both_rearranged
  @expect_a_pad_for_each()
}

fn Lesson.let_the_study_use_the_list(self) {
  expect revise(@tess, c, draft(Score { beats: hi_hat_study })).status() == 204
  expect @sam.copy_of(c).json_at("beats.0.notes.0.played")
    == `{"limb":"right_hand","instrument":"pad_2"}`
  expect @ann.plays(c) == "loses_essential_notes" and @ann.gaps()[0] == "hi_hat [1,3] [3] []"
}

fn Lesson.list_the_replacement_second(self) {
  expect set_list(@tess, @sam, [may("snare", "pad_2"), may("snare", "pad")]).body == both_rearranged
  expect @sam.moves(a) == without_hi_hat and @sam.moves(b) == hopping
  expect @sam.records() == ["120 current"]
}

fn Lesson.use_a_twelfth_substitute(self) {
  score = Score {
    beats: [[Note { limb: :right_hand, instrument: "crash", is_essential: true }]],
    substitutes: List.filled_by(7, i => may("crash", "x{i + 1}")) + [may("crash", "pad")],
  }

  expect add_exercise(@tess, draft(score)) == d and link(@tess, @sam, d).status() == 204
  expect set_list(@tess, @sam, List.filled_by(4, i => may("crash", "y{i + 1}"))).body
    == `{"rearranged":[],"unplayable":[1,3]}`
  expect @sam.moves(d) == "crash>pad"
}

fn Lesson.try_what_is_refused(self) {
  (path, list) = ("{@sam.path()}/substitutes", @sam.standing_list())
  expect set_list(@tess, @sam, List.filled_by(5, i => may("crash", "y{i}"))).status() == 400
  expect set_list(@tess, @sam, List.filled_by(65, i => may("drum_{i}", "pad"))).status() == 400
  expect @tess.client.put(path, `{"substitutes":[{"from":"snare","to":"snare"}]}`).status() == 400

  study = draft(Score { beats: hi_hat_study, own_substitutes_only: ["hi_hat"] })
  too_many = json.encode(List.filled_by(33, i => "drum_{i}"))
  expect @tess.client.post("/exercises", study.replace(`["hi_hat"]`, too_many)).status() == 400

  expect set_list(@sam, @sam, []).status() == 403
  for other in [@ann.client, add_teacher("tom").client, admin()] {
    expect other.get(path).status() == 404 and other.get("{@sam.path()}/gaps").status() == 404
  }

  expect @sam.standing_list() == list
}

test "a teacher says once where a student's snare and hi-hat go" {
  with_server(() => {
    lesson = Lesson.open()
    lesson.start_with_no_list()
    lesson.give_each_a_pad()
    lesson.remove_a_pad_and_put_it_back()
    lesson.let_the_study_use_the_list()
    lesson.list_the_replacement_second()
    lesson.use_a_twelfth_substitute()
    lesson.try_what_is_refused()
  })
}
