// A student's standing list.
import json
import keys
import server/scenarios
import /src/arrangement { ArrangedBeat }
import /src/kit { Kit, Piece }
import /src/score { Beats, Note, Score, Substitute, Substitutes }
import ./helpers {
  Person, add_exercise, add_routine, add_student, add_teacher, admin, draft, groove, link, may,
  revise, set_list, with_server,
}

with scenarios
with Keys, keys.KeyChecks = helpers.fake_keys()

test "a list starts empty, and is read back in its own order, whatever happens to the kit" {
  with_server(() => {
    tess = add_teacher("tess")
    sam = add_student("sam", tess)
    expect sam.standing_list() == `{"substitutes":[]}`

    list =
      `{"substitutes":[{"from":"snare","to":"pad"},{"from":"kick","to":"ride","limb":"left_hand"}]}`
    expect tess.client.put("{sam.path()}/substitutes", list).body
      == `{"rearranged":[],"unplayable":[]}`
    _ = (sam.remove_piece("snare"), sam.replace_piece("ride", "pad_2"))
    expect sam.standing_list() == list and tess.client.get("{sam.path()}/substitutes").body == list
  })
}

test "only the teacher writes a list, and only they and the student see it" {
  with_server(() => {
    (tess, tom) = (add_teacher("tess"), add_teacher("tom"))
    (sam, sue) = (add_student("sam", tess), add_student("sue", tess))
    _ = set_list(tess, sam, [may("snare", "pad")])
    expect set_list(sam, sam, []).status() == 403
    for other in [sue.client, tom.client, admin()] {
      expect other.get("{sam.path()}/substitutes").status() == 404
      expect other.put("{sam.path()}/substitutes", `{"substitutes":[]}`).status() == 404
    }

    expect sam.standing_list() == `{"substitutes":[{"from":"snare","to":"pad"}]}`
  })
}

test "anything but a list is refused, and leaves the last one" {
  with_server(() => {
    tess = add_teacher("tess")
    sam = add_student("sam", tess)
    full = List.filled_by(64, i => may("drum_{i / 4}", "pad_{i}"))
    expect set_list(tess, sam, full).status() == 200
    for body in [
      `{}`,
      `[]`,
      `{"substitutes":null}`,
      `{"substitutes":[],"more":1}`,
      `{"substitutes":[{"from":"snare"}]}`,
      `{"substitutes":[{"from":"snare","to":"snare"}]}`,
      `{"substitutes":[{"from":"snare","to":"Big Pad"}]}`,
      `{"substitutes":[{"from":"snare","to":"pad","limb":"nose"}]}`,
    ] {
      expect tess.client.put("{sam.path()}/substitutes", body).status() == 400
    }

    expect set_list(tess, sam, List.filled_by(5, i => may("crash", "y{i}"))).status() == 400
    expect set_list(tess, sam, List.filled_by(65, i => may("drum_{i}", "pad"))).status() == 400
    expect json.parse(sam.standing_list()).at("substitutes").decode<List<Substitute>>() == full
  })
}

test "a list counts in copies that are linked or revised later, once the kit has its piece" {
  with_server(() => {
    tess = add_teacher("tess")
    (sam, id) = (add_student("sam", tess), add_exercise(tess))
    _ = (sam.remove_piece("kick"), sam.remove_piece("crash"))
    _ = set_list(tess, sam, [
      may("kick", "cajon"),
      may("kick", "floor_tom", :left_hand),
      may("crash", "ride"),
    ])
    _ = link(tess, sam, id)
    expect sam.copy_of(id).json_at("beats.0.notes.1.played")
      == `{"limb":"left_hand","instrument":"floor_tom"}`

    _ = sam.add_piece("cajon")
    expect sam.plays(id) == "hi_hat cajon | snare hi_hat"
    _ = revise(tess, id, groove.replace("kick", "crash"))
    expect sam.plays(id) == "hi_hat ride | snare hi_hat"
  })
}

test "a list rewrites the student's copies, and leaves the original and a classmate's" {
  with_server(() => {
    tess = add_teacher("tess")
    (sam, sue, id) = (add_student("sam", tess), add_student("sue", tess), add_exercise(tess))
    for student in [sam, sue] { _ = (student.remove_piece("snare"), link(tess, student, id)) }
    (original, sues) = (tess.client.get("/exercises/{id}"), sue.copy_of(id).body)

    expect set_list(tess, sam, [may("snare", "ride")]).body == `{"rearranged":[1],"unplayable":[]}`
    expect sam.plays(id) == "kick hi_hat | hi_hat ride"
    expect sam.copy_of(id).json_at("original") == original.json_at("score")
    expect tess.client.get("/exercises/{id}").body == original.body and sue.copy_of(id).body == sues

    // A revision makes both copies again, each with its own student's list.
    _ = revise(tess, id, groove)
    expect sam.plays(id) == "kick hi_hat | hi_hat ride" and sue.copy_of(id).body == sues
    expect set_list(tess, sam, []).body == `{"rearranged":[],"unplayable":[1]}`
  })
}

// ## A list beside the exercises' own substitutes

// The ids of three exercises. The first two are the backbeat, and only the second has substitutes.
// The study ignores a standing list.
const bare = 1
const padded = 2
const study = 3

const hi_hat = Note { limb: :right_hand, instrument: "hi_hat" }
const hi_hat_study: Beats = [[Note { ..hi_hat, is_essential: true }]]

const backbeat: Beats = [
  [hi_hat, Note { limb: :right_foot, instrument: "kick" }],
  [hi_hat, Note { limb: :left_hand, instrument: "snare", is_essential: true }],
]

const two_pads = Kit {
  pieces: [
    Piece { instrument: "kick" },
    Piece { instrument: "pad", replaces: ["snare"] },
    Piece { instrument: "pad_2" },
  ],
}

// Sam and Ann each have two pads and all three exercises. Sam has a routine of both backbeats, and
// a record of 120 on the padded one.
fn with_two_pads(scene: fn(Person, Person, Person)) {
  with_server(() => {
    tess = add_teacher("tess")
    (sam, ann) = (add_student("sam", tess), add_student("ann", tess))
    to_pads: Substitutes = [
      may("snare", "pad"),
      may("snare", "pad_2"),
      may("hi_hat", "pad"),
      may("hi_hat", "pad_2"),
    ]
    scores = [
      Score { beats: backbeat },
      Score { beats: backbeat, substitutes: to_pads },
      Score { beats: hi_hat_study, own_substitutes_only: ["hi_hat"] },
    ]
    expect scores.map(score => add_exercise(tess, draft(score))) == [bare, padded, study]
    for student in [sam, ann] {
      _ = student.set_kit(two_pads)
      for id in [bare, padded, study] { _ = link(tess, student, id) }
    }

    _ = add_routine(tess, sam, [bare, padded])
    expect sam.record(padded, sam.arrangement_of(padded), 120).status() == 201
    scene(tess, sam, ann)
  })
}

// What becomes of each note, as in "kick>kick -hi_hat | snare>pad".
fn Person.moves(self, exercise_id: Int) -> Text {
  beats = json.decode<List<ArrangedBeat>>(@copy_of(exercise_id).json_at("beats"))
  beats
    .map(beat => {
      played = beat.notes.map(note => "{note.written.instrument}>{note.played.instrument}")
      (played + beat.dropped.map(note => "-{note.instrument}")).join(" ")
    })
    .join(" | ")
}

fn unplayable_counts(teacher: Person) -> (Int, Int) {
  reply = teacher.client.get("/students")
  (reply.int_at("items.0.unplayable"), reply.int_at("items.1.unplayable"))
}

const a_pad_each: List<Substitute> = [may("snare", "pad"), may("hi_hat", "pad_2")]
const hopping: Str = "kick>kick hi_hat>pad | snare>pad hi_hat>pad_2"
const without_hi_hat: Str = "kick>kick -hi_hat | snare>pad -hi_hat"
const both_rearranged: Str = `{"rearranged":[1,2],"unplayable":[3]}`

fn expect_a_pad_for_each(tess: Person, sam: Person) {
  for id in [bare, padded] {
    expect sam.moves(id) == "kick>kick hi_hat>pad_2 | snare>pad hi_hat>pad_2"
  }

  expect sam.client.get("{sam.path()}/routines").json_at("items.0.playable") == "true"
  expect sam.records() == ["120 earlier"] and sam.gaps() == []
  expect unplayable_counts(tess) == (1, 2)
  expect sam.copy_of(bare).json_at("original.substitutes") == "[]"
}

test "a list closes a student's gaps, and comes before an exercise's own substitutes" {
  with_two_pads((tess, sam, ann) => {
    expect sam.standing_list() == `{"substitutes":[]}`
    for id in [bare, study] { expect sam.plays(id) == "loses_essential_notes" }
    expect sam.moves(padded) == hopping
    expect sam.gaps() == ["hi_hat [1] [] []", `snare [1] [1] ["pad"]`]
    expect unplayable_counts(tess) == (2, 2)

    anns = [bare, padded, study].map(id => ann.copy_of(id).body)
    reply = set_list(tess, sam, a_pad_each)
    expect reply.status() == 200 and reply.body == both_rearranged
    expect_a_pad_for_each(tess, sam)
    expect [bare, padded, study].map(id => ann.copy_of(id).body) == anns
  })
}

test "an entry stays in the list while the kit lacks its piece, and counts when that's back" {
  with_two_pads((tess, sam, _) => {
    _ = set_list(tess, sam, a_pad_each)
    expect sam.remove_piece("pad_2").body == both_rearranged
    expect sam.moves(bare) == without_hi_hat
    expect sam.moves(padded) == "kick>kick hi_hat>pad | snare>pad -hi_hat"
    expect sam.gaps() == ["hi_hat [1] [] []"]
    expect sam.standing_list()
      == `{"substitutes":[{"from":"snare","to":"pad"},{"from":"hi_hat","to":"pad_2"}]}`

    expect sam.add_piece("pad_2").body == both_rearranged
    expect_a_pad_for_each(tess, sam)
  })
}

test "an instrument that's taken out of own_substitutes_only uses the list, or is a gap" {
  with_two_pads((tess, sam, ann) => {
    _ = set_list(tess, sam, a_pad_each)
    expect revise(tess, study, draft(Score { beats: hi_hat_study })).status() == 204
    expect sam.copy_of(study).json_at("beats.0.notes.0.played")
      == `{"limb":"right_hand","instrument":"pad_2"}`
    expect ann.plays(study) == "loses_essential_notes" and ann.gaps()[0] == "hi_hat [1,3] [3] []"
  })
}

test "a note prefers the piece that replaced its instrument, even if that's second in the list" {
  with_two_pads((tess, sam, _) => {
    _ = (set_list(tess, sam, a_pad_each), revise(tess, study, draft(Score { beats: hi_hat_study })))
    expect set_list(tess, sam, [may("snare", "pad_2"), may("snare", "pad")]).body == both_rearranged
    expect sam.moves(bare) == without_hi_hat and sam.moves(padded) == hopping
    expect sam.records() == ["120 current"]
  })
}

test "an instrument's twelfth substitute counts" {
  with_two_pads((tess, sam, _) => {
    _ = set_list(tess, sam, [may("snare", "pad_2"), may("snare", "pad")])
    id = add_exercise(tess, draft(Score {
      beats: [[Note { limb: :right_hand, instrument: "crash", is_essential: true }]],
      substitutes: List.filled_by(7, i => may("crash", "x{i + 1}")) + [may("crash", "pad")],
    }))

    expect link(tess, sam, id).status() == 204
    expect set_list(tess, sam, List.filled_by(4, i => may("crash", "y{i + 1}"))).body
      == `{"rearranged":[],"unplayable":[1,3]}`
    expect sam.moves(id) == "crash>pad"
  })
}
