// Which record is a best, as records are set and deleted, and as kits and exercises change.
import keys
import tasks
import server/scenarios { set_peer, wait }
import ./helpers {
  Person, add_exercise, add_routine, add_student, groove, link, may, one_beat, revise, set_list,
  unlink,
}
import ./lessons { with_lesson, with_record }

with scenarios
with Keys, keys.KeyChecks = helpers.fake_keys()

// ## Setting and deleting records

// The ids of two exercises.
const snare = 1
const kick = 2

// Sam and Ann have both exercises. Sam has a routine of both, and then one of the snare twice.
fn with_two_studies(scene: fn(Person, Person, Person)) {
  with_lesson(one_beat(:right_hand, "snare"), (tess, sam, _) => {
    ann = add_student("ann", tess)
    expect add_exercise(tess, one_beat(:right_foot, "kick")) == kick
    _ = (link(tess, sam, kick), link(tess, ann, snare), link(tess, ann, kick))
    _ = (add_routine(tess, sam, [snare, kick]), add_routine(tess, sam, [snare, snare], "Warm-up"))
    scene(tess, sam, ann)
  })
}

// Sets a record a minute after the last, and returns the reply's body.
fn Person.play(self, exercise_id: Int, bpm: Int) -> Text {
  wait(1m)
  reply = @record(exercise_id, @arrangement_of(exercise_id), bpm)
  expect reply.status() == 201
  reply.body
}

// Records 2 and 4 tie on the snare, and 5 is on the kick.
fn Person.play_five(self) {
  for bpm in [100, 120, 110, 120] { _ = @play(snare, bpm) }
  _ = @play(kick, 90)
}

test "with no records, a copy has no best, and a playable routine has no speed" {
  with_two_studies((_, sam, _) => {
    expect sam.best(snare) == "none" and sam.best(kick) == "none"
    copies = sam.client.get("{sam.path()}/copies")
    expect copies.int_at("items.size") == 2 and not copies.body.contains("best")

    routines = sam.client.get("{sam.path()}/routines")
    for i in 0..2 { expect routines.json_at("items.{i}.playable") == "true" }
    expect sam.routine_speeds() == ["none", "none"]
  })
}

test "the fastest record is the best, and the first to be set wins a tie" {
  with_two_studies((_, sam, _) => {
    expect sam.play(snare, 100) == `{"id":1,"is_best":true}`
    expect sam.play(snare, 120) == `{"id":2,"is_best":true}`
    expect sam.play(snare, 110) == `{"id":3,"is_best":false}`

    set_at = sam.client.get("{sam.path()}/records").json_at("items.1.set_at")
    best = `{"record_id":2,"bpm":120,"set_at":` + set_at + "}"
    expect sam.copy_of(snare).json_at("best") == best
    expect sam.client.get("{sam.path()}/copies").json_at("items.0.best") == best
    expect sam.best(kick) == "none" and sam.routine_speeds() == ["none", "120"]

    expect sam.play(snare, 120) == `{"id":4,"is_best":false}`
    expect sam.best(snare) == "120 by record 2"
    expect sam.play(kick, 90) == `{"id":5,"is_best":true}`
    expect sam.routine_speeds() == ["90", "120"]
  })
}

test "a classmate's records have bests of their own, and change nothing of the student's" {
  with_two_studies((tess, sam, ann) => {
    sam.play_five()
    parts = ["copies", "copies/{snare}", "copies/{kick}", "routines"]
    paths = parts.map(part => "{sam.path()}/{part}")
    before = paths.map(path => sam.client.get(path).body)
    expect ann.play(snare, 100) == `{"id":1,"is_best":true}`
    expect ann.play(snare, 200) == `{"id":2,"is_best":true}`
    expect ann.best(snare) == "200 by record 2" and ann.best(kick) == "none"
    for viewer in [sam, tess] {
      expect paths.map(path => viewer.client.get(path).body) == before
    }
  })
}

test "a best that's deleted gives way to the student's next fastest record, or to none" {
  with_two_studies((_, sam, ann) => {
    sam.play_five()
    for bpm in [100, 200] { _ = ann.play(snare, bpm) }
    expect sam.delete_record(2).status() == 204 and sam.best(snare) == "120 by record 4"
    expect sam.delete_record(4).status() == 204 and sam.best(snare) == "110 by record 3"
    expect sam.routine_speeds() == ["90", "110"]

    expect sam.play(kick, 130) == `{"id":6,"is_best":true}`
    expect sam.routine_speeds() == ["110", "110"]
    for id in [5, 6] { expect sam.delete_record(id).status() == 204 }
    expect sam.best(kick) == "none" and sam.routine_speeds() == ["none", "110"]
    expect sam.client.get("{sam.path()}/routines").json_at("items.0.playable") == "true"
  })
}

// ## Which records count

test "a record on other notes is never the best, and counts again when its notes come back" {
  with_record((_, sam, id) => {
    _ = sam.remove_piece("ride")
    expect sam.best(id) == "120 by record 1"

    _ = sam.replace_piece("snare", "pad")
    expect sam.best(id) == "none"
    expect sam.record(id, sam.arrangement_of(id), 80).json_at("is_best") == "true"
    expect sam.best(id) == "80 by record 2"
    _ = sam.record(id, sam.arrangement_of(id), 140)

    _ = sam.remove_piece("pad")
    expect sam.plays(id) == "loses_essential_notes" and sam.best(id) == "none"

    _ = sam.add_piece("snare")
    expect sam.best(id) == "120 by record 1"
    expect sam.record(id, sam.arrangement_of(id), 130).json_at("is_best") == "true"
  })
}

test "a best follows a revision, a standing list and a new link" {
  with_record((tess, sam, id) => {
    _ = revise(tess, id, groove.replace("Groove", "Rock"))
    expect sam.best(id) == "120 by record 1"

    _ = revise(tess, id, groove.replace("snare", "rim"))
    expect sam.best(id) == "none"
    _ = set_list(tess, sam, [may("rim", "ride")])
    expect sam.best(id) == "none"
    _ = set_list(tess, sam, [may("rim", "snare")])
    expect sam.best(id) == "120 by record 1"

    _ = unlink(tess, sam, id)
    _ = link(tess, sam, id)
    expect sam.best(id) == "120 by record 1"
  })
}

test "a record on the same notes doesn't count for another exercise or another student" {
  with_record((tess, sam, id) => {
    (sue, twin) = (add_student("sue", tess), add_exercise(tess))
    _ = (link(tess, sue, id), link(tess, sam, twin))
    expect sam.best(twin) == "none" and sue.best(id) == "none"

    _ = (sam.record(twin, sam.arrangement_of(id), 200), sue.record(id, sam.arrangement_of(id), 300))
    expect [sam.best(id), sam.best(twin), sue.best(id)]
      == ["120 by record 1", "200 by record 2", "300 by record 1"]
  })
}

test "each page of copies shows the same bests as the copies do, with their records' times" {
  with_record((tess, sam, id) => {
    other = add_exercise(tess)
    _ = link(tess, sam, other)
    for bpm in [90, 100, 100] {
      wait(1m)
      _ = sam.record(other, sam.arrangement_of(other), bpm)
    }

    first = sam.client.get("{sam.path()}/copies?limit=1")
    second = sam.client.get("{sam.path()}/copies?limit=1&after={first.text_at("next")}")
    expect first.json_at("items.0.best") == sam.copy_of(id).json_at("best")
    expect second.json_at("items.0.best") == sam.copy_of(other).json_at("best")

    set_at = sam.client.get("{sam.path()}/records").json_at("items.2.set_at")
    expect second.json_at("items.0.best") == `{"record_id":3,"bpm":100,"set_at":` + set_at + "}"
  })
}

test "of two equal records that are sent to two servers at once, just one becomes the best" {
  with_record((_, sam, id) => {
    played = sam.arrangement_of(id)
    helpers.start_second_server()
    senders = [sam, sam.at_second_server()]
    set_peer("sql", :slow(100ms))  // So the two go step by step together.
    replies = tasks.map_index(2, i => senders[i].record(id, played, 130).body)
    expect replies.sorted() == [`{"id":2,"is_best":true}`, `{"id":3,"is_best":false}`]
    expect sam.best(id) == "130 by record 2"
  })
}
