import keys
import server/scenarios
import ./helpers { Person, add_exercise, add_student, groove, link, revise, unlink }
import ./lessons { snare_study, with_lesson, with_record }

with scenarios
with Keys, keys.KeyChecks = helpers.fake_keys()

test "a record is current only while the student plays the same notes" {
  with_record((tess, sam, id) => {
    _ = sam.remove_piece("ride")
    expect sam.records() == ["120 current"]

    _ = sam.replace_piece("snare", "pad")
    _ = sam.record(id, sam.arrangement_of(id), 140)
    expect sam.records() == ["120 earlier", "140 current"]
    expect tess.client.get("{sam.path()}/records").body
      == sam.client.get("{sam.path()}/records").body

    _ = sam.remove_piece("pad")
    expect sam.records() == ["120 earlier", "140 earlier"]

    _ = sam.add_piece("snare")
    expect sam.records() == ["120 current", "140 earlier"]
  })
}

test "a record outlasts a revision or an unlinking, and its notes can still be seen" {
  with_record((tess, sam, id) => {
    first = sam.arrangement_of(id)
    _ = revise(tess, id, groove.replace("Groove", "Rock").replace("true", "false"))
    expect sam.records() == ["120 current"]

    _ = revise(tess, id, groove.replace("snare", "ride"))
    expect sam.records() == ["120 earlier"]
    expect tess.client.get("{sam.path()}/arrangements/{first}").json_at("beats.1.1")
      == `{"limb":"left_hand","instrument":"snare"}`

    _ = revise(tess, id, groove)
    _ = unlink(tess, sam, id)
    expect sam.records() == ["120 earlier"]
    _ = link(tess, sam, id)
    expect sam.records() == ["120 current"]
  })
}

test "a record goes by its own student's copy of its own exercise" {
  with_record((tess, sam, id) => {
    (sue, twin) = (add_student("sue", tess), add_exercise(tess))
    _ = (link(tess, sue, id), link(tess, sam, twin))
    _ = sam.record(twin, sam.arrangement_of(twin), 90)
    _ = unlink(tess, sam, id)
    expect sam.records() == ["120 earlier", "90 current"] and sue.records() == []
    expect sam.records("?exercise_id={twin}") == ["90 current"]
  })
}

test "a record is refused unless it's the student's, on the current arrangement" {
  with_record((tess, sam, id) => {
    first = sam.arrangement_of(id)
    expect Person { id: sam.id, client: tess.client }.record(id, first, 200).status() == 403
    expect sam.record(id, first, 0).status() == 400
      and sam.record(id + 1, first, 100).status() == 404

    _ = sam.replace_piece("snare", "pad")
    expect sam.record(id, first, 200).text_at("code") == "arrangement_changed"
    _ = sam.remove_piece("pad")
    expect sam.record(id, first, 200).text_at("code") == "unplayable"
    expect sam.records() == ["120 earlier"]
  })
}

test "an arrangement is kept until the student deletes its last record" {
  with_record((tess, sam, id) => {
    played = "{sam.path()}/arrangements/{sam.arrangement_of(id)}"
    second = sam.record(id, sam.arrangement_of(id), 1200).int_at("id")
    expect tess.client.delete("{sam.path()}/records/{second}").status() == 403
    expect sam.delete_record(second).status() == 204
    expect sam.records() == ["120 current"] and sam.client.get(played).status() == 200

    expect sam.delete_record(1).status() == 204
    expect sam.records() == [] and sam.client.get(played).status() == 404
  })
}

test "a record may be 1 bpm, and not 5,001" {
  with_lesson(snare_study(), (_, sam, id) => {
    played = sam.arrangement_of(id)
    expect sam.record(id, played, 1).status() == 201
    expect sam.record(id, played, 5_001).status() == 400
    expect sam.best(id) == "1 by record 1"
  })
}
