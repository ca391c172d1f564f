// Which records count toward a best, as a student's kit and exercises change.
import keys
import tasks
import server/scenarios { set_peer, wait }
import ./helpers { add_exercise, add_student, groove, link, may, revise, set_list, unlink }
import ./lessons { with_record }

with scenarios
with Keys, keys.KeyChecks = helpers.fake_keys()

test "a record on other notes is never the best, and counts again when its notes come back" {
  with_record((_, sam, id) => {
    _ = sam.remove_piece("ride")
    expect sam.best(id) == "120 by record 1"

    _ = sam.replace_piece("snare", "pad")
    expect sam.best(id) == "none"
    expect sam.record(id, sam.arrangement_of(id), 80).json_at("is_best") == "true"
    expect sam.best(id) == "80 by record 2"
    _ = sam.record(id, sam.arrangement_of(id), 140)

    _ = sam.remove_piece("pad")
    expect sam.plays(id) == "loses_essential_notes" and sam.best(id) == "none"

    _ = sam.add_piece("snare")
    expect sam.best(id) == "120 by record 1"
    expect sam.record(id, sam.arrangement_of(id), 130).json_at("is_best") == "true"
  })
}

test "a best follows a revision, a standing list and a new link" {
  with_record((tess, sam, id) => {
    _ = revise(tess, id, groove.replace("Groove", "Rock"))
    expect sam.best(id) == "120 by record 1"

    _ = revise(tess, id, groove.replace("snare", "rim"))
    expect sam.best(id) == "none"
    _ = set_list(tess, sam, [may("rim", "ride")])
    expect sam.best(id) == "none"
    _ = set_list(tess, sam, [may("rim", "snare")])
    expect sam.best(id) == "120 by record 1"

    _ = unlink(tess, sam, id)
    _ = link(tess, sam, id)
    expect sam.best(id) == "120 by record 1"
  })
}

test "a record on the same notes doesn't count for another exercise or another student" {
  with_record((tess, sam, id) => {
    (sue, twin) = (add_student("sue", tess), add_exercise(tess))
    _ = (link(tess, sue, id), link(tess, sam, twin))
    expect sam.best(twin) == "none" and sue.best(id) == "none"

    _ = (sam.record(twin, sam.arrangement_of(id), 200), sue.record(id, sam.arrangement_of(id), 300))
    expect [sam.best(id), sam.best(twin), sue.best(id)]
      == ["120 by record 1", "200 by record 2", "300 by record 1"]
  })
}

test "each page of copies shows the same bests as the copies do, with their records' times" {
  with_record((tess, sam, id) => {
    other = add_exercise(tess)
    _ = link(tess, sam, other)
    for bpm in [90, 100, 100] {
      wait(1m)
      _ = sam.record(other, sam.arrangement_of(other), bpm)
    }

    first = sam.client.get("{sam.path()}/copies?limit=1")
    second = sam.client.get("{sam.path()}/copies?limit=1&after={first.text_at("next")}")
    expect first.json_at("items.0.best") == sam.copy_of(id).json_at("best")
    expect second.json_at("items.0.best") == sam.copy_of(other).json_at("best")

    set_at = sam.client.get("{sam.path()}/records").json_at("items.2.set_at")
    expect second.json_at("items.0.best") == `{"record_id":3,"bpm":100,"set_at":` + set_at + "}"
  })
}

test "a repeat gets the first reply, even if its record has since been beaten" {
  with_record((_, sam, id) => {
    played = sam.arrangement_of(id)
    retrying = sam.with_key("k")
    expect retrying.record(id, played, 130).body == `{"id":2,"is_best":true}`
    _ = sam.record(id, played, 140)
    expect retrying.record(id, played, 130).body == `{"id":2,"is_best":true}`
    expect sam.best(id) == "140 by record 3"
  })
}

test "of two equal records that are sent to two servers at once, just one becomes the best" {
  with_record((_, sam, id) => {
    played = sam.arrangement_of(id)
    helpers.start_second_server()
    senders = [sam, sam.at_second_server()]
    set_peer("sql", :slow(100ms))  // So the two go step by step together.
    replies = tasks.map_index(2, i => senders[i].record(id, played, 130).body)
    expect replies.sorted() == [`{"id":2,"is_best":true}`, `{"id":3,"is_best":false}`]
    expect sam.best(id) == "130 by record 2"
  })
}
