// Writes that are sent again with the same Idempotency-Key.
import keys
import server/scenarios
import ./helpers {
  Framing, add_teacher, groove, one_beat, revise, send_part, signed_in, with_server,
}
import ./lessons { snare_study, with_lesson, with_record }

with scenarios
with Keys, keys.KeyChecks = helpers.fake_keys()

test "an exercise that's repeated under a key is only added once" {
  (framing, size) = (each(Framing.all), each(1_000, 65_537))
  with_server(() => {
    tess = add_teacher("tess").with_key("once").client
    for n, (body, status) in [(groove, 201), (groove, 201), (one_beat(:left_hand, "snare"), 409)] {
      request = framing.request(tess, "POST", "/exercises", body.pad_end(size))
      expect send_part("upload {n}", request) == status
    }

    expect tess.get("/exercises").int_at("items.size") == 1
  })
}

test "a repeat gets the first reply, even if its record has since been beaten" {
  with_record((_, sam, id) => {
    played = sam.arrangement_of(id)
    retrying = sam.with_key("k")
    expect retrying.record(id, played, 130).body == `{"id":2,"is_best":true}`
    _ = sam.record(id, played, 140)
    expect retrying.record(id, played, 130).body == `{"id":2,"is_best":true}`
    expect sam.best(id) == "140 by record 3"
  })
}

test "a write that was saved under a key is still only done once after a new token" {
  with_lesson((_, sam, id) => {
    played = sam.arrangement_of(id)
    first = sam.with_key("once").record(id, played, 120).body
    renewed = signed_in("sam", sam.id)
    expect renewed.with_key("once").record(id, played, 120).body == first
    expect renewed.records().size == 1
  })
}

test "a retry doesn't set a record twice, even if a reply is lost" {
  set_time_limit(5m)
  with_lesson((_, sam, id) => {
    played = sam.arrangement_of(id)
    retrying = sam.with_key("k")
    _ = simulate(only: [:lost_reply], () => retrying.record(id, played, 120))
    expect retrying.record(id, played, 120).status() == 201 and sam.records() == ["120 current"]
  })
}

test "a repeated replacement gets the first reply, and its key is refused for another" {
  with_lesson(snare_study(), (_, sam, _) => {
    for _ in 1..=2 {
      reply = sam.with_key("k").replace_piece("snare", "pad")
      expect reply.status() == 200 and reply.body == `{"rearranged":[1],"unplayable":[]}`
    }

    other = sam.with_key("k").replace_piece("snare", "pad_2")
    expect other.status() == 409 and other.text_at("code") == "key_reused"
    expect sam.replace_piece("snare", "pad").status() == 404
  })
}

test "a repeated revision doesn't undo a later one, and its key is refused for that one" {
  (left, right) = (snare_study(:left_hand), snare_study(:right_hand))
  with_lesson(left, (tess, sam, id) => {
    expect revise(tess.with_key("r"), id, right).status() == 204
    expect revise(tess, id, left).status() == 204
    expect revise(tess.with_key("r"), id, right).status() == 204
    expect sam.copy_of(id).text_at("beats.0.notes.0.played.limb") == "left_hand"
    expect revise(tess.with_key("r"), id, left).status() == 409
  })
}
