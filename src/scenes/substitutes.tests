import json
import keys
import server/scenarios
import /src/score { Substitute }
import ./helpers {
  add_exercise, add_student, add_teacher, admin, groove, link, may, revise, set_list, with_server,
}

with scenarios
with Keys, keys.KeyChecks = helpers.fake_keys()

test "a list starts empty, and is read back in its own order, whatever happens to the kit" {
  with_server(() => {
    tess = add_teacher("tess")
    sam = add_student("sam", tess)
    expect sam.standing_list() == `{"substitutes":[]}`

    list =
      `{"substitutes":[{"from":"snare","to":"pad"},{"from":"kick","to":"ride","limb":"left_hand"}]}`
    expect tess.client.put("{sam.path()}/substitutes", list).body
      == `{"rearranged":[],"unplayable":[]}`
    _ = (sam.remove_piece("snare"), sam.replace_piece("ride", "pad_2"))
    expect sam.standing_list() == list and tess.client.get("{sam.path()}/substitutes").body == list
  })
}

test "only the teacher writes a list, and only they and the student see it" {
  with_server(() => {
    (tess, tom) = (add_teacher("tess"), add_teacher("tom"))
    (sam, sue) = (add_student("sam", tess), add_student("sue", tess))
    expect set_list(sam, sam, []).status() == 403
    for other in [sue.client, tom.client, admin()] {
      expect other.get("{sam.path()}/substitutes").status() == 404
      expect other.put("{sam.path()}/substitutes", `{"substitutes":[]}`).status() == 404
    }
  })
}

test "anything but a list is refused, and leaves the last one" {
  with_server(() => {
    tess = add_teacher("tess")
    sam = add_student("sam", tess)
    full = List.filled_by(64, i => may("drum_{i / 4}", "pad_{i}"))
    expect set_list(tess, sam, full).status() == 200
    for body in [
      `{}`,
      `[]`,
      `{"substitutes":null}`,
      `{"substitutes":[],"more":1}`,
      `{"substitutes":[{"from":"snare"}]}`,
      `{"substitutes":[{"from":"snare","to":"Big Pad"}]}`,
      `{"substitutes":[{"from":"snare","to":"pad","limb":"nose"}]}`,
    ] {
      expect tess.client.put("{sam.path()}/substitutes", body).status() == 400
    }

    expect json.parse(sam.standing_list()).at("substitutes").decode<List<Substitute>>() == full
  })
}

test "a list counts in copies that are linked or revised later, once the kit has its piece" {
  with_server(() => {
    tess = add_teacher("tess")
    (sam, id) = (add_student("sam", tess), add_exercise(tess))
    _ = (sam.remove_piece("kick"), sam.remove_piece("crash"))
    _ = set_list(tess, sam, [
      may("kick", "cajon"),
      may("kick", "floor_tom", :left_hand),
      may("crash", "ride"),
    ])
    _ = link(tess, sam, id)
    expect sam.copy_of(id).json_at("beats.0.notes.1.played")
      == `{"limb":"left_hand","instrument":"floor_tom"}`

    _ = sam.add_piece("cajon")
    expect sam.plays(id) == "hi_hat cajon | snare hi_hat"
    _ = revise(tess, id, groove.replace("kick", "crash"))
    expect sam.plays(id) == "hi_hat ride | snare hi_hat"
  })
}

test "a list rewrites the student's copies, and leaves the original and a classmate's" {
  with_server(() => {
    tess = add_teacher("tess")
    (sam, sue, id) = (add_student("sam", tess), add_student("sue", tess), add_exercise(tess))
    for student in [sam, sue] { _ = (student.remove_piece("snare"), link(tess, student, id)) }
    (original, sues) = (tess.client.get("/exercises/{id}"), sue.copy_of(id).body)

    expect set_list(tess, sam, [may("snare", "ride")]).body == `{"rearranged":[1],"unplayable":[]}`
    expect sam.plays(id) == "kick hi_hat | hi_hat ride"
    expect sam.copy_of(id).json_at("original") == original.json_at("score")
    expect tess.client.get("/exercises/{id}").body == original.body and sue.copy_of(id).body == sues

    // A revision makes both copies again, each with its own student's list.
    _ = revise(tess, id, groove)
    expect sam.plays(id) == "kick hi_hat | hi_hat ride" and sue.copy_of(id).body == sues
    expect set_list(tess, sam, []).body == `{"rearranged":[],"unplayable":[1]}`
  })
}
