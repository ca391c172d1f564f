import keys
import server/scenarios
import ./helpers { add_student, add_teacher, admin, with_server }

with scenarios
with Keys, keys.KeyChecks = helpers.fake_keys()

test "a student starts with a full kit, and changes it" {
  with_server(() => {
    sam = add_student("sam", add_teacher("tess"))
    kit = "{sam.path()}/kit"
    expect sam.client.get(kit).int_at("pieces.size") == 9

    _ = sam.client.put(kit, `{"pieces":[{"instrument":"snare"},{"instrument":"ride"}]}`)
    _ = sam.add_piece("kick_pad")
    _ = sam.replace_piece("snare", "pad")
    _ = sam.remove_piece("ride")
    expect sam.client.get(kit).json_at("pieces")
      == `[{"instrument":"pad","replaces":["snare"]},{"instrument":"kick_pad","replaces":[]}]`

    expect sam.remove_piece("ride").status() == 404
    expect sam.add_piece("pad").text_at("code") == "already_in_kit"
    expect sam.add_piece("Big Pad").status() == 400
  })
}

test "the teacher sees a kit but can't change it, and nobody else sees it" {
  with_server(() => {
    (tess, tom) = (add_teacher("tess"), add_teacher("tom"))
    (sam, sue) = (add_student("sam", tess), add_student("sue", tess))
    expect tess.client.get("{sam.path()}/kit").status() == 200
    expect tess.client.delete("{sam.path()}/kit/pieces/snare").status() == 403
    for other in [sue.client, tom.client, admin()] {
      expect other.get("{sam.path()}/kit").status() == 404
      expect other.delete("{sam.path()}/kit/pieces/snare").status() == 404
    }
  })
}
