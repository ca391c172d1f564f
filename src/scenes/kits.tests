import json
import keys
import server/scenarios
import /src/kit { Kit, Piece }
import /src/score { Instrument }
import ./helpers { Person, add_student, add_teacher, admin, link, may, one_beat, with_server }
import ./lessons { with_lesson }

with scenarios
with Keys, keys.KeyChecks = helpers.fake_keys()

test "a student starts with a full kit, and changes it" {
  with_server(() => {
    sam = add_student("sam", add_teacher("tess"))
    kit = "{sam.path()}/kit"
    expect sam.client.get(kit).int_at("pieces.size") == 9

    _ = sam.client.put(kit, `{"pieces":[{"instrument":"snare"},{"instrument":"ride"}]}`)
    _ = sam.add_piece("kick_pad")
    _ = sam.replace_piece("snare", "pad")
    _ = sam.remove_piece("ride")
    expect sam.client.get(kit).json_at("pieces")
      == `[{"instrument":"pad","replaces":["snare"]},{"instrument":"kick_pad","replaces":[]}]`

    expect sam.remove_piece("ride").status() == 404
    expect sam.add_piece("pad").text_at("code") == "already_in_kit"
    expect sam.add_piece("Big Pad").status() == 400
  })
}

test "the teacher sees a kit but can't change it, and nobody else sees it" {
  with_server(() => {
    (tess, tom) = (add_teacher("tess"), add_teacher("tom"))
    (sam, sue) = (add_student("sam", tess), add_student("sue", tess))
    expect tess.client.get("{sam.path()}/kit").status() == 200
    expect tess.client.delete("{sam.path()}/kit/pieces/snare").status() == 403
    for other in [sue.client, tom.client, admin()] {
      expect other.get("{sam.path()}/kit").status() == 404
      expect other.delete("{sam.path()}/kit/pieces/snare").status() == 404
    }
  })
}

test "each change to a kit rewrites the student's copies, and says what it did" {
  with_lesson((_, sam, id) => {
    expect sam.remove_piece("ride").body == `{"rearranged":[],"unplayable":[]}`
    expect sam.replace_piece("snare", "pad").body == `{"rearranged":[1],"unplayable":[]}`
    expect sam.plays(id) == "kick hi_hat | hi_hat pad"

    // The hi-hat's notes land on the pad too, where the essential one wins.
    _ = sam.remove_piece("hi_hat")
    expect sam.plays(id) == "kick pad | pad"

    expect sam.remove_piece("pad").body == `{"rearranged":[],"unplayable":[1]}`
    expect sam.plays(id) == "loses_essential_notes"

    _ = sam.add_piece("snare")
    expect sam.plays(id) == "kick | snare"
    _ = sam.set_kit(Kit.of(["snare", "hi_hat"]))
    expect sam.plays(id) == "hi_hat | snare hi_hat"
  })
}

test "a change to a kit leaves the original and other students' copies as they were" {
  with_lesson((tess, sam, id) => {
    sue = add_student("sue", tess)
    _ = link(tess, sue, id)
    (original, sues) = (tess.client.get("/exercises/{id}").body, sue.copy_of(id).body)

    expect sam.replace_piece("snare", "pad").int_at("rearranged.0") == id
    expect sam.remove_piece("pad").int_at("unplayable.0") == id
    expect tess.client.get("/exercises/{id}").body == original and sue.copy_of(id).body == sues
    expect sue.client.get("{sue.path()}/kit").int_at("pieces.size") == 9
  })
}

fn Person.pieces(self) -> List<Piece> { json.decode<Kit>(@client.get("{@path()}/kit").body).pieces }

test "one pad replaces a second drum, and takes its notes" {
  time = one_beat(:right_hand, "hi_hat", [may("hi_hat", "crash"), may("hi_hat", "pad")])
  with_lesson(time, (_, sam, id) => {
    _ = sam.replace_piece("snare", "pad")

    reply = sam.replace_piece("hi_hat", "pad")
    expect reply.status() == 200 and reply.body == `{"rearranged":[1],"unplayable":[]}`
    pieces = sam.pieces()
    expect pieces.size == 8 and not pieces.any(piece => piece.instrument == "hi_hat")
    expect pieces[1] == Piece { instrument: "pad", replaces: ["snare", "hi_hat"] }
    expect sam.plays(id) == "pad"
  })
}

test "a pad that replaces another stands in for what either did" {
  with_server(() => {
    sam = add_student("sam", add_teacher("tess"))
    pads = Kit {
      pieces: [
        Piece { instrument: "pad", replaces: ["snare", "ride"] },
        Piece { instrument: "pad_2", replaces: ["hi_hat", "snare", "pad"] },
      ],
    }

    expect sam.set_kit(pads).status() == 200
    expect sam.replace_piece("pad_2", "pad").status() == 200
    expect sam.pieces()
      == [Piece { instrument: "pad", replaces: ["snare", "ride", "hi_hat", "pad_2"] }]

    for reply in [sam.replace_piece("pad", "pad"), sam.add_piece("pad")] {
      expect reply.status() == 409 and reply.text_at("code") == "already_in_kit"
    }

    expect sam.replace_piece("pad_2", "pad").status() == 404
  })
}

fn numbered(last: Int) -> List<Instrument> { List.filled_by(last, n => "p{n + 1}") }

test "a pad that's in the kit can stand in for 32 drums, and no more" {
  with_server(() => {
    (sam, crash) = (add_student("sam", add_teacher("tess")), Piece { instrument: "crash" })
    worn_out = Piece { instrument: "pad", replaces: numbered(32) }
    expect sam.set_kit(Kit { pieces: [crash, worn_out] }).status() == 200
    reply = sam.replace_piece("crash", "pad")
    expect reply.status() == 409 and reply.text_at("code") == "replaced_too_often"
    expect sam.pieces() == [crash, worn_out]

    with_room = Piece { instrument: "pad", replaces: numbered(31) }
    expect sam.set_kit(Kit { pieces: [crash, with_room] }).status() == 200
    expect sam.replace_piece("crash", "pad").status() == 200
    expect sam.pieces() == [Piece { instrument: "pad", replaces: numbered(31) + ["crash"] }]
  })
}

test "a kit of 32 pieces takes no more, but one of them can be replaced" {
  with_server(() => {
    sam = add_student("sam", add_teacher("tess"))
    expect sam.set_kit(Kit.of(numbered(32))).status() == 200
    for (instrument, code) in [("bell", "kit_full"), ("p1", "already_in_kit")] {
      reply = sam.add_piece(instrument)
      expect reply.status() == 409 and reply.text_at("code") == code
    }

    expect sam.replace_piece("p1", "bell").status() == 200
    pieces = sam.pieces()
    expect pieces.size == 32 and pieces[0] == Piece { instrument: "bell", replaces: ["p1"] }
  })
}
