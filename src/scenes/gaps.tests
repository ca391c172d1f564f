import keys
import server/scenarios
import /src/score { Instrument, Note, Score }
import /src/kit { Kit, Piece }
import ./helpers {
  add_exercise, add_student, add_teacher, admin, draft, link, may, set_list, with_server,
}
import ./lessons { with_lesson }

with scenarios
with Keys, keys.KeyChecks = helpers.fake_keys()

test "only a substitute that's in the kit closes a gap, and a collision doesn't open one" {
  with_lesson((tess, sam, id) => {
    _unlinked = add_exercise(tess)
    expect sam.gaps() == []

    _ = sam.set_kit(Kit {
      pieces: [
        Piece { instrument: "z", replaces: ["snare"] },
        Piece { instrument: "a", replaces: ["kick", "snare"] },
      ],
    })

    expect sam.gaps() == ["hi_hat [1] [] []", `kick [1] [] ["a"]`, `snare [1] [1] ["z","a"]`]

    _ = set_list(tess, sam, [may("kick", "a"), may("snare", "kick"), may("hi_hat", "ride")])
    expect sam.gaps() == ["hi_hat [1] [] []", `snare [1] [1] ["z","a"]`]

    _ = sam.add_piece("pad")
    expect sam.plays(id) == "a pad | pad" and sam.gaps() == []
  })
}

test "gaps are paged in order of character code" {
  with_server(() => {
    tess = add_teacher("tess")
    sam = add_student("sam", tess)
    names: List<Instrument> = ["toma", "tom_b", "null", "tom10", "tom9", "_z"]
    score = Score { beats: names.map(instrument => [Note { limb: :left_hand, instrument }]) }
    body = draft(score)
    for id in [add_exercise(tess, body), add_exercise(tess, body)].reversed() {
      _ = link(tess, sam, id)
    }

    gaps = ["_z", "null", "tom10", "tom9", "tom_b", "toma"].map(name => "{name} [1,2] [] []")
    next = tess.client.get("{sam.path()}/gaps?limit=4").text_at("next")
    expect sam.gaps("?limit=4") == gaps[..4] and sam.gaps("?after={next}") == gaps[4..]
    expect not tess.client.get("{sam.path()}/gaps?limit=6").body.contains("next")
    expect tess.client.get("{sam.path()}/gaps?after=toma").status() == 400
  })
}

test "only the student and their teacher see the gaps" {
  with_lesson((tess, sam, _) => {
    path = "{sam.path()}/gaps"
    for viewer in [sam, tess] { expect viewer.client.get(path).status() == 200 }
    for other in [add_student("ann", tess).client, add_teacher("tom").client, admin()] {
      expect other.get(path).status() == 404
    }
  })
}
