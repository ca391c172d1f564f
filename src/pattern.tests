import ./kit { Kit }
import ./score { Beat, Note, Score, Substitute }

const ride = Note { limb: :right_hand, instrument: "ride" }
const snare = Note { limb: :left_hand, instrument: "snare" }

fn id_of(beats: List<Beat>, kit: Kit = Kit.full()) -> Text {
  score = Score { beats, substitutes: [Substitute { from: "snare", to: "pad" }] }
  :playable(arranged) =
    arrangement.arrange(score, kit, []) else panic("the test's score is playable")
  Pattern.of(arranged).id()
}

test "an id is the same in every release" {
  expect id_of([[snare, ride], []]) == "29955f275b1cb41dd05a9a518ec16b81"
}

test "an id ignores what doesn't change the playing" {
  id = id_of([[ride, snare]])
  expect id_of([[snare, ride]]) == id
  expect id_of([[ride, Note { ..snare, priority: 9, is_essential: true }]]) == id
  expect id_of([[ride, snare]], Kit.of(["pad", "snare", "ride"])) == id
}

test "an id changes with any surface, limb, beat, drop or rest" {
  ids = [
    id_of([[ride, snare]]),
    id_of([[ride, snare]], Kit.of(["ride", "pad"])),
    id_of([[ride, Note { ..snare, limb: :left_foot }]]),
    id_of([[ride], [snare]]),
    id_of([[ride, snare]], Kit.of(["ride"])),
    id_of([[ride, snare], []]),
    id_of([[], [ride, snare]]),
  ]
  expect Set.of(ids).size == ids.size
}
