import ./kit { Piece }
import ./score { Instrument, Limb }

fn note(
  limb: Limb,
  instrument: Instrument,
  priority: score.Priority = 0,
  essential: Bool = false,
) -> Note {
  Note { limb, instrument, priority, is_essential: essential }
}

// Describes the outcome, where the tom and the snare may both move to a pad, and the tom to the
// snare before that.
fn arranged(beats: List<Beat>, instruments: [Instrument]) -> Text {
  substitutes: List<Substitute> = [
    Substitute { from: "tom", to: "snare" },
    Substitute { from: "tom", to: "pad" },
    Substitute { from: "snare", to: "pad" },
  ]
  match arrange(Score { beats, substitutes }, Kit.of(instruments), []) {
    :playable(rewritten) => rewritten.map(beat => describe(beat)).join(" | ")
    :loses_essential_notes(lost) =>
      lost.map(each => "no {each.note.instrument} on {each.beat}").join(", ")
    :loses_every_note => "nothing left"
  }
}

fn describe(beat: ArrangedBeat) -> Text {
  played = beat.notes.map(each => "{each.written.instrument}>{each.played.instrument}")
  (played + beat.dropped.map(each => "-{each.instrument}")).join(" ")
}

const tom = note(:right_hand, "tom")
const snare = note(:left_hand, "snare")

test "a missing piece's notes move, and rests and other notes stay" {
  expect arranged([[tom], [], [snare], []], ["snare"]) == "tom>snare |  | snare>snare | "
}

test "of two notes on one surface, the higher priority is kept" {
  expect arranged([[note(:right_hand, "tom", 1), snare]], ["pad"]) == "tom>pad -snare"
  expect arranged([[tom, note(:left_hand, "snare", 1)]], ["pad"]) == "snare>pad -tom"
  expect arranged([[note(:right_hand, "tom", 1), snare]], ["snare"]) == "tom>snare -snare"
}

test "a tie goes to the note that's on its own instrument, and then to the first written" {
  expect arranged([[tom, snare]], ["snare"]) == "snare>snare -tom"
  expect arranged([[tom, snare], [snare, tom]], ["pad"]) == "tom>pad -snare | snare>pad -tom"
}

test "a note isn't pushed off its own instrument if the other has somewhere else to go" {
  expect arranged([[note(:right_hand, "tom", 9), snare]], ["snare", "pad"]) == "snare>snare tom>pad"
}

test "a note leaves its own instrument to save another" {
  score = Score {
    beats: [[tom, snare]],
    substitutes: [Substitute { from: "tom", to: "snare" }, Substitute { from: "snare", to: "pad" }],
  }

  expect arrange(score, Kit.of(["snare", "pad"]), []) is :playable(beats)
    and describe(beats[0]) == "snare>pad tom>snare"
}

test "a note that makes room doesn't push a third off its instrument, if it can go elsewhere" {
  score = Score {
    beats: [[snare, tom, note(:right_foot, "kick")]],
    substitutes: [
      Substitute { from: "kick", to: "snare" },
      Substitute { from: "snare", to: "tom" },
      Substitute { from: "snare", to: "pad" },
      Substitute { from: "tom", to: "ride" },
    ],
  }

  expect arrange(score, Kit.of(["snare", "tom", "ride", "pad"]), []) is :playable(beats)
    and describe(beats[0]) == "snare>pad tom>tom kick>snare"
}

test "an essential note outranks any priority" {
  beat: Beat = [note(:right_hand, "tom", 100), note(:left_hand, "snare", essential: true)]
  expect arranged([beat], ["pad"]) == "snare>pad -tom"
}

test "a score that can't keep its essential notes is unplayable, and says which" {
  both: Beat = [
    note(:right_hand, "tom", essential: true),
    note(:left_hand, "snare", essential: true),
  ]
  kick = note(:right_foot, "kick", essential: true)
  expect arranged([[tom], both, [kick]], ["pad"]) == "no snare on 2, no kick on 3"
  expect arranged([both], ["pad", "snare"]) == "snare>snare tom>pad"
}

test "a score with nothing left to play is unplayable" {
  expect arranged([[tom], [snare]], []) == "nothing left"
  expect arranged([[tom], [note(:right_foot, "kick")]], ["kick"]) == "-tom | kick>kick"
}

fn tom_to(instruments: [Instrument]) -> List<Substitute> {
  instruments.map(to => Substitute { from: "tom", to })
}

fn first_beat(score: Score, kit: Kit, standing: StandingList) -> Text {
  if arrange(score, kit, standing) is :playable(beats) { describe(beats[0]) } else { "unplayable" }
}

test "the standing list's order comes before the exercise's, and none of twelve is ignored" {
  pads: List<Instrument> = List.filled_by(12, i => "pad_{i}")
  score = Score { beats: [[tom]], substitutes: tom_to(pads[4..]) }
  first = each(0..12)
  expect first_beat(score, Kit.of(pads[first..].reversed()), tom_to(pads[..4])) == "tom>pad_{first}"
}

test "a replacement comes first if either list has it, and the standing list's before the exercise's" {
  kit = Kit {
    pieces: [
      Piece { instrument: "snare" },
      Piece { instrument: "pad", replaces: ["tom"] },
      Piece { instrument: "pad_2", replaces: ["tom"] },
    ],
  }

  score = Score { beats: [[tom]], substitutes: tom_to(["pad"]) }
  expect first_beat(score, kit, tom_to(["snare"])) == "tom>pad"
  expect first_beat(score, kit, tom_to(["snare", "pad_2"])) == "tom>pad_2"
  expect first_beat(Score { beats: [[tom]] }, kit, tom_to(["snare"])) == "tom>snare"
}

test "only the notes that are written for own_substitutes_only ignore the standing list" {
  score = Score { beats: [[tom, snare]], own_substitutes_only: ["tom", "pad_2"] }
  standing = tom_to(["pad"]) + [Substitute { from: "snare", to: "pad_2" }]
  kit = Kit.of(["pad", "pad_2", "ride"])
  expect first_beat(score, kit, standing) == "snare>pad_2 -tom"
  expect first_beat(Score { ..score, substitutes: tom_to(["ride"]) }, kit, standing)
    == "tom>ride snare>pad_2"
}
