import ./score { Instrument, Limb }

fn note(
  limb: Limb,
  instrument: Instrument,
  priority: score.Priority = 0,
  essential: Bool = false,
) -> Note {
  Note { limb, instrument, priority, is_essential: essential }
}

// Describes the outcome, where the tom and the snare may both move to a pad, and the tom to the
// snare before that.
fn arranged(beats: List<Beat>, instruments: [Instrument]) -> Text {
  substitutes: List<Substitute> = [
    Substitute { from: "tom", to: "snare" },
    Substitute { from: "tom", to: "pad" },
    Substitute { from: "snare", to: "pad" },
  ]
  match arrange(Score { beats, substitutes }, Kit.of(instruments)) {
    :playable(rewritten) => rewritten.map(beat => describe(beat)).join(" | ")
    :loses_essential_notes(lost) =>
      lost.map(each => "no {each.note.instrument} on {each.beat}").join(", ")
    :loses_every_note => "nothing left"
  }
}

fn describe(beat: ArrangedBeat) -> Text {
  played = beat.notes.map(each => "{each.written.instrument}>{each.played.instrument}")
  (played + beat.dropped.map(each => "-{each.instrument}")).join(" ")
}

const tom = note(:right_hand, "tom")
const snare = note(:left_hand, "snare")

test "a missing piece's notes move, and rests and other notes stay" {
  expect arranged([[tom], [], [snare], []], ["snare"]) == "tom>snare |  | snare>snare | "
}

test "of two notes on one surface, the higher priority is kept" {
  expect arranged([[note(:right_hand, "tom", 1), snare]], ["pad"]) == "tom>pad -snare"
  expect arranged([[tom, note(:left_hand, "snare", 1)]], ["pad"]) == "snare>pad -tom"
  expect arranged([[note(:right_hand, "tom", 1), snare]], ["snare"]) == "tom>snare -snare"
}

test "a tie goes to the note that's on its own instrument, and then to the first written" {
  expect arranged([[tom, snare]], ["snare"]) == "snare>snare -tom"
  expect arranged([[tom, snare], [snare, tom]], ["pad"]) == "tom>pad -snare | snare>pad -tom"
}

test "a note isn't pushed off its own instrument if the other has somewhere else to go" {
  expect arranged([[note(:right_hand, "tom", 9), snare]], ["snare", "pad"]) == "snare>snare tom>pad"
}

test "a note leaves its own instrument to save another" {
  score = Score {
    beats: [[tom, snare]],
    substitutes: [Substitute { from: "tom", to: "snare" }, Substitute { from: "snare", to: "pad" }],
  }

  expect arrange(score, Kit.of(["snare", "pad"])) is :playable(beats)
    and describe(beats[0]) == "snare>pad tom>snare"
}

test "a note that makes room doesn't push a third off its instrument, if it can go elsewhere" {
  score = Score {
    beats: [[snare, tom, note(:right_foot, "kick")]],
    substitutes: [
      Substitute { from: "kick", to: "snare" },
      Substitute { from: "snare", to: "tom" },
      Substitute { from: "snare", to: "pad" },
      Substitute { from: "tom", to: "ride" },
    ],
  }

  expect arrange(score, Kit.of(["snare", "tom", "ride", "pad"])) is :playable(beats)
    and describe(beats[0]) == "snare>pad tom>tom kick>snare"
}

test "an essential note outranks any priority" {
  beat: Beat = [note(:right_hand, "tom", 100), note(:left_hand, "snare", essential: true)]
  expect arranged([beat], ["pad"]) == "snare>pad -tom"
}

test "a score that can't keep its essential notes is unplayable, and says which" {
  both: Beat = [
    note(:right_hand, "tom", essential: true),
    note(:left_hand, "snare", essential: true),
  ]
  kick = note(:right_foot, "kick", essential: true)
  expect arranged([[tom], both, [kick]], ["pad"]) == "no snare on 2, no kick on 3"
  expect arranged([both], ["pad", "snare"]) == "snare>snare tom>pad"
}

test "a score with nothing left to play is unplayable" {
  expect arranged([[tom], [snare]], []) == "nothing left"
  expect arranged([[tom], [note(:right_foot, "kick")]], ["kick"]) == "-tom | kick>kick"
}
