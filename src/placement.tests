const tom = Note { limb: :right_hand, instrument: "tom" }
const ride = Note { limb: :left_hand, instrument: "ride" }
const kick = Note { limb: :right_foot, instrument: "kick" }

fn may(from: Instrument, to: Instrument, limb: Limb? = none) -> Substitute {
  Substitute { from, to, limb }
}

fn strokes(notes: [Note], substitutes: [Substitute], kit: Kit) -> Text {
  placed = place(notes, substitutes, kit) else return "no way"
  placed.map(note => "{note.played.limb.name} {note.played.instrument}").join(", ")
}

test "a note stays on its instrument, or else moves to the teacher's first choice in the kit" {
  substitutes = [may("tom", "snare"), may("tom", "pad")]
  expect strokes([tom], substitutes, Kit.of(["pad", "snare", "tom"])) == "right_hand tom"
  expect strokes([tom], substitutes, Kit.of(["pad", "snare"])) == "right_hand snare"
  expect strokes([tom], substitutes, Kit.of(["pad"])) == "right_hand pad"
  expect strokes([tom], substitutes, Kit.of(["ride"])) == "no way"
}

test "a replacement is tried first, but only if the teacher accepts it" {
  kit = Kit.of(["snare", "tom"]).replacing("tom", "pad")
  expect strokes([tom], [may("tom", "snare"), may("tom", "pad")], kit) == "right_hand pad"
  expect strokes([tom], [may("tom", "snare")], kit) == "right_hand snare"
}

test "a substitute's own substitutes don't count" {
  expect strokes([tom], [may("tom", "snare"), may("snare", "pad")], Kit.of(["pad"])) == "no way"
}

test "a note takes its second choice if another note needs its first" {
  substitutes = [may("tom", "pad"), may("tom", "snare"), may("ride", "pad")]
  expect strokes([tom, ride], substitutes, Kit.of(["pad", "snare"]))
    == "right_hand snare, left_hand pad"
  expect strokes([tom, ride], substitutes, Kit.of(["pad"])) == "no way"
}

test "a note moves to another limb only if that limb is free" {
  substitutes = [may("kick", "pad", :right_hand), may("kick", "pad", :left_hand)]
  kit = Kit.of(["tom", "ride", "pad"])
  expect strokes([kick], substitutes, kit) == "right_hand pad"
  expect strokes([kick, tom], substitutes, kit) == "left_hand pad, right_hand tom"
  expect strokes([kick, tom, ride], substitutes, kit) == "no way"
}

test "a limb is tried on one more surface than the later notes take, however often each is listed" {
  pedal = Note { limb: :left_foot, instrument: "pedal" }
  (later, repeats) = (each(1..=3), each(1..=3))
  notes = [tom, ride, kick, pedal][..1 + later]
  pads: List<Instrument> = ["pad_0", "pad_1", "pad_2", "pad_3"]
  substitutes = pads.flat_map(pad => List.filled(repeats, may("tom", pad)))
    + [may("ride", "pad_0"), may("kick", "pad_1"), may("pedal", "pad_2")]
  expect strokes(notes, substitutes, Kit.of(pads)).starts_with("right_hand pad_{later},")
}

test "a limb that's in the way doesn't stop a note from trying another" {
  pads: List<Instrument> = ["pad_0", "pad_1", "pad_2", "pad_3"]
  substitutes = pads.map(pad => may("tom", pad, :left_hand)) + [may("tom", "pad_0")]
  expect strokes([tom, ride], substitutes, Kit.of(pads).adding("ride"))
    == "right_hand pad_0, left_hand ride"
}
