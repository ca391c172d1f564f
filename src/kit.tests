test "a piece is added or removed once" {
  kit = Kit.of(["snare", "kick"])
  expect kit.adding("pad") == Kit.of(["snare", "kick", "pad"])
  expect kit.adding("kick") fails Refusal.already_in_kit
  expect kit.removing("snare") == Kit.of(["kick"])
  expect kit.removing("pad") fails Refusal.no_such_piece
}

test "a replacement stands in for each piece that came before it" {
  kit = Kit.of(["snare", "kick"]).replacing("snare", "pad").replacing("pad", "mesh_pad")
  expect kit.pieces.map(piece => piece.instrument) == ["mesh_pad", "kick"]
  expect kit.has_replaced("snare", "mesh_pad") and kit.has_replaced("pad", "mesh_pad")
  expect not kit.has_replaced("snare", "kick") and not kit.has_replaced("kick", "mesh_pad")
  expect kit.replacing("mesh_pad", "snare").pieces[0].replaces == ["pad", "mesh_pad"]
}

test "a replacement is for another piece that's in the kit" {
  kit = Kit.of(["snare", "kick"])
  expect kit.replacing("ride", "pad") fails Refusal.no_such_piece
  expect kit.replacing("snare", "kick").pieces
    == [Piece { instrument: "kick", replaces: ["snare"] }]
  expect kit.replacing("snare", "snare") fails Refusal.already_in_kit
}

test "a kit has at most 32 pieces, and a piece replaces at most 32" {
  var wide = Kit.of([]), worn = Kit.of(["pad_0"])
  for n in 1..=32 {
    wide = wide.adding("pad_{n}")
    worn = worn.replacing("pad_{n - 1}", "pad_{n}")
  }

  expect wide.adding("snare") fails Refusal.kit_full
  expect worn.replacing("pad_32", "snare") fails Refusal.replaced_too_often
}

test "what two pieces both stand in for only counts once toward the limit" {
  shared_names: List<Instrument> = List.filled_by(31, n => "drum_{n}")
  kit = Kit {
    pieces: [
      Piece { instrument: "ride", replaces: shared_names.reversed() + ["pad"] },
      Piece { instrument: "pad", replaces: shared_names + ["ride"] },
    ],
  }

  expect kit.replacing("ride", "pad").pieces == [kit.pieces[1]]
}

test "a kit that names a piece twice is refused" {
  expect json.try_decode<Kit>(`{"pieces":[{"instrument":"pad"}]}`) == Kit.of(["pad"])
  expect json.try_decode<Kit>(`{"pieces":[{"instrument":"pad"},{"instrument":"pad"}]}`) is none
}
