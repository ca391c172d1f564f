// The pieces that a student has to play on, and the ways that they change them.
import json { Json }
import ./score { Instrument }

pub const max_pieces = 32

// How many instruments one piece may stand in for.
pub const max_replaced = 32

pub type Replaced = List<Instrument> where it.size <= max_replaced, "must be at most 32 instruments"

// `replaces` has the instruments that this piece took the place of. Their notes try it before any
// other substitute.
pub data Piece is Json { instrument: Instrument, replaces: Replaced = [] }

pub type Pieces = List<Piece>
  where it.size <= max_pieces and are_distinct(it), "must be at most 32, and have different names"

fn are_distinct(pieces: [Piece]) -> Bool {
  every i in 0..pieces.size {
    every j in 0..i { pieces[i].instrument != pieces[j].instrument }
  }
}

pub data Kit is Json { pieces: Pieces }

pub type Refusal = no_such_piece | already_in_kit | kit_full | replaced_too_often

// What a new student is taken to have.
pub fn Kit.full() -> Kit {
  Kit.of([
    "kick", "snare", "hi_hat", "hi_hat_pedal", "high_tom", "mid_tom", "floor_tom", "ride", "crash",
  ])
}

pub fn Kit.of(instruments: [Instrument]) -> Kit {
  Kit { pieces: instruments.map(instrument => Piece { instrument }) }
}

pub fn Kit.has(self, instrument: Str) -> Bool {
  @pieces.any(piece => piece.instrument == instrument)
}

pub fn Kit.has_replaced(self, instrument: Instrument, replacement: Str) -> Bool {
  @pieces.any(piece => piece.instrument == replacement and piece.replaces.has(instrument))
}

// The instruments that a piece stands in for.
spec fn Kit.replaces_of(self, instrument: Str) -> List<Instrument> {
  if @pieces.find_where(piece => piece.instrument == instrument) is some(at) {
    @pieces[at].replaces
  } else {
    []
  }
}

pub fn Kit.adding(self, instrument: Instrument) -> Kit {
  claim succeeds == (not @has(instrument) and @pieces.size < max_pieces)
  claim if succeeds {
    every name: Text { result.has(name) == (@has(name) or name == instrument) }
  }

  if @has(instrument) { fail Refusal.already_in_kit }
  if @pieces.size == max_pieces { fail Refusal.kit_full }
  Kit { pieces: @pieces + [Piece { instrument }] }
}

pub fn Kit.removing(self, instrument: Str) -> Kit {
  claim succeeds == @has(instrument)
  claim if succeeds {
    every name: Text { result.has(name) == (@has(name) and name != instrument) }
  }

  if not @has(instrument) { fail Refusal.no_such_piece }
  Kit { pieces: @pieces.filter(piece => piece.instrument != instrument) }
}

// The replacement also stands in for whatever the old piece did. If it's already in the kit it
// keeps its own place, and otherwise it takes the old piece's.
pub fn Kit.replacing(self, instrument: Str, replacement: Instrument) -> Kit {
  claim if succeeds {
    every name: Text {
      result.has(name) == (name == replacement or (@has(name) and name != instrument))
    }
  }

  // The piece stands in for the drum, for every other instrument that either stood in for, and for
  // no more. What the rest of the kit stands in for doesn't change.
  claim if succeeds {
    every name: Instrument {
      name == replacement
        or result.has_replaced(name, replacement)
          == (name == instrument
            or @has_replaced(name, instrument)
            or @has_replaced(name, replacement))
    }
  }

  claim if succeeds {
    every piece in @pieces {
      piece.instrument == instrument or piece.instrument == replacement or result.pieces.has(piece)
    }
  }

  // It's only refused for a reason, and having the piece already isn't one.
  claim if fails {
    not @has(instrument)
      or instrument == replacement
      or @replaces_of(instrument).size + @replaces_of(replacement).size >= max_replaced
  }

  at = @pieces.find_where(piece => piece.instrument == instrument) else fail Refusal.no_such_piece
  if instrument == replacement { fail Refusal.already_in_kit }

  var gained = @pieces[at].replaces.filter(earlier => earlier != replacement)
  gained.push_unique(@pieces[at].instrument)

  kept_at = @pieces.find_where(piece => piece.instrument == replacement)
    else return @with_piece(at, replacement, gained)
  @with_piece(kept_at, replacement, joined(@pieces[kept_at].replaces, gained)).removing(instrument)
}

fn joined(first: [Instrument], more: [Instrument]) -> List<Instrument> {
  claim every name: Instrument { result.has(name) == (first.has(name) or more.has(name)) }
  claim result.size <= first.size + more.size

  var names: List<Instrument> = first
  for name in more { names.push_unique(name) }
  names
}

fn Kit.with_piece(self, at: Int, instrument: Instrument, replaces: List<Instrument>) -> Kit {
  if replaces.size > max_replaced { fail Refusal.replaced_too_often }

  var pieces: List<Piece> = @pieces
  pieces[at] = Piece { instrument, replaces }
  Kit { pieces }
}
