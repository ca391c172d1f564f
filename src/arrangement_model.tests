// Compares the arranger with a slow model, which lists every way to play a beat and takes the best.
// The claims say that an arrangement is allowed. This also checks that it's the preferred one.
import random
import ./arrangement
import ./kit { Kit, Piece }
import ./placement { Stroke }
import ./score { Limb, Note, Score, StandingList, Substitute }

// There are so few of these that notes often collide.
type Drum = kick | snare | tom | ride | pad
type Level = Int where 0 <= it <= 2

data DrawnNote { limb: Limb, drum: Drum, priority: Level, is_essential: Bool }
data DrawnPiece { drum: Drum, replaces: Drum? }

// For each drum, its substitutes.
type Choices = List<(Drum, Limb?)> where it.size <= 4

// What becomes of each of a beat's notes, in the order that they're written. None is a drop.
pub type Way = List<Stroke?>

// A note's strokes, from the most preferred to the least.
fn allowed_strokes(
  note: Note,
  score: Score,
  standing: [Substitute],
  pieces: [Piece],
) -> List<Stroke> {
  var own = List<Stroke>(), replacements = List<Stroke>(), others = List<Stroke>()
  if pieces.any(piece => piece.instrument == note.instrument) {
    own.push(Stroke { limb: note.limb, instrument: note.instrument })
  }

  var substitutes = List<Substitute>()
  if not score.own_substitutes_only.has(note.instrument) { substitutes.extend(standing) }
  substitutes.extend(score.substitutes)
  for substitute in substitutes {
    if substitute.from != note.instrument { continue }
    piece = pieces.first_where(each => each.instrument == substitute.to) else continue
    stroke = Stroke { limb: substitute.limb else note.limb, instrument: substitute.to }
    if piece.replaces.has(note.instrument) {
      replacements.push(stroke)
    } else {
      others.push(stroke)
    }
  }

  own + replacements + others
}

fn every_way(allowed: [List<Stroke>]) -> List<Way> {
  var ways: List<Way> = [[]]
  for strokes in allowed {
    ways = ways.flat_map(way => strokes.map(stroke => way + [some(stroke)]) + [way + [none]])
  }

  ways.filter(way => {
    strokes = way.filter_map(stroke => stroke)
    Set.of(strokes.map(stroke => stroke.limb)).size == strokes.size
      and Set.of(strokes.map(stroke => stroke.instrument)).size == strokes.size
  })
}

// Keeping a note counts for most, then leaving one as it's written, and then each one's choice of
// stroke.
pub fn best_way(notes: [Note], score: Score, standing: [Substitute], pieces: [Piece]) -> Way {
  allowed = notes.map(note => allowed_strokes(note, score, standing, pieces))
  is_homeless = notes.map(note => pieces.all(piece => piece.instrument != note.instrument))
  positions = List.filled_by(notes.size, i => i)
  keeping_order =
    positions.sorted_by(i => (not notes[i].is_essential, -notes[i].priority, is_homeless[i], i))
  choosing_order =
    positions.sorted_by(i => (is_homeless[i], not notes[i].is_essential, -notes[i].priority, i))

  ways = every_way(allowed)
  ways.min_by(way => {
    drops = keeping_order.map(i => way[i] is none)
    moves = choosing_order.map(
      i => way[i] != Stroke { limb: notes[i].limb, instrument: notes[i].instrument }
    )
    ranks = choosing_order.filter_map(i => allowed[i].find(try way[i]))
    (drops, moves, ranks)
  }) else panic("dropping every note is always a way")
}

// The score is a rest and then one beat.
fn expect_agreement(score: Score, standing: StandingList, pieces: List<Piece>) {
  notes = score.beats[1]
  way = best_way(notes, score, standing, pieces)
  lost = List.filled_by(notes.size, i => i).filter(i => way[i] is none).map(i => notes[i])
  essential = lost.filter(note => note.is_essential)

  match arrangement.arrange(score, Kit { pieces }, standing) {
    :playable(beats) => {
      expect essential.is_empty() and lost.size < notes.size
      expect notes.map(note => beats[1].notes.first_where(each => each.written == note)?.played)
        == way
    }
    :loses_essential_notes(obstacles) => {
      expect obstacles.size == essential.size > 0
      expect essential.all(note => obstacles.has(arrangement.Obstacle { beat: 2, note }))
    }
    :loses_every_note => expect essential.is_empty() and lost.size == notes.size
  }
}

fn substitutes_of(choices: [Choices; 5]) -> List<Substitute> {
  var substitutes = List<Substitute>()
  for from in Drum.all {
    for (to, limb) in choices[Int(from)] {
      if to != from {
        substitutes.push(Substitute { from: from.name, to: to.name, limb })
      }
    }
  }

  substitutes
}

test "the arranger agrees with trying every way" (
  drawn_notes: [DrawnNote; 8],
  drawn_choices: [Choices; 5],
  drawn_standing: [Choices; 5],
  own_only: Set<Drum>,
  drawn_pieces: List<DrawnPiece>,
) {
  var notes = List<Note>(), pieces = List<Piece>()
  for drawn in drawn_notes {
    if notes.any(note => note.limb == drawn.limb or note.instrument == drawn.drum.name) { continue }
    notes.push(Note {
      limb: drawn.limb,
      instrument: drawn.drum.name,
      priority: drawn.priority,
      is_essential: drawn.is_essential,
    })
  }

  for drawn in drawn_pieces {
    if pieces.any(piece => piece.instrument == drawn.drum.name) { continue }
    pieces.push(Piece {
      instrument: drawn.drum.name,
      replaces: if drawn.replaces is some(drum) { [drum.name] } else { [] },
    })
  }

  score = Score {
    beats: [[], notes],
    substitutes: substitutes_of(drawn_choices),
    own_substitutes_only: own_only.map(drum => drum.name),
  }

  expect_agreement(score, [], pieces)
  expect_agreement(score, substitutes_of(drawn_standing), pieces)
}

// Generated lists are mostly short, so they seldom make several notes compete for several surfaces.
test "the arranger agrees with trying every way, on crowded beats" (seed: u64) {
  var rng = random.new(seed)
  for _ in 0..20 {
    var drums = Drum.all.map(drum => drum), limbs = Limb.all.map(limb => limb)
    rng.shuffle(edit drums)
    rng.shuffle(edit limbs)
    notes = List.filled_by(2 + rng.below(3), i => Note {
      limb: limbs[i],
      instrument: drums[i].name,
      priority: rng.below(3),
      is_essential: rng.below(4) == 0,
    })

    var substitutes = List<Substitute>()
    for note in notes {
      for _ in 0..3 {
        to = drums[rng.below(5)].name
        limb = if rng.below(3) == 0 { some(limbs[rng.below(4)]) } else { none }
        if to != note.instrument {
          substitutes.push(Substitute { from: note.instrument, to, limb })
        }
      }
    }

    rng.shuffle(edit drums)
    pieces = List.filled_by(2 + rng.below(3), i => Piece {
      instrument: drums[i].name,
      replaces: [drums[rng.below(5)].name],
    })

    expect_agreement(Score { beats: [[], notes], substitutes }, [], pieces)

    // Now some of the same substitutes are in the standing list instead.
    rng.shuffle(edit substitutes)
    standing = substitutes.split_off(rng.below(substitutes.size + 1))
    score = Score {
      beats: [[], notes],
      substitutes,
      own_substitutes_only: [drums[rng.below(5)].name],
    }

    expect_agreement(score, standing, pieces)
  }
}

test "a kit that has every instrument plays a beat as it's written" {
  notes =
    Limb.all.map(limb => Note { limb, instrument: Drum.all[Int(limb)].name, priority: each(0, 1) })
  substitutes = notes.map(note => Substitute { from: note.instrument, to: "pad" })
  kit = Kit { pieces: Drum.all.map(drum => Piece { instrument: drum.name, replaces: ["snare"] }) }
  expect arrangement.arrange(Score { beats: [notes], substitutes }, kit, []) is :playable(beats)
    and beats[0].notes.size == 4
    and beats[0].notes.all(
      each => each.played == Stroke { limb: each.written.limb, instrument: each.written.instrument }
    )
}
