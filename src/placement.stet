// Finds a way to play some notes at once on a kit, with a limb and a surface for each.
import json { Json }
import ./kit { Kit }
import ./score { Instrument, Limb, Note, Substitute }

pub data Stroke is Json { limb: Limb, instrument: Instrument }

// A note as the teacher wrote it, and as the student plays it.
pub data Placed is Json { written: Note, played: Stroke }

// ## What the claims mean

pub spec fn is_in_kit(instrument: Str, kit: Kit) -> Bool {
  any piece in kit.pieces { piece.instrument == instrument }
}

pub spec fn is_as_written(note: Note, stroke: Stroke) -> Bool {
  stroke.instrument == note.instrument and stroke.limb == note.limb
}

// The kit has the stroke's instrument, and the stroke is either the note itself or one of the
// teacher's substitutes for it.
pub spec fn is_acceptable(note: Note, stroke: Stroke, substitutes: [Substitute], kit: Kit) -> Bool {
  is_substitute = any substitute in substitutes {
    substitute.from == note.instrument
      and substitute.to == stroke.instrument
      and (substitute.limb else note.limb) == stroke.limb
  }

  (is_as_written(note, stroke) or is_substitute) and is_in_kit(stroke.instrument, kit)
}

pub spec fn are_apart(a: Stroke, b: Stroke) -> Bool {
  a.limb != b.limb and a.instrument != b.instrument
}

// No limb plays two notes, and no surface takes two.
pub spec fn has_no_collision(notes: [Placed]) -> Bool {
  every i in 0..notes.size {
    every j in 0..i { are_apart(notes[i].played, notes[j].played) }
  }
}

pub spec fn have_own_limbs(notes: [Note]) -> Bool {
  every i in 0..notes.size {
    every j in 0..i { notes[i].limb != notes[j].limb }
  }
}

// Any way at all that someone might try to play a beat. It has a stroke for each written limb.
pub type Attempt = [Stroke; 4]

pub spec fn plays(attempt: Attempt, notes: [Note], substitutes: [Substitute], kit: Kit) -> Bool {
  every note in notes {
    is_acceptable(note, attempt[Int(note.limb)], substitutes, kit) and every other in notes {
      other.limb == note.limb or are_apart(attempt[Int(note.limb)], attempt[Int(other.limb)])
    }
  }
}

// No note that was moved could have stayed as it's written, along with those that did.
pub spec fn moves_only_what_it_must(placed: [Placed], substitutes: [Substitute], kit: Kit) -> Bool {
  every attempt: Attempt {
    if plays(attempt, placed.map(note => note.written), substitutes, kit) and every note in placed {
      if stays(note) { stays_in(attempt, note.written) }
    } {
      every note in placed {
        if stays_in(attempt, note.written) { stays(note) }
      }
    }
  }
}

spec fn stays(note: Placed) -> Bool { is_as_written(note.written, note.played) }

spec fn stays_in(attempt: Attempt, note: Note) -> Bool {
  is_as_written(note, attempt[Int(note.limb)])
}

// ## The search

// Places every note, or returns none if that can't be done. In turn, each stays as it's written if
// it can. Then each of the rest gets the best stroke that still leaves room for those after it.
pub fn place(notes: [Note], substitutes: [Substitute], kit: Kit) -> List<Placed>? {
  claim if result is some(placed) {
    placed.map(note => note.written) == notes
      and has_no_collision(placed)
      and every note in placed { is_acceptable(note.written, note.played, substitutes, kit) }
  }

  claim if result is none and have_own_limbs(notes) {
    every attempt: Attempt { not plays(attempt, notes, substitutes, kit) }
  }

  claim if result is some(placed) and have_own_limbs(notes) {
    moves_only_what_it_must(placed, substitutes, kit)
  }

  choices = notes.map(note => strokes_for(note, substitutes, kit))

  // Any way to play the notes is a pick from these choices, so the search can't miss one.
  prove every attempt: Attempt {
    if have_own_limbs(notes) and plays(attempt, notes, substitutes, kit) {
      is_way(notes.map(note => attempt[Int(note.limb)]), choices)
    }
  }

  written = notes.map(note => Stroke { limb: note.limb, instrument: note.instrument })
  chosen = try choose_keeping(written, choices)
  placed = List.filled_by(notes.size, i => Placed { written: notes[i], played: chosen[i] })
  prove every attempt: Attempt {
    if have_own_limbs(notes) and plays(attempt, notes, substitutes, kit) and every note in placed {
      if stays(note) { stays_in(attempt, note.written) }
    } {
      every note in placed {
        if stays_in(attempt, note.written) { stays(note) }
      }
    }
  }

  placed
}

// The acceptable strokes for a note, from best to worst: as it's written, on the piece that
// replaced its instrument, and then in the teacher's order.
fn strokes_for(note: Note, substitutes: [Substitute], kit: Kit) -> List<Stroke> {
  claim every stroke: Stroke {
    result.has(stroke) == is_acceptable(note, stroke, substitutes, kit)
  }

  moved = substitutes
    .filter(substitute => substitute.from == note.instrument)
    .map(substitute => Stroke { limb: substitute.limb else note.limb, instrument: substitute.to })
    .sorted_by(stroke => not kit.has_replaced(note.instrument, stroke.instrument))
  as_written: List<Stroke> = [Stroke { limb: note.limb, instrument: note.instrument }]
  (as_written + moved).filter(stroke => kit.has(stroke.instrument))
}

// `picks` has a stroke from each of the first lists of choices, and none of them collide.
spec fn are_picked(picks: [Stroke], choices: [List<Stroke>]) -> Bool {
  picks.size <= choices.size and every i in 0..picks.size {
    choices[i].has(picks[i]) and every j in 0..i { are_apart(picks[i], picks[j]) }
  }
}

spec fn is_way(picks: [Stroke], choices: [List<Stroke>]) -> Bool {
  picks.size == choices.size and are_picked(picks, choices)
}

// Of the first `count` written strokes, `picks` has each one that `other` has.
spec fn keeps_as_many(picks: [Stroke], other: [Stroke], written: [Stroke], count: Int) -> Bool {
  every i in 0..count {
    if other.get(i) == written.get(i) { picks.get(i) == written.get(i) }
  }
}

// Like `choose`, but first keeps each of the written strokes that it can, in turn.
fn choose_keeping(written: [Stroke], choices: [List<Stroke>]) -> List<Stroke>? {
  require written.size == choices.size
  claim if result is none {
    every picks: List<Stroke> { not is_way(picks, choices) }
  }

  claim if result is some(chosen) {
    is_way(chosen, choices) and every picks: List<Stroke> {
      if is_way(picks, choices) and keeps_as_many(picks, chosen, written, written.size) {
        keeps_as_many(chosen, picks, written, written.size)
      }
    }
  }

  var chosen = try choose(choices)
  for next, stroke in written {
    invariant is_way(chosen, choices)
    invariant every picks: List<Stroke> {
      if is_way(picks, choices) and keeps_as_many(picks, chosen, written, next) {
        keeps_as_many(chosen, picks, written, next)
      }
    }

    if chosen[next] == stroke or not choices[next].has(stroke) { continue }
    narrowed = List.filled_by(choices.size, i => {
      if i == next or (i < next and chosen[i] == written[i]) { [written[i]] } else { choices[i] }
    })

    prove every picks: List<Stroke> {
      is_way(picks, narrowed)
        == (is_way(picks, choices)
          and keeps_as_many(picks, chosen, written, next)
          and picks[next] == stroke)
    }

    if choose(narrowed) is some(better) { chosen = better }
  }

  chosen
}

// A stroke from each list of choices, which is the first that leaves room for those after it.
fn choose(choices: [List<Stroke>]) -> List<Stroke>? {
  claim if result is some(chosen) { is_way(chosen, choices) }
  claim if result is none {
    every picks: List<Stroke> { not is_way(picks, choices) }
  }

  var chosen = List<Stroke>()
  if choose_rest(choices, edit chosen) { chosen } else { none }
}

// Extends `chosen` to a stroke from each list of choices, by backtracking.
fn choose_rest(choices: [List<Stroke>], edit chosen: List<Stroke>) -> Bool {
  proved require are_picked(chosen, choices)
  claim terminates
  decreases choices.size - chosen.size
  claim if result {
    chosen.size == choices.size and are_picked(chosen, choices)
  } else {
    chosen == old chosen
  }

  claim every picks: List<Stroke> {
    if picks.size == choices.size
        and are_picked(picks, choices)
        and picks[..(old chosen).size] == old chosen {
      result
    }
  }

  if chosen.size == choices.size { return true }
  next = chosen.size
  var dead_ends = List<Stroke>()
  for tried, stroke in choices[next] {
    invariant chosen == old chosen
    invariant every picks: List<Stroke> {
      if picks.size == choices.size and are_picked(picks, choices) and picks[..next] == chosen {
        not choices[next][..tried].has(picks[next])
      }
    }

    invariant every each in dead_ends { is_dead_end(each, chosen, choices) }

    if chosen.any(other => other.limb == stroke.limb or other.instrument == stroke.instrument) {
      continue
    }

    // Each later note only takes one surface. So once a limb has failed on more surfaces than they
    // could take, it's the limb that's in their way, and its other surfaces needn't be tried.
    later_notes = choices.size - next - 1
    if dead_ends.has(stroke) or dead_ends.count(other => other.limb == stroke.limb) > later_notes {
      prove every picks: List<Stroke> {
        if not dead_ends.has(stroke) { not goes_on_with(picks, chosen, stroke, choices) }
      } by {
        limb_is_in_the_way(picks, chosen, stroke, dead_ends, choices)
      }

      continue
    }

    chosen.push(stroke)

    // allow(deep-input): each level places a note, and a beat has at most four.
    if choose_rest(choices, edit chosen) { return true }
    _ = chosen.pop()
    prove is_dead_end(stroke, chosen, choices)
    dead_ends.push(stroke)
  }

  false
}

// `picks` is a way that starts with `chosen`, and then has this stroke.
spec fn goes_on_with(
  picks: [Stroke],
  chosen: [Stroke],
  stroke: Stroke,
  choices: [List<Stroke>],
) -> Bool {
  chosen.size < picks.size
    and is_way(picks, choices)
    and picks[..chosen.size] == chosen
    and picks[chosen.size] == stroke
}

// The stroke could be chosen next, but it leaves no room for the notes after it.
spec fn is_dead_end(stroke: Stroke, chosen: [Stroke], choices: [List<Stroke>]) -> Bool {
  chosen.size < choices.size
    and choices[chosen.size].has(stroke)
    and (every other in chosen { are_apart(stroke, other) })
    and every picks: List<Stroke> { not goes_on_with(picks, chosen, stroke, choices) }
}

// If a way had this stroke, its later notes would leave the surface of one of the limb's dead ends
// free. That dead end could then take the stroke's place.
proof fn limb_is_in_the_way(
  picks: List<Stroke>,
  chosen: [Stroke],
  stroke: Stroke,
  dead_ends: [Stroke],
  choices: [List<Stroke>],
) {
  require dead_ends.all_distinct(each => each)
  require every each in dead_ends { is_dead_end(each, chosen, choices) }
  require dead_ends.count(other => other.limb == stroke.limb) > choices.size - chosen.size - 1
  claim not goes_on_with(picks, chosen, stroke, choices)

  if goes_on_with(picks, chosen, stroke, choices) {
    spec same_limb = dead_ends.filter(other => other.limb == stroke.limb)
    spec taken = picks[chosen.size + 1..].map(later => later.instrument)
    if same_limb.first_where(other => not taken.has(other.instrument)) is some(free) {
      spec swapped: List<Stroke> = picks.with_item_at(chosen.size, free)
      prove goes_on_with(swapped, chosen, free, choices)
    } else {
      pigeonhole(same_limb, other => other.instrument, taken)
    }
  }
}
