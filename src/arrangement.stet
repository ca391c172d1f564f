// Rewrites a score for a student's kit and standing list. Each beat is arranged by itself, so no
// note can move in time.
part proofs/arrangement

import json { Json }
import ./kit { Kit }
import ./placement {
  Attempt, Placed, Stroke, has_no_collision, have_own_limbs, is_acceptable, is_as_written,
  is_in_kit, moves_only_what_it_must, plays,
}
import ./score { Beat, Limb, Note, Score, StandingList, Substitute }

pub data ArrangedBeat is Json { notes: List<Placed>, dropped: List<Note> }

// An essential note that the kit can't keep. The first beat is 1.
pub data Obstacle is Json { beat: Int, note: Note }

// An unplayable score has no beats, so nobody is shown one that lacks an essential note.
pub type Outcome =
  | playable(List<ArrangedBeat>)
  | loses_essential_notes(List<Obstacle>)
  | loses_every_note

pub Outcome is Json

// ## What the claims mean

spec fn kept(arranged: ArrangedBeat) -> [Note] { arranged.notes.map(note => note.written) }

spec fn matters_as_much(note: Note, other: Note) -> Bool {
  if note.is_essential == other.is_essential {
    note.priority >= other.priority
  } else {
    note.is_essential
  }
}

spec fn is_impossible(notes: [Note], substitutes: [Substitute], kit: Kit) -> Bool {
  every attempt: Attempt { not plays(attempt, notes, substitutes, kit) }
}

// Each of the beat's notes is either played or dropped, once. What's played is acceptable, and
// doesn't collide.
spec fn is_faithful(
  arranged: ArrangedBeat,
  beat: [Note],
  substitutes: [Substitute],
  kit: Kit,
) -> Bool {
  is_permutation(kept(arranged) + arranged.dropped, beat)
    and has_no_collision(arranged.notes)
    and every note in arranged.notes { is_acceptable(note.written, note.played, substitutes, kit) }
}

// No dropped note could be played along with the kept notes that matter at least as much.
spec fn drops_only_what_it_must(
  arranged: ArrangedBeat,
  substitutes: [Substitute],
  kit: Kit,
) -> Bool {
  every lost in arranged.dropped {
    is_impossible(
      kept(arranged).filter(note => matters_as_much(note, lost)) + [lost],
      substitutes,
      kit,
    )
  }
}

spec fn has_every_instrument(kit: Kit, beat: [Note]) -> Bool {
  every note in beat { is_in_kit(note.instrument, kit) }
}

spec fn is_untouched(arranged: ArrangedBeat) -> Bool {
  arranged.dropped.is_empty()
    and every note in arranged.notes { is_as_written(note.written, note.played) }
}

// The essential notes of the beat with this number, apart from the obstacles.
spec fn other_essentials(beat: [Note], number: Int, lost: [Obstacle]) -> [Note] {
  beat.filter(
    note => note.is_essential and not lost.any(each => each.beat == number and each.note == note)
  )
}

// Each obstacle is an essential note that can't be played along with the others on its beat, and
// without the obstacles, the others can all be played.
spec fn are_the_obstacles(
  lost: [Obstacle],
  score: Score,
  substitutes: [Substitute],
  kit: Kit,
) -> Bool {
  are_in_the_way = every obstacle in lost {
    1 <= obstacle.beat <= score.beats.size
      and obstacle.note.is_essential
      and score.beats[obstacle.beat - 1].has(obstacle.note)
      and is_impossible(
        other_essentials(score.beats[obstacle.beat - 1], obstacle.beat, lost) + [obstacle.note],
        substitutes,
        kit,
      )
  }

  are_in_the_way and every i, beat in score.beats {
    not is_impossible(other_essentials(beat, i + 1, lost), substitutes, kit)
  }
}

// ## Arranging

pub fn arrange(score: Score, kit: Kit, standing: StandingList) -> Outcome {
  claim if result is :playable(beats) {
    beats.size == score.beats.size and every i, beat in beats {
      is_faithful(beat, score.beats[i], score.substitutes_with(standing), kit)
        and drops_only_what_it_must(beat, score.substitutes_with(standing), kit)
        and moves_only_what_it_must(beat.notes, score.substitutes_with(standing), kit)
    }
  }

  // A beat that needs no missing piece is played just as it's written, and a score that needs none
  // is playable.
  claim if result is :playable(beats) {
    every i, beat in score.beats {
      if has_every_instrument(kit, beat) { is_untouched(beats[i]) }
    }
  }

  claim if every beat in score.beats { has_every_instrument(kit, beat) } { result is :playable(_) }

  // An essential note is never dropped, and a playable score has something to play.
  claim if result is :playable(beats) {
    every i, beat in score.beats {
      every note in beat {
        if note.is_essential { kept(beats[i]).has(note) }
      }
    }
  }

  claim if result is :playable(beats) {
    any beat in beats { beat.notes.size > 0 }
  }

  // A score is only called unplayable if nobody could play it.
  claim if result is :loses_essential_notes(_) {
    any beat in score.beats {
      is_impossible(beat.filter(note => note.is_essential), score.substitutes_with(standing), kit)
    }
  }

  claim if result is :loses_essential_notes(lost) {
    lost.size > 0 and are_the_obstacles(lost, score, score.substitutes_with(standing), kit)
  }

  claim if result is :loses_every_note {
    every beat in score.beats {
      every note in beat { is_impossible([note], score.substitutes_with(standing), kit) }
    }
  }

  substitutes = score.substitutes_with(standing)
  beats = score.beats.map(beat => arrange_beat(beat, substitutes, kit))
  if beats.any(beat => beat.dropped.any(note => note.is_essential)) {
    lost = obstacles(beats)
    proof dropped_essentials_are_the_obstacles(beats, lost, score, substitutes, kit)
    return :loses_essential_notes(lost)
  }

  if beats.all(beat => beat.notes.is_empty()) { :loses_every_note } else { :playable(beats) }
}

// Adding entries anywhere in a standing list never makes a playable score unplayable.
pub proof fn longer_list_keeps_it_playable(
  score: Score,
  kit: Kit,
  shorter: StandingList,
  longer: StandingList,
) {
  require every entry in shorter { longer.has(entry) }
  claim if arrange(score, kit, shorter) is :playable(_) {
    arrange(score, kit, longer) is :playable(_)
  }

  spec few = score.substitutes_with(shorter)
  spec more = score.substitutes_with(longer)
  if arrange(score, kit, shorter) is :playable(beats) {
    prove every i, beat in beats { is_faithful(beat, score.beats[i], more, kit) } by {
      more_substitutes_keep_it_faithful(beat, score.beats[i], few, more, kit)
    }

    prove every i, beat in score.beats {
      not is_impossible(beat.filter(note => note.is_essential), more, kit)
    } by {
      kept_notes_can_be_played(beats[i], beat, beat.filter(note => note.is_essential), more, kit)
    }

    if beats.find_where(beat => beat.notes.size > 0) is some(i) {
      spec note = beats[i].notes[0].written
      prove (kept(beats[i]) + beats[i].dropped).has(note)
      prove score.beats[i].has(note)
      kept_notes_can_be_played(beats[i], score.beats[i], [note], more, kit)
    }
  }
}

spec fn is_dropped_essential(obstacle: Obstacle, beats: [ArrangedBeat]) -> Bool {
  1 <= obstacle.beat <= beats.size
    and obstacle.note.is_essential
    and beats[obstacle.beat - 1].dropped.has(obstacle.note)
}

fn obstacles(beats: [ArrangedBeat]) -> List<Obstacle> {
  claim every obstacle: Obstacle {
    result.has(obstacle) == is_dropped_essential(obstacle, beats)
  }

  var found = List<Obstacle>()
  for i, beat in beats {
    for done, note in beat.dropped {
      invariant every obstacle: Obstacle {
        found.has(obstacle)
          == (is_dropped_essential(obstacle, beats)
            and (obstacle.beat <= i
              or (obstacle.beat == i + 1 and beat.dropped[..done].has(obstacle.note))))
      }

      if note.is_essential { found.push(Obstacle { beat: i + 1, note }) }
    }
  }

  found
}

// Takes the notes from the most important down, and keeps each that can be played along with those
// already kept, even if they have to move to make room.
fn arrange_beat(beat: Beat, substitutes: [Substitute], kit: Kit) -> ArrangedBeat {
  claim is_faithful(result, beat, substitutes, kit)
  claim drops_only_what_it_must(result, substitutes, kit)
  claim moves_only_what_it_must(result.notes, substitutes, kit)
  claim if has_every_instrument(kit, beat) { is_untouched(result) } by {
    nothing_missing_changes_nothing(result, beat, substitutes, kit)
  }

  claim if result.dropped.any(note => note.is_essential) {
    is_impossible(beat.filter(note => note.is_essential), substitutes, kit)
  } by {
    if result.dropped.first_where(note => note.is_essential) is some(lost) {
      more_is_no_easier(
        kept(result).filter(note => matters_as_much(note, lost)) + [lost],
        beat.filter(note => note.is_essential),
        substitutes,
        kit,
      )
    }
  }

  ranked =
    beat.sorted_by(note => (not note.is_essential, -note.priority, not kit.has(note.instrument)))
  var arranged = ArrangedBeat { notes: [], dropped: [] }
  for done, note in ranked {
    invariant is_faithful(arranged, ranked[..done], substitutes, kit)
    invariant drops_only_what_it_must(arranged, substitutes, kit)
    invariant every each in kept(arranged) { ranked[..done].has(each) }
    invariant every each in arranged.dropped { beat.has(each) }

    prove have_own_limbs(kept(arranged) + [note])

    // Notes whose own instrument is still there choose their strokes first.
    wanted = (arranged.notes.map(placed => placed.written) + [note]).sorted_by(
      each => not kit.has(each.instrument)
    )
    prove have_own_limbs(wanted)
    match placement.place(wanted, substitutes, kit) {
      some(notes) => {
        spec before = kept(arranged)
        arranged.notes = notes
        prove every lost in arranged.dropped {
          is_impossible(
            kept(arranged).filter(each => matters_as_much(each, lost)) + [lost],
            substitutes,
            kit,
          )
        } by {
          more_rivals_are_no_easier(before, kept(arranged), lost, substitutes, kit)
        }
      }
      none => {
        // The notes are taken in order of rank, so this one only gave way to its betters or equals.
        prove every each in kept(arranged) { matters_as_much(each, note) }
        proof more_is_no_easier(
          wanted,
          kept(arranged).filter(each => matters_as_much(each, note)) + [note],
          substitutes,
          kit,
        )
        arranged.dropped.push(note)
      }
    }
  }

  arranged
}
