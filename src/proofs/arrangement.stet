// The lemmas behind the arranger's claims.
part of arrangement

proof fn more_is_no_easier(few: [Note], more: [Note], substitutes: [Substitute], kit: Kit) {
  require is_impossible(few, substitutes, kit), every note in few { more.has(note) }
  claim is_impossible(more, substitutes, kit)
}

proof fn more_rivals_are_no_easier(
  few: [Note],
  more: [Note],
  lost: Note,
  substitutes: [Substitute],
  kit: Kit,
) {
  require is_impossible(few.filter(note => matters_as_much(note, lost)) + [lost], substitutes, kit)
  require every note in few { more.has(note) }
  claim is_impossible(more.filter(note => matters_as_much(note, lost)) + [lost], substitutes, kit)

  more_is_no_easier(
    few.filter(note => matters_as_much(note, lost)) + [lost],
    more.filter(note => matters_as_much(note, lost)) + [lost],
    substitutes,
    kit,
  )
}

proof fn more_substitutes_keep_it_faithful(
  arranged: ArrangedBeat,
  beat: Beat,
  few: [Substitute],
  more: [Substitute],
  kit: Kit,
) {
  require is_faithful(arranged, beat, few, kit), every substitute in few { more.has(substitute) }
  claim is_faithful(arranged, beat, more, kit)
}

proof fn other_essentials_are_kept(
  arranged: ArrangedBeat,
  beat: Beat,
  number: Size,
  lost: [Obstacle],
  substitutes: [Substitute],
  kit: Kit,
) {
  require is_faithful(arranged, beat, substitutes, kit)
  require every note: Note {
    lost.has(Obstacle { beat: number, note }) == (note.is_essential and arranged.dropped.has(note))
  }

  claim every note: Note {
    other_essentials(beat, number, lost).has(note)
      == (note.is_essential and kept(arranged).has(note))
  }

  prove have_own_limbs(beat)
}

// A limb that has no note can be given any stroke.
spec fn stroke_of(placed: [Placed], limb: Limb) -> Stroke {
  placed.first_where(note => note.written.limb == limb)?.played
    else Stroke { limb, instrument: "none" }
}

proof fn kept_notes_can_be_played(
  arranged: ArrangedBeat,
  beat: Beat,
  some_kept: [Note],
  substitutes: [Substitute],
  kit: Kit,
) {
  require is_faithful(arranged, beat, substitutes, kit)
  require every note in some_kept { kept(arranged).has(note) }
  claim not is_impossible(some_kept, substitutes, kit)

  prove have_own_limbs(kept(arranged) + arranged.dropped)

  spec attempt: Attempt = [
    stroke_of(arranged.notes, :right_hand),
    stroke_of(arranged.notes, :left_hand),
    stroke_of(arranged.notes, :right_foot),
    stroke_of(arranged.notes, :left_foot),
  ]
  prove every note in arranged.notes { attempt[Int(note.written.limb)] == note.played }
  prove plays(attempt, kept(arranged), substitutes, kit)
  prove plays(attempt, some_kept, substitutes, kit)
}

proof fn dropped_essentials_are_the_obstacles(
  beats: [ArrangedBeat],
  lost: [Obstacle],
  score: Score,
  substitutes: [Substitute],
  kit: Kit,
) {
  require beats.size == score.beats.size
  require every i, beat in beats {
    is_faithful(beat, score.beats[i], substitutes, kit)
      and drops_only_what_it_must(beat, substitutes, kit)
  }

  require beats.any(beat => beat.dropped.any(note => note.is_essential))
  require every obstacle: Obstacle { lost.has(obstacle) == is_dropped_essential(obstacle, beats) }
  claim lost.size > 0 and are_the_obstacles(lost, score, substitutes, kit)

  prove every i, beat in beats {
    every note in beat.dropped { score.beats[i].has(note) }
  }

  prove lost.size > 0 by {
    if beats.find_where(beat => beat.dropped.any(note => note.is_essential)) is some(i)
        and beats[i].dropped.first_where(note => note.is_essential) is some(note) {
      prove lost.has(Obstacle { beat: i + 1, note })
    }
  }

  prove every i, beat in score.beats {
    every note: Note {
      other_essentials(beat, i + 1, lost).has(note)
        == (note.is_essential and kept(beats[i]).has(note))
    }
  } by {
    other_essentials_are_kept(beats[i], beat, i + 1, lost, substitutes, kit)
  }

  prove every i, beat in score.beats {
    not is_impossible(other_essentials(beat, i + 1, lost), substitutes, kit)
  } by {
    kept_notes_can_be_played(beats[i], beat, other_essentials(beat, i + 1, lost), substitutes, kit)
  }

  prove every obstacle in lost {
    is_impossible(
      other_essentials(score.beats[obstacle.beat - 1], obstacle.beat, lost) + [obstacle.note],
      substitutes,
      kit,
    )
  } by {
    more_is_no_easier(
      kept(beats[obstacle.beat - 1]).filter(note => matters_as_much(note, obstacle.note))
        + [obstacle.note],
      other_essentials(score.beats[obstacle.beat - 1], obstacle.beat, lost) + [obstacle.note],
      substitutes,
      kit,
    )
  }
}

// A limb that has no note can be given any stroke.
spec fn written_stroke(beat: [Note], limb: Limb) -> Stroke {
  Stroke { limb, instrument: beat.first_where(note => note.limb == limb)?.instrument else "none" }
}

proof fn nothing_missing_changes_nothing(
  arranged: ArrangedBeat,
  beat: Beat,
  substitutes: [Substitute],
  kit: Kit,
) {
  require has_every_instrument(kit, beat)
  require is_faithful(arranged, beat, substitutes, kit)
  require drops_only_what_it_must(arranged, substitutes, kit)
  require moves_only_what_it_must(arranged.notes, substitutes, kit)
  claim is_untouched(arranged)

  spec attempt: Attempt = [
    written_stroke(beat, :right_hand),
    written_stroke(beat, :left_hand),
    written_stroke(beat, :right_foot),
    written_stroke(beat, :left_foot),
  ]
  prove have_own_limbs(beat)
  prove every note in beat { is_as_written(note, written_stroke(beat, note.limb)) }
  prove every note in beat { is_as_written(note, attempt[Int(note.limb)]) }
  prove plays(attempt, beat, substitutes, kit)
  prove every note in kept(arranged) + arranged.dropped { beat.has(note) }
  prove every note in kept(arranged) { beat.has(note) }
  prove plays(attempt, kept(arranged), substitutes, kit)
  prove every note in arranged.notes {
    is_as_written(note.written, attempt[Int(note.written.limb)])
  }

  if arranged.dropped.first() is some(lost) {
    prove (kept(arranged) + arranged.dropped).has(lost)
    more_is_no_easier(
      kept(arranged).filter(note => matters_as_much(note, lost)) + [lost],
      beat,
      substitutes,
      kit,
    )
  }
}
