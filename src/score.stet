// What a teacher writes: the notes on each beat, and where they may go if an instrument is missing.
// A score that breaks one of these types' rules is refused as it's read.
import json { Json }

pub const max_beats = 512
pub const max_substitutes = 64
pub const max_own_substitutes_only = 32

// These also bound the search for a beat's arrangement.
pub const max_substitutes_per_instrument = 8
pub const max_standing_per_instrument = 4

pub type Limb = right_hand | left_hand | right_foot | left_foot
pub Limb is Json

// The name of one surface, such as "snare" or "practice_pad_2". Teachers and students have to agree
// on a name for it to match, so each has just one spelling.
pub type Instrument = Text
  where is_instrument_name(it), "must be 1 to 32 lower-case letters, digits or underscores"

fn is_instrument_name(name: Str) -> Bool {
  1 <= name.size <= 32 and name.bytes.all(byte => byte is 'a'..='z' | '0'..='9' | '_')
}

// When notes collide, the one with the higher priority is kept.
pub type Priority = Int where 0 <= it <= 100

pub data Note {
  limb: Limb,
  instrument: Instrument,
  priority: Priority = 0,
  is_essential: Bool = false,
}

pub Note is Json { is_essential as "essential" }

// The notes that are played at once. A rest has none.
pub type Beat = List<Note>
  where it.size <= 4 and are_apart(it), "can't use a limb or an instrument twice"

fn are_apart(notes: [Note]) -> Bool {
  every i in 0..notes.size {
    every j in 0..i {
      notes[i].limb != notes[j].limb and notes[i].instrument != notes[j].instrument
    }
  }
}

pub type Beats = List<Beat>
  where it.size <= max_beats and it.any(beat => not beat.is_empty()),
    "must be at most 512 beats, with at least one note"

// Lets a note that's written for `from` be played on `to`. It keeps its limb unless one is given.
pub data Substitute is Json { from: Instrument, to: Instrument, limb: Limb? = none }
  where from != to, "an instrument can't be its own substitute"

// The teacher's first choice comes first.
pub type Substitutes = List<Substitute>
  where are_few_enough(it, max_substitutes_per_instrument),
    "must be at most 64 in all, and 8 for each instrument"

// The substitutes that the teacher accepts on one student's kit, whatever the exercise.
pub type StandingList = List<Substitute>
  where are_few_enough(it, max_standing_per_instrument),
    "must be at most 64 in all, and 4 for each instrument"

fn are_few_enough(substitutes: [Substitute], per_instrument: Int) -> Bool {
  substitutes.size <= max_substitutes and substitutes.all(substitute => {
    substitutes.count(other => other.from == substitute.from) <= per_instrument
  })
}

// Notes that are written for these instruments ignore the standing list.
pub type OwnSubstitutesOnly = List<Instrument>
  where it.size <= max_own_substitutes_only, "must be at most 32 instruments"

pub data Score is Json {
  beats: Beats,
  substitutes: Substitutes = [],
  own_substitutes_only: OwnSubstitutesOnly = [],
}

// All the substitutes that count in the copy of a student who has this list, in order of choice.
pub fn Score.substitutes_with(self, standing: StandingList) -> List<Substitute> {
  claim every substitute: Substitute {
    result.has(substitute)
      == (@substitutes.has(substitute)
        or (standing.has(substitute) and not @own_substitutes_only.has(substitute.from)))
  }

  standing.filter(entry => not @own_substitutes_only.has(entry.from)) + @substitutes
}
