// What a student's limbs do in an arrangement. Two arrangements are the same if their patterns are,
// whichever kit or version of the original they came from.
import codec
import json { Json }
import sha256
import ./arrangement { ArrangedBeat }
import ./placement { Stroke }

// Each beat's strokes are in the order of their limbs.
pub data Pattern is Json { beats: List<List<Stroke>> }

pub fn Pattern.of(beats: [ArrangedBeat]) -> Pattern {
  Pattern {
    beats: beats.map(
      beat => beat.notes.map(note => note.played).sorted_by(stroke => Int(stroke.limb))
    ),
  }
}

// The id of an arrangement. These are stored, so a change to how one is worked out would turn every
// speed record into an earlier arrangement's.
pub fn Pattern.id(self) -> Text { codec.hex(sha256.sha256(json.encode(self))[..16]) }
