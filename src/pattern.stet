// What a student's limbs do in an arrangement. Two arrangements are the same if their patterns are,
// whichever kit or version of the original they came from.
import codec
import json { Json }
import sha256
import ./arrangement { ArrangedBeat }
import ./placement { Stroke }

// Each beat's strokes are in the order of their limbs.
pub data Pattern is Json { beats: List<List<Stroke>> }

pub fn Pattern.of(beats: [ArrangedBeat]) -> Pattern {
  // It has each stroke that's played, on its beat, and no other.
  claim result.beats.size == beats.size and every i, beat in beats {
    is_permutation(result.beats[i], beat.notes.map(note => note.played))
  }

  Pattern {
    beats: beats.map(
      beat => beat.notes.map(note => note.played).sorted_by(stroke => Int(stroke.limb))
    ),
  }
}

// The id of an arrangement. These are stored, so a change to how one is worked out would turn every
// speed record into an earlier arrangement's. The database's arrangement_id_of has to agree too.
pub fn Pattern.id(self) -> Text { codec.hex(sha256.sha256(json.encode(self))[..16]) }

// What's hashed leaves nothing out, so two patterns can only share an id if their hashes collide.
pub proof fn json_tells_patterns_apart(pattern: Pattern) {
  claim json.try_decode<Pattern>(json.encode(pattern)) == pattern
}
