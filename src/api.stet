// What the routes have in common.
import error
import json { Json }
import server/owned

// In bytes, for every route that takes no score.
pub const max_body = 65_536

// The longest score fits in this, even if it's indented.
pub const max_score_body = 1 << 20

// A person's name, or a title.
pub type Name = Text where 1 <= it.char_count() <= 100

pub data Added is Json { id: Int }

// Reads a list's `after` and `limit` from the query string.
pub type Paging = owned.Wanted<100>

// How many of a thing one owner may keep.
pub table Quota         | most: Int {
  exercises_per_teacher | 10_000
  students_per_teacher  | 200
  copies_per_student    | 200
  routines_per_student  | 1_000
  records_per_student   | 10_000
}

// Fails unless there's room for one more.
pub fn Quota.check_room(self, used: Int) {
  if used >= @most {
    fail error.conflict("the limit of {@most} is reached", code: "quota_reached")
  }
}
