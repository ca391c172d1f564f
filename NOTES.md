# Notes

## Open questions about the spec
None.

## Rules that must always hold
1. I'm never asked to play two notes at once with one limb, or on one surface.
2. A note that I still play is on the beat where my teacher wrote it.
3. An essential note is never dropped. If my kit can't keep it, the exercise is marked unplayable,
   and so is every routine that has it.
4. My copy only uses pieces that I have, in ways that my teacher accepts.
5. I lose a note only if it can't be played along with the notes that matter at least as much.
6. A change to my kit or my standing list never changes my teacher's original or another student's
   copy, and only my teacher and I can see my practice.
7. The copy that I'm shown is made from today's original, kit and standing list, however their
   changes overlap, and whichever server takes a write.
8. Adding an entry to my standing list never makes an exercise unplayable that I could play before.
9. A speed record stays with the arrangement that I played, and never passes for a record on
   different notes. So the best that I'm shown is a record that I set myself, on that exercise's
   current notes, and haven't deleted. Of equally fast ones it has the lowest id, even if two that
   were sent at once have their `set_at` the other way round. A routine's speed is never above my
   best on any of its exercises.
10. A piece that replaces a drum stands in for that drum, and for every other instrument that either
    stood in for. If it's already in my kit, the drum is removed. The piece keeps its place and its
    `replaces`, and adds what the drum stood in for and then the drum, skipping its own name and any
    that it has. Replacing a piece with itself, or adding one that's there, gets 409.
11. Once my token is ended, no write that was sent with it begins. One whose body is still arriving,
    or that's waiting for its turn or for anyone else's write, gets 401 and saves nothing. So does a
    request for gaps that's waiting. A write that's already running may finish.
12. A body may be 1 MiB for an exercise, and otherwise 64 KiB, and nobody without a token can make the
    server hold more than 64 KiB of one. A request that states too large a size is answered without
    waiting for the rest. One that's still arriving has no turn yet, and holds up no other. The one
    exception is that if large bodies fill a quarter of the server's memory, the next large one waits.

## Other rules
### Accounts and ids
- A student has one teacher, who can't be changed. The admin sees no exercises, kits or practice.
  Exercises and accounts can't be deleted.
- The ids of accounts and exercises are shared by all teachers. So people can count what others have
  added, but learn nothing more. Each student's routines and records have ids of their own, and no id
  is used twice.

### Kits and exercises
- A new student's kit is kick, snare, hi_hat, hi_hat_pedal, high_tom, mid_tom, floor_tom, ride and
  crash. Any other name of 1 to 32 lower-case letters, digits and underscores is an instrument too.
- A beat is one step of the exercise's grid. An exercise in sixteenth notes has a beat for each
  sixteenth, and an empty beat is a rest.
- Only the teacher accepts a substitute. A piece that replaced a drum, or that a gap suggests, counts
  for nothing until the exercise or the standing list has it.
- A standing list starts empty, and an entry for a piece that the kit lacks waits until it's there.
- A substitute's own substitutes don't count for the note that moved to it, in either list.
- The service doesn't know which limb can reach which piece. If a teacher lets the kick go to the
  snare and names no limb, the student is told to play the snare with a foot.
- Of two notes that matter equally, one whose instrument is in the kit wins, and then the one that's
  written first.
- A note whose instrument is in the kit only moves if a missing piece's note would otherwise be
  lost. Then even an essential note makes room for one of priority 0. If either of two could make
  room, the one that matters less moves. Those that move choose their substitutes before the missing
  pieces' notes do, most important first. Among several pieces that replaced a note's instrument, the
  standing list's order comes first, and then the exercise's.
- A copy is always made from the original, so dropped notes come back when the kit has room again.
- An instrument is a gap in a linked exercise if a note is written for it, the kit lacks it, and
  neither list gives it a substitute that's in the kit. An exercise that has it in
  `own_substitutes_only` doesn't count, and nor does a note that's merely lost in a collision.

### Records and routines
- Two arrangements are the same if they have as many beats, and the same limbs strike the same pieces
  on each. So adding a rest to the end makes another arrangement, and a new title or priority that
  changes no stroke doesn't. A record is current again, and can be the best, when its arrangement
  comes back.
- A record on an arrangement that has been rewritten gets 409, even if it was played a moment ago.
- Unlinking an exercise keeps its records, which are shown as earlier, and blocks the routines that
  have it until it's linked again.

### Turns and repeats
- Writes to one student's practice take turns, and so do one teacher's writes. A revision has the
  turn of every student who has a copy. A studio is a teacher and their students, and each server
  runs at most three of its writes at once, one for each person, and one of its requests for gaps. For
  all studios together it runs twelve of those, or `SQL_POOL` less four if that's fewer, and a free
  place mostly goes to the studio that has the fewest. So several busy studios can hold up another's
  writes, but reads don't wait for writes, and the admin's writes need none of those places.
- A write that's repeated with the same `Idempotency-Key` gets the first reply, even if its `is_best`
  is out of date, and another request under that key gets 409 `key_reused`. Each key keeps about 450
  bytes for a day, and nothing limits how often an account writes.

### Limits
- An exercise that's over 1 MiB gets 413, unless it states its size and has an `Idempotency-Key`. Then
  it gets 400.
- A score has at most 512 beats, 64 substitutes with 8 for any instrument, and 32 instruments in
  `own_substitutes_only`. With a standing list's four, an instrument can have twelve substitutes, and
  none is ignored.
- A kit has at most 32 pieces, each standing in for at most 32. A routine has 1 to 100 exercises, a
  speed is 1 to 5,000 bpm, and a name or a title has 1 to 100 characters.
- A teacher may have 200 students and 10,000 exercises. A student may have 200 copies, 1,000 routines
  and 10,000 records. One more gets 409.
