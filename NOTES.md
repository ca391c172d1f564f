# Notes

## Open questions about the spec
None.

## Rules that must always hold
1. I'm never asked to play two notes at once with one limb, or on one surface.
2. A note that I still play is on the beat where my teacher wrote it.
3. An essential note is never dropped. If my kit can't keep it, the exercise is marked unplayable,
   and so is every routine that has it.
4. My copy only uses pieces that I have, in ways that my teacher accepts.
5. I lose a note only if it can't be played along with the notes that matter at least as much.
6. Changing my kit never changes my teacher's original or another student's copy, and only my
   teacher and I can see my practice.
7. A speed record stays with the arrangement that I played, and never passes for a record on
   different notes, whether in the list or as a best.
8. The copy that I'm shown is made from today's original, kit and standing list, however their
   changes overlap, and whichever server takes a write.
9. Adding an entry to my standing list never makes an exercise unplayable that I could play before.
10. My standing list changes no original and no other student's copy.
11. The best that I'm shown is a record that I set myself on that exercise, and haven't deleted.
12. A routine's speed is never above my best on any of its exercises.
13. A piece that replaces a drum stands in for that drum, and for every other instrument that either
    stood in for.
14. Once my token is ended, no write that was sent with it begins.
15. Nobody without a token can make the server hold more than 64 KiB of a request's body.
16. A request that's still arriving holds up no other. The one exception is that if large bodies fill
    a quarter of the server's memory, the next large one waits.

## Other rules
- A student has one teacher, who can't be changed. The admin sees no exercises, kits or practice.
- A new student's kit is kick, snare, hi_hat, hi_hat_pedal, high_tom, mid_tom, floor_tom, ride and
  crash. Any other name of 1 to 32 lower-case letters, digits and underscores is an instrument too.
- A beat is one step of the exercise's grid. An exercise in sixteenth notes has a beat for each
  sixteenth, and an empty beat is a rest.
- Two limbs never strike one surface on the same beat, even in an original.
- Only the teacher accepts a substitute, in an exercise or in a student's standing list. A piece that
  replaced a drum, or that a gap suggests, counts for nothing until one of those has it.
- A standing list starts empty, and counts in all of the student's copies, except for notes whose
  instrument is in the score's `own_substitutes_only`. A kit change never edits it, so an entry for a
  piece that the kit lacks waits until it's there.
- A note that moves prefers a piece that replaced its instrument, if either list has it. Otherwise,
  and among such pieces, the standing list's order comes first, and then the exercise's.
- A substitute's own substitutes don't count for the note that moved to it, in either list.
- The service doesn't know which limb can reach which piece. If a teacher lets the kick go to the
  snare and names no limb, the student is told to play the snare with a foot.
- The teacher's priorities are a number on each note, and the order of the substitutes. An essential
  note outranks any number.
- An exercise whose every note is dropped is unplayable, even if none is essential.
- Of two notes that matter equally, one whose instrument is in the kit wins, and then the one that's
  written first.
- A note whose instrument is in the kit only moves if a missing piece's note would otherwise be
  lost. Then even an essential note makes room for one of priority 0. If either of two could make
  room, the one that matters less moves. Those that move choose their substitutes before the missing
  pieces' notes do, most important first.
- An instrument is a gap in a linked exercise if a note is written for it, the kit lacks it, and
  neither list gives it a substitute that's in the kit. An exercise that has it in
  `own_substitutes_only` doesn't count, and nor does a note that's merely lost in a collision.
- Replacing a drum with a piece that's already in the kit removes the drum. The piece keeps its place
  and its `replaces`, and adds what the drum stood in for and then the drum, skipping its own name and
  any that it has. Replacing a piece with itself, or adding one that's there, gets 409.
- A copy is always made from the original, so dropped notes come back when the kit has room again.
- An upgrade rearranges no stored copy, since that could make a record earlier when nobody has changed
  anything. So a copy from an earlier release may have a note that was moved needlessly, until its
  kit, standing list or original is next saved.
- Two arrangements are the same if they have as many beats, and the same limbs strike the same pieces
  on each. So adding a rest to the end makes another arrangement. A record becomes current again when
  its arrangement comes back, and a new title or priority that changes no stroke leaves it current.
- Every record is kept, not just the best.
- A copy's best is the fastest of the student's current records on that exercise, from any release.
  So an unplayable or unlinked exercise has none, and a best comes back when its arrangement does.
- A record on an earlier arrangement never counts toward a best, and gets no field of its own. So
  after a change of notes there may be no best, and a slower record may become one.
- Of equally fast records, the best is the one that was saved first, which has the lower id. That holds
  even if two that were sent at once have their `set_at` the other way round.
- A routine's speed is the lowest of its exercises' bests, and it has none unless each has a best. So
  a routine that's blocked has none.
- `is_best` says whether a record became the best when it was saved. A repeat with the same
  `Idempotency-Key` gets the first reply, which has no `is_best` if an earlier release made it.
- A record on an arrangement that has been rewritten gets 409, even if it was played a moment ago.
- The ids of accounts and exercises are shared by all teachers. So people can count what others have
  added, but learn nothing more.
- Each student's routines and records have ids of their own, and no id is used twice.
- Unlinking an exercise keeps its records, which are shown as earlier, and blocks the routines that
  have it until it's linked again. Exercises and accounts can't be deleted.
- Writes to one student's practice take turns, and so do one teacher's writes. A revision has the
  turn of every student who has a copy, so their writes wait for it. Reads don't wait for writes.
- A studio is a teacher and their students. Each server runs at most three of a studio's writes at
  once, and one for each person.
- A write gets 401 and saves nothing if its token is ended while its body is arriving, or while it
  waits for its turn or for anyone else's write. One that's already running may finish. A request for
  gaps that's waiting gets 401 too.
- A request only joins the queue for its turn once all of its body has arrived.
- A body may be 1 MiB for an exercise, and otherwise 64 KiB, even for `GET /healthz`. One that states
  a larger size is answered without waiting for the rest of it.
- Each server finds the gaps for one of a studio's requests at a time, and the others wait.
- Each server runs at most twelve writes and requests for gaps in all, or `SQL_POOL` less four if
  that's fewer, so that other reads don't wait. Several busy studios can thus hold up another's
  writes. A free place mostly goes to the studio that has the fewest. The admin's writes need none.
- Nothing limits how often an account writes, though each write that has an `Idempotency-Key` keeps
  about 450 bytes for a day.
- A score has at most 512 beats, 64 substitutes with 8 for any instrument, and 32 instruments in
  `own_substitutes_only`. A standing list has at most 64 entries, with 4 for any instrument. So an
  instrument can have twelve substitutes, and none is ignored.
- A kit has at most 32 pieces, each standing in for at most 32. A routine has 1 to 100 exercises, a
  speed is 1 to 5,000 bpm, and a name or a title has 1 to 100 characters.
- A teacher may have 200 students and 10,000 exercises. A student may have 200 copies, 1,000 routines
  and 10,000 records. One more gets 409.
