# Notes

## Open questions about the spec
Each has the answer that the program gives today.
- **Who says that a substitute is acceptable?** The teacher does, in each exercise. A student's
  replacement piece is tried before the other substitutes, but only if the teacher has listed it.
- **What are "the teacher's priorities"?** A number on each note, and the order of the substitutes.
  An essential note outranks any number.
- **May two limbs strike one surface on the same beat?** No. That is the collision that the spec
  speaks of, so an original can't have one either.
- **Is an exercise playable if it has no essential note, and every note is dropped?** No, since
  there's nothing left to practice.
- **What is a beat?** One step of the exercise's grid. An exercise in sixteenth notes has a beat for
  each sixteenth, and an empty beat is a rest.
- **May a note leave a drum that the student still has?** Yes, if that saves a missing piece's note.
  Even an essential snare note goes to its substitute to make room for a kick note of priority 0.
  The alternative is to move only the missing piece's notes, and drop more of them.
- **Which limb can reach which piece?** The service doesn't know. If a teacher lets the kick go to the
  snare and names no limb, the student is told to play the snare with a foot. The alternative is to
  mark each piece as for hands or feet.
- **May a drum be replaced by a piece that's already in the kit?** No, that gets 409. To have one pad
  stand in for two drums, the student removes the second, or sends the whole kit.
- **May a record be set on an arrangement that has just been rewritten?** No, that gets 409, even if
  the student played it a moment ago. The alternative is to keep every arrangement, and accept it.
- **May people learn how many accounts and exercises there are?** They can, since those ids are shared
  by all teachers. The gaps in one's own ids count what others have added, but show nothing more.
  The alternative is random ids.
- **Should there be a limit on how often an account writes?** There's none. Each write that has an
  `Idempotency-Key` keeps about 450 bytes for a day, so one account that never pauses can store
  several GB. A limit would have to allow for a teacher who links 200 exercises to 200 students.
- **Should an upgrade rearrange the stored copies?** It doesn't, since that could make a record
  earlier when nobody has changed anything. So a copy from an earlier release may have a note that
  was moved needlessly, until its kit or its original is next saved.

## Rules that must always hold
1. I'm never asked to play two notes at once with one limb, or on one surface.
2. A note that I still play is on the beat where my teacher wrote it.
3. An essential note is never dropped. If my kit can't keep it, the exercise is marked unplayable,
   and so is every routine that has it.
4. My copy only uses pieces that I have, in ways that my teacher accepts.
5. I lose a note only if it can't be played along with the notes that matter at least as much.
6. Changing my kit never changes my teacher's original or another student's copy, and only my
   teacher and I can see my practice.
7. A speed record stays with the arrangement that I played, and never passes for a record on
   different notes.
8. The copy that I'm shown is made from today's original, for the kit that I have today.

## Other rules
- A student has one teacher, who can't be changed. The admin sees no exercises, kits or practice.
- A new student's kit is kick, snare, hi_hat, hi_hat_pedal, high_tom, mid_tom, floor_tom, ride and
  crash. Any other name of 1 to 32 lower-case letters, digits and underscores is an instrument too.
- A substitute's own substitutes don't count for the note that moved to it.
- Of two notes that matter equally, one whose instrument is in the kit wins, and then the one that's
  written first.
- A note whose instrument is in the kit only moves if a missing piece's note would otherwise be
  lost. If either of two could make room, the one that matters less moves. Those that move choose
  their substitutes before the missing pieces' notes do, most important first.
- A replacement also stands in for whatever the old piece stood in for.
- A copy is always made from the original, so dropped notes come back when the kit has room again.
- Two arrangements are the same if the same limbs strike the same pieces on the same beats. So a
  record becomes current again when its arrangement comes back, and a new title or priority that
  changes no stroke leaves it current.
- Every record is kept, not just the best.
- Each student's routines and records have ids of their own, and no id is used twice.
- Unlinking an exercise keeps its records, which are shown as earlier, and blocks the routines that
  have it until it's linked again. Exercises and accounts can't be deleted.
- Writes to one student's practice take turns, and so do one teacher's writes. A revision has the
  turn of every student who has a copy, so their writes wait for it. Reads don't wait.
- A studio is a teacher and their students. Each server runs at most three of a studio's writes at
  once, and one for each person. One that's waiting is still done if its token is ended meanwhile.
- A score has at most 512 beats and 64 substitutes, with 8 for any instrument. A kit has at most 32
  pieces, each standing in for at most 32. A routine has 1 to 100 exercises, a speed is 1 to 5,000
  bpm, and a name or a title has 1 to 100 characters.
- A teacher may have 200 students and 10,000 exercises. A student may have 200 copies, 1,000 routines
  and 10,000 records. One more gets 409.
