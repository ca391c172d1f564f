# Notes

## Open questions about the spec
Each has the answer that the program gives today.
- **Who says that a substitute is acceptable?** The teacher does, in each exercise. A student's
  replacement piece is tried before the other substitutes, but only if the teacher has listed it.
- **What are "the teacher's priorities"?** A number on each note, and the order of the substitutes.
  An essential note outranks any number.
- **May two limbs strike one surface on the same beat?** No. That is the collision that the spec
  speaks of, so an original can't have one either.
- **Is an exercise playable if it has no essential note, and every note is dropped?** No, since
  there's nothing left to practice.
- **What is a beat?** One step of the exercise's grid. An exercise in sixteenth notes has a beat for
  each sixteenth, and an empty beat is a rest.

## Rules that must always hold
1. I'm never asked to play two notes at once with one limb, or on one surface.
2. A note that I still play is on the beat where my teacher wrote it.
3. An essential note is never dropped. If my kit can't keep it, the exercise is marked unplayable,
   and so is every routine that has it.
4. My copy only uses pieces that I have, in ways that my teacher accepts.
5. I lose a note only if it can't be played along with the notes that matter at least as much.
6. Changing my kit never changes my teacher's original or another student's copy, and only my
   teacher and I can see my practice.
7. A speed record stays with the arrangement that I played, and never passes for a record on
   different notes.
