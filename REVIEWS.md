# Reviews

## 2027-01-09, of d40c66a: no bug found

### What was tried
All of it was on the built server, over HTTP.
- **Answers.** 9,000 random steps in 60 studios, with many ties. After each, the copies, bests,
  routines, records, gaps and counts agreed with a separate model that tries every way to play a beat.
- **Odd input.** Numbers at and past their limits, NUL and other odd text, misspelled and repeated
  fields, another list's `after`, and instruments named `null`, `true` or `007`.
- **Strangers.** A classmate, another teacher, the admin and a bad token, on each route to a student's
  practice or to one exercise.
- **Repeats and overlaps.** 16 callers sent 83,000 requests about one studio to two servers. None got
  500, no copy showed another arrangement's best, and the final copies were up to date. An
  `Idempotency-Key` that was sent to both at once was done once. A write that waited two minutes
  got 429.
- **Restarts.** A server that was killed during a rewrite saved none of it, and the retry was saved.
  An upgrade from the first release, by way of the last one, kept its records and found their best.
- **The largest input.** With 200 copies, 1,000 routines and 10,000 records, a page took about 10 ms.
  A search found a harder score than the tests' hardest. With a full list, 200 copies of it were saved
  in 15 seconds, where README.md gives 6 to 9.

The gaps' order wasn't tried on a database that sorts text by a language's rules.

### For the owner to decide
README.md or NOTES.md names each of these. Each was seen, and could hurt a user.

1. **An old server that's left running undoes a standing list.** Sam has only a pad, and the list sends
   an essential snare to it. Sam adds a cowbell through a server from before standing lists (328fe22).
   The new server then shows the copy as unplayable, with no gap to explain it. Only a line in
   README.md guards against this. Should the old server's write be refused?
2. **A best from an early release can go for good, at an unrelated change.** One beat has snare, tom
   and kick, and the kit is snare, tom, ride and pad. The substitutes are kick to snare, snare to tom,
   snare to pad, and tom to ride. Sam records 120 on the first release (8af85bf), and it's the best
   after the upgrade. Sam adds a cowbell, the copy is rearranged, and it has no best. Removing the
   cowbell doesn't bring it back. The record is still listed, as earlier.
3. **A change of notes hides the speed to beat.** Sam records 120, and replaces the snare with a pad.
   The copy has no best, and a record of 60 gets `is_best` true. This is NOTES.md's open question.
4. **An ended token's waiting writes may or may not be done.** Sam sends a slow kit change, and then a
   record and another kit change, which wait. The admin issues a new token. The record is saved, as
   NOTES.md says, so a stolen token can still write. The kit change was saved after a wait of 2
   seconds. But after 4.5 or more it got 503, "the request timed out before it started", and nothing
   was done. That's the safer answer, but it isn't what NOTES.md says, and the reason is misleading.
5. **A student can be told to play the snare with a foot.** It happens if the teacher lets the kick go
   to the snare, and names no limb.
6. **An essential note leaves a drum that the student still has, for a note of priority 0.** The kit is
   snare and pad, and the substitutes are hi_hat to snare, and snare to pad. The hi-hat's note gets the
   snare, and the essential snare note goes to the pad.

Of 500 pairs of equal records that were sent at once to two servers, 23 had the later `set_at` on the
lower id, which is the best. NOTES.md says so, and it hurts nobody.
