# Reviews

## 2027-01-09, of d40c66a: no bug found

### What was tried
All of it was on the built server, over HTTP.
- **Answers.** 9,000 random steps in 60 studios, with many ties. After each, the copies, bests,
  routines, records, gaps and counts agreed with a separate model that tries every way to play a beat.
- **Odd input.** Numbers at and past their limits, NUL and other odd text, misspelled and repeated
  fields, another list's `after`, and instruments named `null`, `true` or `007`.
- **Strangers.** A classmate, another teacher, the admin and a bad token, on each route to a student's
  practice or to one exercise.
- **Repeats and overlaps.** 16 callers sent 83,000 requests about one studio to two servers. None got
  500, no copy showed another arrangement's best, and the final copies were up to date. An
  `Idempotency-Key` that was sent to both at once was done once. A write that waited two minutes
  got 429.
- **Restarts.** A server that was killed during a rewrite saved none of it, and the retry was saved.
  An upgrade from the first release, by way of the last one, kept its records and found their best.
- **The largest input.** With 200 copies, 1,000 routines and 10,000 records, a page took about 10 ms.
  A search found a harder score than the tests' hardest. With a full list, 200 copies of it were saved
  in 15 seconds, where README.md gives 6 to 9.

The gaps' order wasn't tried on a database that sorts text by a language's rules.

### For the owner to decide
README.md or NOTES.md names each of these. Each was seen, and could hurt a user.

1. **An old server that's left running undoes a standing list.** Sam has only a pad, and the list sends
   an essential snare to it. Sam adds a cowbell through a server from before standing lists (328fe22).
   The new server then shows the copy as unplayable, with no gap to explain it. Only a line in
   README.md guards against this. Should the old server's write be refused?
2. **A best from an early release can go for good, at an unrelated change.** One beat has snare, tom
   and kick, and the kit is snare, tom, ride and pad. The substitutes are kick to snare, snare to tom,
   snare to pad, and tom to ride. Sam records 120 on the first release (8af85bf), and it's the best
   after the upgrade. Sam adds a cowbell, the copy is rearranged, and it has no best. Removing the
   cowbell doesn't bring it back. The record is still listed, as earlier.
3. **A change of notes hides the speed to beat.** Sam records 120, and replaces the snare with a pad.
   The copy has no best, and a record of 60 gets `is_best` true. This is NOTES.md's open question.
4. **An ended token's waiting writes may or may not be done.** Sam sends a slow kit change, and then a
   record and another kit change, which wait. The admin issues a new token. The record is saved, as
   NOTES.md says, so a stolen token can still write. The kit change was saved after a wait of 2
   seconds. But after 4.5 or more it got 503, "the request timed out before it started", and nothing
   was done. That's the safer answer, but it isn't what NOTES.md says, and the reason is misleading.
5. **A student can be told to play the snare with a foot.** It happens if the teacher lets the kick go
   to the snare, and names no limb.
6. **An essential note leaves a drum that the student still has, for a note of priority 0.** The kit is
   snare and pad, and the substitutes are hi_hat to snare, and snare to pad. The hi-hat's note gets the
   snare, and the essential snare note goes to the pad.

Of 500 pairs of equal records that were sent at once to two servers, 23 had the later `set_at` on the
lower id, which is the best. NOTES.md says so, and it hurts nobody.

## 2027-01-09, a second review, of 3bc03ad: no bug found

### What was tried
All of it was on the built server, in places where the first review didn't look.
- **"No other reply changes."** 20,000 random requests went both to this release and to the one before
  (e3b8415). Apart from the new fields, times and `next`, the replies were the same. Lists that were
  read 1 to 3 items at a time matched those that were read whole.
- **How a request arrives.** The longest score, indented, in chunks as small as a byte, after
  `Expect: 100-continue` and over HTTP/1.0, was stored the same each time. Escaped and odd paths, empty
  bodies and README.md's example all got fair answers. So did uploads that stall, apart from case 1.
- **A large database.** With 2,200 students, 60,000 exercises and 1.1 million records, the lists and
  writes of a student with 200 copies each took under 0.3 seconds, before and after `analyze`.
- **Trouble during a rewrite.** The server was frozen for 5 seconds, and its database connections were
  cut. Each time it answered 503 and saved nothing, and the retry was saved once. Four kit changes
  whose callers hung up were each done whole. Twelve that queued for up to 77 seconds kept their
  order. One student's 2,000 reads at once didn't stop another studio's rewrite.
- **Running it.** An upgrade that was killed while it built the index finished at the next start. Going
  back to the last release worked, and so did `pg_dump` and `pg_restore`.
- **An `Idempotency-Key`** that two students shared, that outlived a token or its record, and that had
  been aged past a day. Old keys are cleared away.

The gaps' order still hasn't been tried on a database that sorts text by a language's rules.

### For the owner to decide
Each was seen, and could hurt a user. In the first four, NOTES.md could mislead its reader.

1. **A teacher's stalled upload holds up their other writes.** Tess starts to `POST` a score of 230 KB,
   and her connection goes silent. Her next write, a link, waits 59 seconds. If the upload goes on at
   1 KB a second, the link gets 429 after two minutes. NOTES.md says that her writes take turns, but
   not that an upload has the turn. A small body doesn't do this, and her students aren't held up.
2. **A rest at the end takes away the speed to beat.** Sam records 120 on one beat of snare. Tess adds
   an empty beat after it. The record is now `earlier`, and the copy has no best. By NOTES.md it's the
   same arrangement, since the same limbs strike the same pieces on the same beats. But a longer loop
   could fairly count as another, so it may be the note that should change.
3. **Five busy studios make everyone's reads wait.** In each, three students with 200 copies of the
   tests' hardest score change their kits at once. A student in another studio waited 14 seconds for
   `GET /kit`, against 0.6 with four such studios. NOTES.md says that reads don't wait for writes. No
   request failed, and ordinary scores are far quicker.
4. **Removing a second drum doesn't make the pad its stand-in.** The hi-hat may go to the crash or
   else the pad. Sam replaces the snare with the pad, and gets 409 for doing the same with the hi-hat.
   Sam removes it instead, which is one of the two ways that NOTES.md gives, and its notes go to the
   crash.
5. **An exercise that has lost nearly everything is still playable.** It has 15 snare notes of priority
   100, none essential, and then one crash. Sam removes the snare, and records 300 on the lone crash.
   The routine is playable with `bpm` 300, and `GET /students` counts nothing against Sam. The gaps
   and the copy by itself show the loss, but the list of copies doesn't.
6. **Two notes can be dropped for one that matters no more.** A beat has kick, hi_hat and snare, in that
   order and all of priority 0, on the right foot, right hand and left hand. The kit is pad and pad_2.
   The substitutes are kick to pad_2 by the right hand, hi_hat to pad, and snare to pad_2. Only the
   kick is played, since it's written first, though the other two could be played together.
7. **A teacher's 200 places are never freed.** The next student gets 409, and there's no route that
   removes or moves one who has left.
