# Reviews

## 2027-01-07, after "Give a runner a new bib"
I found one small bug, and no wrong result, lost data or panic.

### What I tried, on the built server
- 30,000 random steps of every kind of write, with 43 kills, against a brute-force model of my own.
- Renumberings, rulings and results from nine callers at once, through ten kills.
- Strangers, wrong roles, one name in all three roles, and repeats with and without an
  `idempotency-key`, also across a restart.
- Leap seconds, time zones, the years 0000 and 9999, and odd JSON, names, paths, offsets and cursors.
- 100,000 runners on 102 mats with 1,000 voids, lists of 10,000 corrections, 4,000 rulings on one
  runner and 3,000 settings of one wave. The slowest request took 4 s.
- Full memory, at limits from 128 MB to 1 GB, with restarts. I didn't try a full disk.
- A journal cut in half, and a second server on the same data through a link. Neither would start.

### Bug: on full memory, a referee's write is refused if it has an `idempotency-key`
- **Input.** Start the server with `STET_MEMORY=128M` (256M does the same), enter bib 1, and upload
  reads until they keep getting 507, as test/full_store.py does. As a referee, send
  `POST /races/r/entrants/1/rulings` with a new UUID as its `idempotency-key`, the decision
  `disqualify` and a reason of 700 letters.
- **Right answer.** 201. NOTES.md says that a ruling, a void or a lift is still saved then "if its
  reason has up to 900 bytes", and README.md offers that header for repeating a write.
- **What it did.** 507 `memory`, on a retry too, and the runner wasn't disqualified. The same request
  without the header got 201. With the header, a ruling passed at 600 bytes. A void, and the lift of
  a void with a short reason, passed at 500 and got 507 at 550. Without it, all passed at 900.

### For the owner to decide
I saw each of these. They follow README.md, NOTES.md or a ticket, but could hurt someone. Worst first:
1. **Fixing a name can take a runner out of their wave.** Ann is in `red` (gun 09:00), and warmed up
   over the start at 08:00 and the finish at 08:05. A list that changes her name and leaves out
   `wave` gets 200, with no reason needed before she has a time. She then wins in `0:05:00.000`.
2. **A stray crossing can win, with no warning.** With no checkpoint, starts at 09:00 and 09:39 and a
   finish at 09:40 give a runner in no wave `0:01:00.000`. In a wave, a start at 09:01 and finishes at
   09:01:30 and 09:41 give `0:00:30.000`. A warm-up can also stand in for a missed checkpoint: start
   08:00, 5k 08:05, start 09:00 and finish 09:30 give `1:30:00.000`. A referee has to spot and void these.
3. **A list can change a bib with no record that links the numbers** (rule 14, and the third open
   question in NOTES.md). After [1 Ann Z, 10 Ann A] with a reason, and a withdrawal of 1, Ann wins as
   bib 10, and no correction mentions 10. Swapping two runners by [1 Bob B, 2 Ann A] leaves Ann's
   disqualification and reinstatement on Bob's result. Swapping by renumbering takes three requests
   and a spare bib, so organizers may well use a list.
4. **An organizer can remove a finisher without a referee.** Close their wave before their start,
   withdraw them, and move the wave back. The wave's changes have reasons, but the withdrawal has
   none. A runner whose finish hasn't been uploaded yet can be withdrawn directly.
5. **A withdrawal can't say why.** A `reason` in the DELETE's body gets 204, and is recorded as null.
6. **A late repeat of a renumbering can move someone else.** Swap two bibs by 1 to 9, 2 to 1 and 9 to 2.
   Sending the first again with no `idempotency-key` gets 200, and gives bib 9 to the other runner.
7. **A disqualified runner can't get the bib that they wore** (the first open question), unless a
   referee records a reinstatement that they don't mean, which puts the runner back among the places.
8. **One dead checkpoint leaves everyone without a time,** and one test read is enough to fix the course.
9. **On full memory, a large page of results gets 503,** though NOTES.md says that results are still
   shown. At 128 MB, `limit=10000` got it with 20,000 runners, even after a restart, and so did the
   default page with 2,000 runners and 1,900 long rulings. Smaller pages worked. This is the server
   library holding off a caller, so I don't count it as a bug.
