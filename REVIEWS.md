# Reviews

## 2027-01-07, after "Give a runner a new bib"
I found one small bug, and no wrong result, lost data or panic.

### What I tried, on the built server
- 30,000 random steps of every kind of write, with 43 kills, against a brute-force model of my own.
- Renumberings, rulings and results from nine callers at once, through ten kills.
- Strangers, wrong roles, one name in all three roles, and repeats with and without an
  `idempotency-key`, also across a restart.
- Leap seconds, time zones, the years 0000 and 9999, and odd JSON, names, paths, offsets and cursors.
- 100,000 runners on 102 mats with 1,000 voids, lists of 10,000 corrections, 4,000 rulings on one
  runner and 3,000 settings of one wave. The slowest request took 4 s.
- Full memory, at limits from 128 MB to 1 GB, with restarts. I didn't try a full disk.
- A journal cut in half, and a second server on the same data through a link. Neither would start.

### Bug: on full memory, a referee's write is refused if it has an `idempotency-key`
- **Input.** Start the server with `STET_MEMORY=128M` (256M does the same), enter bib 1, and upload
  reads until they keep getting 507, as test/full_store.py does. As a referee, send
  `POST /races/r/entrants/1/rulings` with a new UUID as its `idempotency-key`, the decision
  `disqualify` and a reason of 700 letters.
- **Right answer.** 201. NOTES.md says that a ruling, a void or a lift is still saved then "if its
  reason has up to 900 bytes", and README.md offers that header for repeating a write.
- **What it did.** 507 `memory`, on a retry too, and the runner wasn't disqualified. The same request
  without the header got 201. With the header, a ruling passed at 600 bytes. A void, and the lift of
  a void with a short reason, passed at 500 and got 507 at 550. Without it, all passed at 900.

### For the owner to decide
I saw each of these. They follow README.md, NOTES.md or a ticket, but could hurt someone. Worst first:
1. **Fixing a name can take a runner out of their wave.** Ann is in `red` (gun 09:00), and warmed up
   over the start at 08:00 and the finish at 08:05. A list that changes her name and leaves out
   `wave` gets 200, with no reason needed before she has a time. She then wins in `0:05:00.000`.
2. **A stray crossing can win, with no warning.** With no checkpoint, starts at 09:00 and 09:39 and a
   finish at 09:40 give a runner in no wave `0:01:00.000`. In a wave, a start at 09:01 and finishes at
   09:01:30 and 09:41 give `0:00:30.000`. A warm-up can also stand in for a missed checkpoint: start
   08:00, 5k 08:05, start 09:00 and finish 09:30 give `1:30:00.000`. A referee has to spot and void these.
3. **A list can change a bib with no record that links the numbers** (rule 14, and the third open
   question in NOTES.md). After [1 Ann Z, 10 Ann A] with a reason, and a withdrawal of 1, Ann wins as
   bib 10, and no correction mentions 10. Swapping two runners by [1 Bob B, 2 Ann A] leaves Ann's
   disqualification and reinstatement on Bob's result. Swapping by renumbering takes three requests
   and a spare bib, so organizers may well use a list.
4. **An organizer can remove a finisher without a referee.** Close their wave before their start,
   withdraw them, and move the wave back. The wave's changes have reasons, but the withdrawal has
   none. A runner whose finish hasn't been uploaded yet can be withdrawn directly.
5. **A withdrawal can't say why.** A `reason` in the DELETE's body gets 204, and is recorded as null.
6. **A late repeat of a renumbering can move someone else.** Swap two bibs by 1 to 9, 2 to 1 and 9 to 2.
   Sending the first again with no `idempotency-key` gets 200, and gives bib 9 to the other runner.
7. **A disqualified runner can't get the bib that they wore** (the first open question), unless a
   referee records a reinstatement that they don't mean, which puts the runner back among the places.
8. **One dead checkpoint leaves everyone without a time,** and one test read is enough to fix the course.
9. **On full memory, a large page of results gets 503,** though NOTES.md says that results are still
   shown. At 128 MB, `limit=10000` got it with 20,000 runners, even after a restart, and so did the
   default page with 2,000 runners and 1,900 long rulings. Smaller pages worked. This is the server
   library holding off a caller, so I don't count it as a bug.

## 2027-01-07, a second review, of what the first left out
I found no new bug. The one above isn't fixed, and shows on a full disk too: a ruling with an
`idempotency-key` got 201 with a reason of 500 bytes, and 507 with 700. Without it, 900 passed.

### What I tried
On the built server:
- Random data from the builds before corrections, waves and new bibs, opened by today's, directly
  and through each in turn. It read the same. Going back either worked or was refused, and lost nothing.
- 12 kills and 12 SIGTERMs amid large uploads and lists of 5,000 chip swaps, with a journal that grew
  to 200 MB. Nothing was half saved, and nothing acknowledged was lost.
- Each data file removed or emptied, the journal damaged, and writes failing at a file size limit.
- Rulings on full memory, after eight large uploads at once, after the largest lists, and while
  stations kept retrying. All were saved. At 128 MB the reserve ran out after 2,700 rulings of 900 bytes.
- 1,000 lifted voids, 100 waves of 30 settings and 10,000 corrections a page, all with the longest
  reasons, and paging through 300,000 reads of one chip. None of those lists took over 0.5 s.
- Odd token settings, misspelled fields, other forms of time, gzip, and a key used for two requests.

In scenes, on a simulated disk and clock: each kind of write to a race on a full disk, a clock set
back between two rulings, and an `idempotency-key` just within its day and past it.

### For the owner to decide
I saw each of these. They follow the rules or are the library's doing, but could hurt someone. Worst first:
1. **Using a race's id again gives this year's runners last year's times.** A PUT of last year's id
   with a new name and the same course gets 200. Bo is entered under a new bib with chip B, in no wave,
   and runs 55 minutes. He's placed with the `0:31:00.000` that B ran a year before, with no warning.
2. **An organizer can add a winner, with no reason and no correction.** The course car's chip is read
   at 09:00 and 09:25. Entering a new bib with it after the race gets 200, and that bib is first.
   No route shows who entered it, or when.
3. **Reads that match no runner can't be found.** Ann is entered with `AB12`, and the station sends
   `ab12`. The upload gets 200, all of her mats are `missing`, and she can be withdrawn. No route lists
   the chips that nobody wears. A void for `a` in place of `A` likewise gets 201, and covers nothing.
4. **A disqualification can keep someone else from their time.** Bob wore Ann's chip A, and Ann is
   disqualified. Giving Bob A gets `chip_taken`, and swapping the two gets `disqualified`. He has no
   time until a referee reinstates her, if only for a moment.
5. **On a full disk, withdrawals can lock referees out.** NOTES.md lets them use the reserve. After
   3,054 withdrawals of runners with 200-byte names, a disqualification with the reason "Bus" got 507.
6. **A void that's sent twice has to be lifted twice.** With no `idempotency-key`, the repeat gets a
   new id. Lifting one gets 200, and the runner still has no time.
7. **On full memory, a large upload gets 500 and not the 507 in NOTES.md.** At 128 MB, 10,000 reads got
   500 `unsure` ("it may have been done") every time, and at 256 MB often. Those that I looked up weren't
   saved. Smaller uploads sometimes got 503. It's the library holding off a caller, so I don't count it.
8. **`/healthz` stays 200 while nothing can be saved.** With the data files replaced or removed under
   the running server, writes got 503 from then on. When I moved the folder and put a copy in its
   place, one upload still got 200 first, and was missing after a restart on the copy.
9. **After a kill, damage to the journal's last record drops it.** With one byte of a disqualification
   changed, the server started with the runner `finished`, and said so only in its log. After a clean
   stop, or with damage earlier in the journal, it wouldn't start.
