# Notes

## Open questions
The spec is silent on these. Each has the answer that the program gives today.
- **Should a run before the race count?** It does, as there's no gun time. On a course with no
  checkpoints, a runner who warms up over the start and then the finish can win with that time, and
  a referee can only disqualify them. A race could have an opening time, before which no read counts.
- **What if a station's clock is wrong, or its token is stolen?** Its reads count as sent, can't be
  withdrawn, and can fill a race to its limit. A referee could be allowed to void reads.

## What must always hold
1. I get a time only if my reads show the start, every checkpoint and the finish in course order.
   If they do, I get one, and if they don't, my result says what's missing or out of sequence.
2. My time runs from my own start crossing to my finish.
3. Nobody slower is placed ahead of me, and nobody disqualified or without a time has a place.
4. The same reads give the same results, in whatever order and however often they're uploaded.
   A read that was acknowledged is never lost.
5. Only a referee can disqualify or reinstate me, and the reason is always on record.
6. No upload undoes a ruling.
7. While I have a chip time, nobody can withdraw me.
8. My name and chip never change, and my entry never goes, without a lasting record of who did it,
   when, and what it was before.
9. If I had a time or a ruling then, the record also says why.

## Other rules
- A role has only its own rights: an organizer can't rule or upload, and a referee can't set up.
- A role holds for every race, and a station may send any mat's reads.
- The server won't start without all three lists of tokens, or if a token is in two of them.
  A list that's meant to be empty is written `{}`.
- Times are kept to the millisecond, and anything finer is dropped. Two reads at the same
  millisecond aren't in order.
- A read may have any date in the years 0000 to 9999 in UTC, and gets 400 outside them.
- Crossing the start again before the first checkpoint, or before the finish if there's none,
  restarts the clock.
- Runners who tie share a place (1, 2, 2, 4). They, and those with no place, are listed by bib.
- A read of a chip that nobody wears is kept, and counts once a runner is entered with it.
- An upload or a list of entrants is saved whole or not at all. A mat that isn't on the course
  gets 422.
- A race's name can always be corrected, but its course only until it has a read. So stations are
  tested in a race of their own, and if a mat dies, nobody who it missed gets a time.
- Races aren't deleted. There are no laps: a course names each mat once.
- Results serve a few officials at once, and not a crowd.
- A disqualified runner's result still shows their time. Reinstating a runner doesn't give them one.
- A name or a reason needs a visible character, so blank, zero-width or control ones alone get 400.
- Disqualifying a runner who already is, or reinstating one who isn't, gets 409 and isn't recorded.
- Once the data takes three quarters of the server's memory, new reads and entries get 507. Results
  are still shown, and a ruling is still saved if its reason has up to 900 bytes. So is a
  withdrawal, or a list that adds nobody and whose corrections take up to about 1 KB. These share a
  reserve, which had room for about 3,000 corrections on a server with 128 MB.
- An entry can't be changed while it's disqualified, or withdrawn once it has had any ruling. The
  latter gets `ruled_on`, even if the runner has a time.
- A list only gets `reason_needed` if nothing else refuses it, and a reason lifts no other refusal.
  The message names the first bib in the list that needs one.
- Races, mats and chips are named by 1 to 64 letters, digits, hyphens or underscores, and case
  matters. A bib is a number from 0 to 999,999,999. A name has up to 200 bytes, and a reason 2,000.
- A race has up to 100 checkpoints, 100,000 entrants and 5,000,000 reads. One request sends up to
  10,000 entrants or reads, in up to 4 MiB, or gets up to 10,000 results.
