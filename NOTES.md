# Notes

## Open questions
The spec is silent on these. Each has the answer that the program gives today.
- **Should a run before the race count?** It does, as there's no gun time. On a course with no
  checkpoints, a runner who warms up over the start and then the finish can win with that time, and
  a referee can only disqualify them. A race could have an opening time, before which no read counts.
- **May an organizer take a finisher out of the results?** Yes, with no reason on record, by
  changing their chip, unless a ruling prevents it. A reinstated runner's bib can
  be given to someone else, who then shows their rulings. Once a chip has finished, such changes
  could need a referee, which would slow down honest corrections too.
- **What if a mat dies during the race?** Nobody who it missed gets a time, since the spec allows
  none without it. The first read fixes the course, even a test read on the day before. A referee
  could be allowed to drop a checkpoint.
- **What if a station's clock is wrong, or its token is stolen?** Its reads count as sent, and can't
  be withdrawn. Any station can send any mat's reads, fill a race to its limit, and read all results
  and reasons. A referee could be allowed to void reads, and a token be tied to its mats.
- **How many callers ask for results at once?** A few. Each page, and each placed runner's result,
  ranks the field afresh, so a crowd gets 429 or 504 (README.md has figures). Serving one would take
  a cache or stored times.
- **May an old race be deleted?** No, so the data only grows, and it's all kept in memory.
- **Do laps, or one mat for both start and finish, have to work?** No: a course names each mat once.
- **Do several organizations share a server?** No: a role holds for every race on it.

## What must always hold
1. I get a time only if my reads show the start, every checkpoint and the finish in course order.
   If they do, I get one, and if they don't, my result says what's missing or out of sequence.
2. My time runs from my own start crossing to my finish.
3. Nobody slower is placed ahead of me, and nobody disqualified or without a time has a place.
4. The same reads give the same results, in whatever order and however often they're uploaded.
   A read that was acknowledged is never lost.
5. Only a referee can disqualify or reinstate me, and the reason is always on record.
6. No upload undoes a ruling.
7. While I have a chip time, nobody can withdraw me.

## Other rules
- A role has only its own rights: an organizer can't rule or upload, and a referee can't set up.
- The server won't start without all three lists of tokens, or if a token is in two of them.
  A list that's meant to be empty is written `{}`.
- Times are kept to the millisecond, and anything finer is dropped. Two reads at the same
  millisecond aren't in order.
- A read may have any date in the years 0000 to 9999 in UTC, and gets 400 outside them.
- Crossing the start again before the first checkpoint, or before the finish if there's none,
  restarts the clock.
- Runners who tie share a place (1, 2, 2, 4). They, and those with no place, are listed by bib.
- A read of a chip that nobody wears is kept, and counts once a runner is entered with it.
- An upload or a list of entrants is saved whole or not at all. A mat that isn't on the course
  gets 422.
- A race's name can always be corrected, but its course only until it has a read.
- A disqualified runner's result still shows their time. Reinstating a runner doesn't give them one.
- A name or a reason needs a visible character, so blank, zero-width or control ones alone get 400.
- Disqualifying a runner who already is, or reinstating one who isn't, gets 409 and isn't recorded.
- Once the data takes three quarters of the server's memory, new reads and entries get 507. Results
  are still shown, and a ruling is still saved if its reason has up to 900 bytes.
- An entry can't be changed while it's disqualified, or withdrawn once it has had any ruling.
- Races, mats and chips are named by 1 to 64 letters, digits, hyphens or underscores, and case
  matters. A bib is a number from 0 to 999,999,999. A name has up to 200 bytes, and a reason 2,000.
- A race has up to 100 checkpoints, 100,000 entrants and 5,000,000 reads. One request sends up to
  10,000 entrants or reads, in up to 4 MiB, or gets up to 10,000 results.
