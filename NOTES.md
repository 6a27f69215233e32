# Notes

## Open questions
The spec is silent on these. Each has the answer that the program gives today.
- **What if a mat dies during the race?** Nobody who it missed gets a time. The course is fixed by
  the first read, and no one can waive a checkpoint, since the spec allows no time without it.
- **What if a station's clock is wrong?** Its reads count as sent, and can't be withdrawn.
- **Do laps, or one mat for both start and finish, have to work?** No: a course names each mat once.
- **Do several organizations share a server?** No: a role holds for every race on it.

## What must always hold
1. I get a time only if my reads show the start, every checkpoint and the finish in course order.
   If they do, I get one, and if they don't, my result says what's missing or out of sequence.
2. My time runs from my own start crossing to my finish.
3. Nobody slower is placed ahead of me, and nobody disqualified or without a time has a place.
4. The same reads give the same results, in whatever order and however often they're uploaded.
   A read that was acknowledged is never lost.
5. Only a referee can disqualify or reinstate me, and the reason is always on record.
6. No upload undoes a ruling.
