# Notes

There are no open questions.

## What must always hold
1. **Times.** I get a time exactly when my reads that count show the start, every checkpoint and the
   finish in course order. It runs from my own start crossing to my finish. If I have none, my result
   says what's missing, out of sequence or outside my wave's window.
2. **Places.** Nobody slower is placed ahead of me, and nobody disqualified or without a time has a
   place.
3. **Reads.** A read that was acknowledged is never lost. My result comes from exactly the reads that
   count, in whatever order the reads, waves and voids arrived, and however often a read was uploaded.
   A voided read doesn't count. If I'm in a wave, nor does a read before its gun, or a start read after
   it closes. Every span includes both its ends.
4. **Voids.** Only a referee voids or lifts. No read of mine stops counting without a lasting record of
   who did it and when, and why if I had a time.
5. **Rulings.** Only a referee's ruling disqualifies or reinstates me, and its reason is always on
   record. No upload, wave, void, lift or new bib does either.
6. **Corrections.** My bib, name, chip and wave never change, my entry never goes, and a chip that has
   been read never changes hands, without a lasting record of who did it, when, and what it was before.
   A new bib's record has both numbers. The record has the reason that was accepted with the change,
   and there has to be one if I had a time or a ruling, my bib changed, or a read chip changed hands.
7. **Withdrawals.** While I have a chip time, nobody can withdraw me.
8. **New bibs.** Under my new bib I have the same name, chip, wave and times, and I'm in the results
   exactly once.
9. **Waves.** A list that doesn't mention my wave never changes it.

## Other rules
- A role has only its own rights: an organizer can't rule or upload, and a referee can't set up.
- A role holds for every race, and a station may send any mat's reads.
- The server won't start without all three lists of tokens, or if a token is in two of them.
  A list that's meant to be empty is written `{}`.
- Times are kept to the millisecond, and anything finer is dropped. Two reads at the same
  millisecond aren't in order. A wave's or a void's times are cut short before they're compared.
- A read, a wave or a void may have any date in the years 0000 to 9999 in UTC, or else gets 400.
- Crossing the start again before the first checkpoint, or before the finish if there's none,
  restarts the clock, if that read counts.
- A runner in no wave has no gun, so a run before the race counts unless it's voided.
- Waves aren't deleted. Sending a wave's times again records nothing, even with a reason.
- A runner is only known by their entry. So giving their name and chip to another bib by a list, or
  withdrawing and entering them again, isn't a change of bib, and no correction has a `new_bib`.
- A new name doesn't change who wears a chip. So while a runner has no time or ruling, their name can
  change with no reason, even if their chip has been read.
- A wave can be moved while a runner in it is disqualified, which may change the time that they show.
- A void may name a chip that nobody wears, or repeat another void. If its mat is taken off the
  course before the first read, it stays listed.
- Runners who tie share a place (1, 2, 2, 4). They, and those with no place, are listed by bib.
- A read of a chip that nobody wears is kept, and counts once a runner is given that chip.
- An upload or a list of entrants is saved whole or not at all. A mat that isn't on the course
  gets 422.
- A race's name can always be corrected, but its course only until it has a read. So stations are
  tested in a race of their own, and if a mat dies, nobody who it missed gets a time.
- Races aren't deleted. There are no laps: a course names each mat once.
- Results serve a few officials at once, and not a crowd.
- A disqualified runner's result still shows their time. Reinstating a runner doesn't give them one.
- A name or a reason needs a visible character, so blank, zero-width or control ones alone get 400.
- Disqualifying a runner who already is, or reinstating one who isn't, gets 409 and isn't recorded.
- Once the data takes three quarters of the server's memory, new reads, entries, corrections and
  waves get 507. A withdrawal or a renumbering is a correction, and gets it from 74%. Results are
  still shown, and a ruling, a void or a lift is still saved, out of a reserve, if its reason has up
  to 900 bytes, with or without an `idempotency-key`. The same goes for a full disk, where a
  withdrawal may still use the store's reserve for removals. The reserve covers a runner with up to 20
  earlier rulings, and a referee whose name has up to 32 bytes.
- An entry can't be changed while it's disqualified, or withdrawn once it has had any ruling. The
  latter gets `ruled_on`, even if the runner has a time.
- A list only gets `reason_needed` if nothing else refuses it, and a reason lifts no other refusal.
  The message names the first bib in the list that needs one.
- A withdrawal's body gets 400 if it isn't JSON, or has a field other than `reason`.
- Races, mats, waves and chips are named by 1 to 64 letters, digits, hyphens or underscores, and case
  matters. A bib is a number from 0 to 999,999,999. A name has up to 200 bytes, and a reason 2,000.
- A path with a control character, or `.` or `..` as a name, gets 400 `odd_path` on any route. So does
  one with an escaped slash, unless that's in the name of the race or the wave that's being set up.
- A race has up to 100 checkpoints, 100 waves, 1,000 voids, 100,000 entrants and 5,000,000 reads.
  Voided reads and lifted voids count toward those.
  One request sends up to 10,000 entrants or reads, in up to 4 MiB, or gets up to 10,000 results.
