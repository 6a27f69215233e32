# Notes

There are no open questions.

## What must always hold
1. **Times.** I get a time exactly when my reads that count show the start, every checkpoint and the
   finish in course order. It runs from my own start crossing to my finish. If I have none, my result
   says what's missing, out of sequence or outside my wave's window.
2. **Places.** Nobody slower is placed ahead of me, and nobody disqualified or without a time has a
   place.
3. **Reads.** A read that was acknowledged is never lost. My result comes from exactly the reads that
   count, in whatever order the reads, waves and voids arrived, and however often a read was uploaded.
   A voided read doesn't count. If I'm in a wave, nor does a read before its gun, or a start read after
   it closes. Every span includes both its ends.
4. **Voids.** Only a referee voids or lifts. No read of mine stops counting without a lasting record of
   who did it and when, and why if I had a time.
5. **Rulings.** Only a referee's ruling disqualifies or reinstates me, and its reason is always on
   record. No upload, wave, void, lift or new bib does either.
6. **Corrections.** My bib, name, chip and wave never change, my entry never goes, and a chip that has
   been read never changes hands, without a lasting record of who did it, when, and what it was before.
   A new bib's record has both numbers. The record has the reason that was accepted with the change,
   and there has to be one if I had a time or a ruling, my bib changed, or a read chip changed hands.
7. **Withdrawals.** While I have a chip time, nobody can withdraw me.
8. **New bibs.** Under my new bib I have the same name, chip, wave and times, and I'm in the results
   exactly once.
9. **Waves.** A list that doesn't mention my wave never changes it.

## Other rules
**Callers**
- A role has only its own rights, and has them in every race. A station may send any mat's reads.
- The server won't start without all three lists of tokens, or if a token is in two of them.
  A list that's meant to be empty is written `{}`.
- An `idempotency-key` is its caller's own, and a refusal doesn't use it up. With a different request,
  it gets 409 `key_reused`.

**What's sent**
- A name or a reason needs a visible character, so blank, zero-width or control ones alone get 400.
- The PUT that sets up a race or a wave gets 400 `bad_request` for a bad name, with `race` or `wave` as
  its `field`. Anywhere else in a path, such a name gets 404.
- A path with a control character, or `.` or `..` as a name, gets 400 `odd_path` on any route. So does
  one with an escaped slash, unless that's in the name of the race or the wave that's being set up.
- Anything finer than a millisecond is dropped before times are compared. Two reads at the same
  millisecond aren't in order.
- An upload or a list of entrants is saved whole or not at all. A mat that isn't on the course
  gets 422 `unknown_mat`.

**Races and waves**
- A race's name can always be corrected. Races and waves aren't deleted.
- A wave's `history` has its first setting and each change, and sending the same times again records
  nothing. Once the race has a read, a change needs a `reason`, or it gets 409 `reason_needed`.
- An entry that names a wave that the race doesn't have gets 422 `unknown_wave`. Only `"wave": null`
  takes a runner out of theirs, and a new bib that leaves out `wave` has none.

**Reads and results**
- A read of a chip that nobody wears is kept, and counts once a runner is given that chip.
- A runner in no wave has no gun, so a run before the race counts unless it's voided.
- A void covers its mat's reads in its span, of its chip or else of every chip, whenever they're
  uploaded. They stay stored. A lifted void covers nothing.
- A void may name a chip that nobody wears. If its mat is taken off the course before the first read,
  it stays listed, and can be lifted.
- A read is in sequence if it's later than an in-sequence read of each earlier mat that has one. A mat
  whose reads all fail that is `out_of_sequence`, and `after` is the nearest earlier mat with no problem.
- Runners who tie share a place (1, 2, 2, 4). They, and those with no place, are listed by bib.

**Rulings**
- A disqualified runner's result still shows their time, which a void or a move of their wave may
  change. Reinstating a runner doesn't give them one.
- Disqualifying a runner who already is, or reinstating one who isn't, gets 409 and isn't recorded.

**Corrections**
- A chip has been read if its race has any read of it, whether or not that counts.
- A new name doesn't change who wears a chip. So while a runner has no time or ruling, their name can
  change with no reason, even if their chip has been read.
- A correction's `before` is null for a new entry, `after` is null for a withdrawal, and `reason` is null
  if none was given. A renumbering's has the old `bib` and the `new_bib`, and the same `before` and
  `after`. Earlier ones keep the bib that they were made under.
- A list's `reason` goes beside `entrants`. A list that lacks one that it needs gets 409 `reason_needed`
  if nothing else refuses it, and the message names the first bib that needs one. A reason lifts no
  other refusal.
- A withdrawal gets 409 `ruled_on` if the runner has had any ruling, or else `has_time` if they have a
  chip time, or else `reason_needed` if their chip has been read and it has no reason.
- A withdrawal's body is like `{"reason": "Fell ill"}`. No body, `{}` and a null reason all mean none.
  One that isn't JSON, or has another field, gets 400.
- A renumbering replies with the runner's entry, and frees the old bib. A new bib that's in use, even by
  that runner, gets 409 `bib_taken`, and after that a disqualified runner gets 409 `disqualified`.
- A withdrawal or a renumbering gets 507 from 74% of the server's memory, just before other writes do.
