// Decides whether one runner's reads earn a time, and which crossings count.
//
// Here a mat is its position on the course, and `reads[mat]` is when the runner's chip was read
// there, in any order. A *run* is one read from each mat, each later than the one before. Of all
// the runs in the reads, the one that counts finishes first, and of those it starts last. So
// neither warming up over the start nor walking back over the finish adds to a time.

pub type Fault =
  | missing(mat: Size)
  // The mat has reads, but none is later than the runner's crossing of the earlier mat `after`.
  | out_of_sequence(mat: Size, after: Size)

pub type Timing = timed(run: List<Moment>) | untimed(faults: List<Fault>)

pub fn Timing.chip_time(self) -> Duration? {
  :timed(run) = self else return none
  run[run.size - 1] - run[0]
}

pub spec fn is_run(reads: [List<Moment>], run: [Moment]) -> Bool {
  run.size == reads.size
    and (every mat in 0..run.size { reads[mat].has(run[mat]) })
    and (every mat in 1..run.size { run[mat - 1] < run[mat] })
}

spec fn is_true(fault: Fault, reads: [List<Moment>]) -> Bool {
  match fault {
    :missing(mat) => mat < reads.size and reads[mat].size == 0
    :out_of_sequence(mat, after) => after < mat < reads.size
      and reads[mat].size > 0
      and any crossing in reads[after] {
        every at in reads[mat] { at <= crossing }
      }
  }
}

// Every fault is true, and each of the first `mats` mats that has no read is among them.
spec fn explains(faults: [Fault], reads: [List<Moment>], mats: Int) -> Bool {
  (every fault in faults { is_true(fault, reads) }) and every mat, times in reads {
    if mat < mats and times.size == 0 { faults.has(:missing(mat)) }
  }
}

// A read is in sequence if it follows an in-sequence read of each earlier mat that has one.
spec fn is_in_sequence(reads: [List<Moment>], mat: Int, at: Moment) -> Bool {
  decreases mat

  0 <= mat < reads.size and reads[mat].has(at) and every earlier in 0..mat {
    (every other in reads[earlier] { not is_in_sequence(reads, earlier, other) })
      or any other in reads[earlier] { other < at and is_in_sequence(reads, earlier, other) }
  }
}

spec fn is_passed(reads: [List<Moment>], mat: Int) -> Bool {
  0 <= mat < reads.size and any at in reads[mat] { is_in_sequence(reads, mat, at) }
}

// The faults name each of the first `mats` mats that wasn't passed, and no other, once and in
// course order. One that's out of sequence is set against the last mat that was passed before it.
spec fn are_exact(faults: [Fault], reads: [List<Moment>], mats: Int) -> Bool {
  faults.map(fault => fault.mat()) == range_list(0, mats).filter(mat => not is_passed(reads, mat))
    and every fault in faults {
      if fault is :out_of_sequence(mat, after) {
        is_passed(reads, after)
          and every between in after + 1..mat { not is_passed(reads, between) }
      }
    }
}

spec fn Fault.mat(self) -> Int {
  match self {
    :missing(mat) | :out_of_sequence(mat, _) => mat
  }
}

pub fn judge(reads: [List<Moment>]) -> Timing {
  require reads.size >= 2

  // A time is only given for a run, and always if there is one.
  claim if result is :timed(run) { is_run(reads, run) }
  claim every other: [Moment] {
    if is_run(reads, other) { result is :timed(_) }
  }

  // Every checkpoint is crossed while the clock is running.
  claim if result is :timed(run) {
    every mat in 1..reads.size - 1 { run[0] < run[mat] < run[reads.size - 1] }
  }

  // No run finishes sooner, and none that finishes with it starts later.
  claim if result is :timed(run) {
    every other: [Moment] {
      if is_run(reads, other) {
        run[reads.size - 1] <= other[reads.size - 1]
          and (run[reads.size - 1] < other[reads.size - 1] or other[0] <= run[0])
      }
    }
  }

  // The time runs from that start to that finish, and is never zero or less.
  claim match result {
    :timed(run) =>
      result.chip_time() is some(time) and time > 0s and run[0] + time == run[reads.size - 1]
    :untimed(_) => result.chip_time() is none
  }

  // A runner without a time is told why, truthfully, and of every mat that missed them.
  claim if result is :untimed(faults) { faults.size > 0 and explains(faults, reads, reads.size) }

  // No mat that's out of sequence is left out, whatever else is wrong.
  claim if result is :untimed(faults) { are_exact(faults, reads, reads.size) }

  // The harm to rule out: a runner is told nothing of two mats that they crossed the wrong way
  // round.
  claim if result is :untimed(faults) {
    every later in 0..reads.size {
      every earlier in 0..later {
        faults.any(fault => fault.mat() == earlier or fault.mat() == later)
          or any first in reads[earlier] {
            any second in reads[later] { first < second }
          }
      }
    }
  }

  (earliest, faults) = walk_forward(reads)
  if faults.is_empty() { :timed(walk_back(reads, earliest)) } else { :untimed(faults) }
}

// Takes each mat's first read after the crossing before. With no faults, that's the earliest run.
fn walk_forward(reads: [List<Moment>]) -> (List<Moment>, List<Fault>) {
  claim if result.1.size == 0 { is_run(reads, result.0) }
  claim every other: [Moment] {
    if is_run(reads, other) { result.1.size == 0 and is_no_later(result.0, other) }
  }

  claim explains(result.1, reads, reads.size)
  claim are_exact(result.1, reads, reads.size)

  var crossings = List<Moment>(), faults = List<Fault>(), last_crossed: Size = 0
  for mat, times in reads {
    // Each mat adds either a crossing or a fault.
    invariant crossings.size + faults.size == mat

    // Taking the first read that fits never falls behind any run, so it can't miss one.
    invariant every other: [Moment] {
      if is_run(reads, other) { faults.size == 0 and is_no_later(crossings, other) }
    }

    invariant if crossings.last() is some(last) {
      last_crossed < mat and reads[last_crossed].has(last)
    }

    invariant are_exact(faults, reads, mat)
    invariant match crossings.last() {
      none => every earlier in 0..mat { not is_passed(reads, earlier) }
      some(last) => is_in_sequence(reads, last_crossed, last)
        and (every at in reads[last_crossed] {
          if is_in_sequence(reads, last_crossed, at) { last <= at }
        })
        and every between in last_crossed + 1..mat { not is_passed(reads, between) }
    }

    prove every at in times {
      is_in_sequence(reads, mat, at) == follows(at, crossings.last())
    }

    if first_after(times, crossings.last()) is some(crossing) {
      crossings.push(crossing)
      last_crossed = mat
    } else if times.is_empty() {
      faults.push(:missing(mat))
    } else {
      faults.push(:out_of_sequence(mat, after: last_crossed))
    }
  }

  (crossings, faults)
}

// Keeps a run's finish, and moves each crossing before it as late as it can go.
fn walk_back(reads: [List<Moment>], earliest: [Moment]) -> List<Moment> {
  proved require reads.size >= 1 and is_run(reads, earliest)

  spec finish = reads.size - 1
  claim is_run(reads, result) and result[finish] == earliest[finish]
  claim every other: [Moment] {
    if is_run(reads, other) and other[finish] <= result[finish] { other[0] <= result[0] }
  }

  var run = copy earliest
  for mat in reverse 0..reads.size - 1 {
    invariant every other: [Moment] {
      if is_run(reads, other) and other[finish] <= run[finish] { other[mat] <= run[mat] }
    }

    run[mat] = last_before(reads[mat], run[mat + 1]) else panic("the run's own crossing is one")
  }

  run
}

fn first_after(times: [Moment], previous: Moment?) -> Moment? {
  claim if result is some(first) { times.has(first) and follows(first, previous) }
  claim every at in times {
    if follows(at, previous) { result is some(first) and first <= at }
  }

  times.filter(at => follows(at, previous)).min()
}

fn last_before(times: [Moment], next: Moment) -> Moment? {
  claim if result is some(last) { times.has(last) and last < next }
  claim every at in times {
    if at < next { result is some(last) and at <= last }
  }

  times.filter(at => at < next).max()
}

fn follows(at: Moment, previous: Moment?) -> Bool { previous is not some(bound) or bound < at }

spec fn is_no_later(crossings: [Moment], run: [Moment]) -> Bool {
  crossings.size <= run.size and every mat in 0..crossings.size { crossings[mat] <= run[mat] }
}
