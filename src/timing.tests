fn moments(seconds: [Int]) -> List<Moment> { seconds.map(Moment.from_seconds) }

fn judged(seconds: [List<Int>]) -> Timing { judge(seconds.map(times => moments(times))) }

fn timed(seconds: [Int]) -> Timing { :timed(moments(seconds)) }

test "a clean run is timed" {
  expect judged([[10], [20], [30]]) == timed([10, 20, 30])
  expect judged([[10], [30]]) == timed([10, 30])
}

test "repeated crossings count the last start and the first finish" {
  expect judged([[1, 10, 9], [20], [31, 30, 90]]) == timed([10, 20, 30])
}

test "a warm-up over the finish or a checkpoint doesn't count" {
  expect judged([[10], [20], [5, 30]]) == timed([10, 20, 30])
  expect judged([[1, 10], [2, 20], [30]]) == timed([10, 20, 30])
}

test "passing the start mat again later in the race doesn't shorten the time" {
  expect judged([[10, 29, 40], [20], [30]]) == timed([10, 20, 30])
}

test "each mat without a read is named" {
  expect judged([[10], [], [30]]) == :untimed([:missing(1)])
  expect judged([[], [20], []]) == :untimed([:missing(0), :missing(2)])
}

test "a mat that was crossed too early is named, with the one that it should follow" {
  expect judged([[10], [25], [20], [30]]) == :untimed([:out_of_sequence(2, after: 1)])
  expect judged([[10], [], [5]]) == :untimed([:missing(1), :out_of_sequence(2, after: 0)])
}

test "nobody is at two mats at once" {
  expect judged([[10], [10], [30]]) == :untimed([:out_of_sequence(1, after: 0)])
}

test "every mat that's out of sequence is named, whatever else is wrong" {
  expect judged([[], [20], [10], [15], [30], [30]]) == :untimed([
    :missing(0),
    :out_of_sequence(2, after: 1),
    :out_of_sequence(3, after: 1),
    :out_of_sequence(5, after: 4),
  ])
}

// Whether some choice of one read from each of these mats is in order. It tries them all.
fn holds_run(mats: [List<Int>], after: Int = -1) -> Bool {
  first = mats.first() else return true
  first.any(at => after < at and holds_run(mats[1..], at))
}

test "in every small case, a mat is named just if it can't follow those before it that aren't" {
  // Each of four mats has some of four seconds, newest first.
  for choice in 0..1 << 16 {
    reads = List.filled_by(4, mat => [3, 2, 1, 0].filter(at => (choice >> (4 * mat + at)) & 1 == 1))
    var passed = List<Size>(), expected = List<Fault>()
    for mat, times in reads {
      if holds_run(passed.map(earlier => reads[earlier]) + [times]) {
        passed.push(mat)
      } else if times.is_empty() {
        expected.push(:missing(mat))
      } else {
        expected.push(:out_of_sequence(mat, after: passed[passed.size - 1]))
      }
    }

    expect expected == match judged(reads) {
      :timed(_) => []
      :untimed(faults) => faults
    }
  }
}
