fn moments(seconds: [Int]) -> List<Moment> { seconds.map(Moment.from_seconds) }

fn judged(seconds: [List<Int>]) -> Timing { judge(seconds.map(times => moments(times))) }

fn timed(seconds: [Int]) -> Timing { :timed(moments(seconds)) }

test "a clean run is timed" {
  expect judged([[10], [20], [30]]) == timed([10, 20, 30])
  expect judged([[10], [30]]) == timed([10, 30])
}

test "repeated crossings count the last start and the first finish" {
  expect judged([[1, 10, 9], [20], [31, 30, 90]]) == timed([10, 20, 30])
}

test "a warm-up over the finish or a checkpoint doesn't count" {
  expect judged([[10], [20], [5, 30]]) == timed([10, 20, 30])
  expect judged([[1, 10], [2, 20], [30]]) == timed([10, 20, 30])
}

test "passing the start mat again later in the race doesn't shorten the time" {
  expect judged([[10, 29, 40], [20], [30]]) == timed([10, 20, 30])
}

test "each mat without a read is named" {
  expect judged([[10], [], [30]]) == :untimed([:missing(1)])
  expect judged([[], [20], []]) == :untimed([:missing(0), :missing(2)])
}

test "a mat that was crossed too early is named, with the one that it should follow" {
  expect judged([[10], [25], [20], [30]]) == :untimed([:out_of_sequence(2, after: 1)])
  expect judged([[10], [], [5]]) == :untimed([:missing(1), :out_of_sequence(2, after: 0)])
}

test "nobody is at two mats at once" {
  expect judged([[10], [10], [30]]) == :untimed([:out_of_sequence(1, after: 0)])
}
