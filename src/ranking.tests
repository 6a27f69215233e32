fn finisher(bib: Bib, chip_time: Duration) -> Standing {
  Standing { bib, chip_time, is_disqualified: false }
}

fn places(field: [Standing]) -> List<(Int, Int?)> {
  board = Leaderboard(field)
  board.order.map(runner => (Int(runner.bib), board.place_of(runner)))
}

expect places([]).is_empty()

test "runners who tie share a place, and the next one is skipped" {
  field = [finisher(4, 50m), finisher(3, 40m), finisher(2, 40m), finisher(9, 40m - 1ms)]
  expect places(field) == [(9, some(1)), (2, some(2)), (3, some(2)), (4, some(4))]
}

test "a runner who is disqualified or has no time comes last, and takes nobody's place" {
  field = [
    Standing { bib: 2, chip_time: 30m, is_disqualified: true },
    Standing { bib: 1, chip_time: none, is_disqualified: false },
    finisher(3, 40m),
  ]

  expect places(field) == [(3, some(1)), (1, none), (2, none)]
}
