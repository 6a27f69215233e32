// Puts a field in order, and gives each runner their place.
import ./names { Bib }

pub data Standing { bib: Bib, chip_time: Duration?, is_disqualified: Bool }

spec fn is_placed(runner: Standing) -> Bool {
  runner.chip_time is not none and not runner.is_disqualified
}

// Whether `rival` has a place, and a shorter chip time than `runner`.
spec fn beats(rival: Standing, runner: Standing) -> Bool {
  is_placed(rival)
    and rival.chip_time is some(theirs)
    and runner.chip_time is some(mine)
    and theirs < mine
}

spec fn is_level(one: Standing, other: Standing) -> Bool {
  is_placed(one) == is_placed(other) and (not is_placed(one) or one.chip_time == other.chip_time)
}

pub type Leaderboard { pub readonly order: List<Standing> }
  // Those with a place come first, and nobody is listed after a runner whom they beat.
  claim every later in 0..@order.size {
    every earlier in 0..later {
      not beats(@order[later], @order[earlier])
        and (is_placed(@order[earlier]) or not is_placed(@order[later]))
    }
  }

pub fn Leaderboard.new(field: [Standing]) -> Leaderboard {
  claim is_permutation(result.order, field)

  // Runners who tie, and those without a place, are listed by bib.
  claim every i in 1..result.order.size {
    if is_level(result.order[i - 1], result.order[i]) {
      result.order[i - 1].bib <= result.order[i].bib
    }
  }

  Leaderboard {
    order: field.sorted_by(
      runner => (runner.ranked_time() is none, runner.ranked_time() else 0s, runner.bib)
    ),
  }
}

// Runners who tie share a place, so places can go 1, 2, 2, 4.
pub fn Leaderboard.place_of(self, runner: Standing) -> Int? {
  claim (result is not none) == is_placed(runner)
  claim if result is some(place) { place == 1 + @order.count(rival => beats(rival, runner)) }

  mine = try runner.ranked_time()
  1 + @order.partition_point(rival => rival.ranked_time() is some(theirs) and theirs < mine)
}

fn Standing.ranked_time(self) -> Duration? {
  if @is_disqualified { none } else { @chip_time }
}

// The harm to rule out: a slower runner gets a place as good as a faster one's.
pub proof fn faster_places_better(board: Leaderboard, fast: Standing, slow: Standing) {
  require board.order.has(fast), beats(fast, slow), is_placed(slow)

  claim board.place_of(fast) is some(better)
    and board.place_of(slow) is some(worse)
    and better < worse
}
