// A slow, plain model of one race, written from SPEC.md and NOTES.md. It uses none of the server's
// code, so that a slip there can't be in both.
import json { Json }

pub data Entry is Json { bib: Int, name: Text, chip: Text }
pub data Read is Json { chip: Text, mat: Text, at: Moment }
pub data Ruling is Json { decision: Text, reason: Text, referee: Text }
pub data Problem is Json { kind: Text, mat: Text, after: Text? = none }

// A runner's line in the results.
pub data Line is Json {
  bib: Int,
  name: Text,
  ruling: Ruling?,
  status: Text = "no_time",
  place: Int? = none,
  chip_time_ms: Int? = none,
  started_at: Moment? = none,
  finished_at: Moment? = none,
  problems: List<Problem> = [],
}

pub data Page is Json { field_size: Int, results: List<Line> }

pub data Race {
  mats: List<Text>,
  entries: List<Entry> = [],
  reads: List<Read> = [],
  rulings: List<(Int, Ruling)> = [],  // With their bibs, oldest first.
}

pub fn Race.rulings_on(self, bib: Int) -> List<Ruling> {
  @rulings.filter(it => it.0 == bib).map(it => it.1)
}

pub fn Race.is_disqualified(self, bib: Int) -> Bool {
  @rulings_on(bib).last() is some(latest) and latest.decision == "disqualify"
}

pub fn Race.results(self) -> Page {
  var lines = @entries.map(entry => @line_for(entry))
  times = lines.filter(line => line.status == "finished").filter_map(line => line.chip_time_ms)
  for edit line in lines {
    if line.status == "finished" and line.chip_time_ms is some(mine) {
      line.place = 1 + times.count(theirs => theirs < mine)
    }
  }

  Page {
    field_size: lines.size,
    results: lines.sorted_by(line => (line.place else Int.max_value(), line.bib)),
  }
}

fn Race.line_for(self, entry: Entry) -> Line {
  var line = Line { bib: entry.bib, name: entry.name, ruling: @rulings_on(entry.bib).last() }
  runs = @runs(entry.chip, @mats)
  if runs.map(run => run[run.size - 1]).min() is some(finish) {
    start = runs.filter(run => run.last() == some(finish)).map(run => run[0]).max()
      else panic("it has one")
    line.status = "finished"
    line.started_at = start
    line.finished_at = finish
    line.chip_time_ms = finish.ms() - start.ms()
  } else {
    line.problems = @problems(entry.chip)
  }

  if @is_disqualified(entry.bib) { line.status = "disqualified" }
  line
}

// Every way to choose one of the chip's reads from each of these mats, each later than the last.
fn Race.runs(self, chip: Str, mats: [Text]) -> List<List<Moment>> {
  mat = mats.last() else return [[]]
  times = @reads.filter(it => it.chip == chip and it.mat == mat).map(it => it.at)
  @runs(chip, mats[..mats.size - 1])
    .flat_map(run => times.filter(at => run.all(earlier => earlier < at)).map(at => run + [at]))
}

fn Race.problems(self, chip: Str) -> List<Problem> {
  var passed = List<Text>(), problems = List<Problem>()
  for mat in @mats {
    if @runs(chip, [mat]).is_empty() {
      problems.push(Problem { kind: "missing", mat })
    } else if @runs(chip, passed + [mat]).is_empty() {
      problems.push(Problem { kind: "out_of_sequence", mat, after: passed.last() })
    } else {
      passed.push(mat)
    }
  }

  problems
}
