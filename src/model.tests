// A slow, plain model of one race, written from SPEC.md, README.md and NOTES.md. It uses none of
// the server's code, so that a slip there can't be in both.
import json { Json }

pub data Entry { bib: Int, name: Text, chip: Text, wave: Text? = none }

// An entry as a list has it. Its wave may be left out, null or named.
pub data Listed is Json { bib: Int, name: Text, chip: Text, wave: Text?? = none }
pub data Read is Json { chip: Text, mat: Text, at: Moment }
pub data Wave is Json { wave: Text, gun: Moment, closes: Moment }
pub data Void is Json { mat: Text, from: Moment, to: Moment, chip: Text?, reason: Text }
pub data Ruling is Json { decision: Text, reason: Text, referee: Text }
pub data Problem is Json { kind: Text, mat: Text, after: Text? = none }

pub data Holder is Json { name: Text, chip: Text, wave: Text? = none }

pub data Correction is Json {
  bib: Int,
  new_bib: Int? = none,
  before: Holder?,
  after: Holder?,
  reason: Text?,
}

// A runner's line in the results.
pub data Line is Json {
  bib: Int,
  name: Text,
  wave: Text?,
  ruling: Ruling?,
  status: Text = "no_time",
  place: Int? = none,
  chip_time_ms: Int? = none,
  gun_time_ms: Int? = none,
  started_at: Moment? = none,
  finished_at: Moment? = none,
  problems: List<Problem> = [],
}

pub data Page is Json { field_size: Int, results: List<Line> }

pub data Race {
  mats: List<Text>,
  entries: List<Entry> = [],
  reads: List<Read> = [],
  rulings: List<(Int, Ruling)> = [],  // With their bibs, oldest first.
  corrections: List<Correction> = [],
  waves: List<Wave> = [],
  voids: List<Void?> = [],  // Oldest first, with none in place of each that's lifted.
}

pub fn Race.rulings_on(self, bib: Int) -> List<Ruling> {
  @rulings.filter(it => it.0 == bib).map(it => it.1)
}

pub fn Race.is_disqualified(self, bib: Int) -> Bool {
  @rulings_on(bib).last() is some(latest) and latest.decision == "disqualify"
}

fn Race.has_time(self, bib: Int) -> Bool {
  @results().results.any(line => line.bib == bib and line.chip_time_ms is not none)
}

fn Race.is_read(self, chip: Str) -> Bool { @reads.any(it => it.chip == chip) }

pub fn Race.results(self) -> Page {
  var lines = @entries.map(entry => @line_for(entry))
  times = lines.filter(line => line.status == "finished").filter_map(line => line.chip_time_ms)
  for edit line in lines {
    if line.status == "finished" and line.chip_time_ms is some(mine) {
      line.place = 1 + times.count(theirs => theirs < mine)
    }
  }

  Page {
    field_size: lines.size,
    results: lines.sorted_by(line => (line.place else Int.max_value(), line.bib)),
  }
}

fn Race.line_for(self, entry: Entry) -> Line {
  var line = Line {
    bib: entry.bib,
    name: entry.name,
    wave: entry.wave,
    ruling: @rulings_on(entry.bib).last(),
  }

  runs = @runs(entry, @mats)
  if runs.map(run => run[run.size - 1]).min() is some(finish) {
    start = runs.filter(run => run.last() == some(finish)).map(run => run[0]).max()
      else panic("it has one")
    line.status = "finished"
    line.started_at = start
    line.finished_at = finish
    line.chip_time_ms = finish.ms() - start.ms()
    line.gun_time_ms = @wave_of(entry).map(wave => finish.ms() - wave.gun.ms())
  } else {
    line.problems = @problems(entry)
  }

  if @is_disqualified(entry.bib) { line.status = "disqualified" }
  line
}

pub fn Race.is_voided(self, crossing: Read) -> Bool {
  @voids.any(
    it => it is some(void)
      and void.mat == crossing.mat
      and (void.chip else crossing.chip) == crossing.chip
      and void.from <= crossing.at <= void.to
  )
}

fn Race.counts(self, crossing: Read, entry: Entry) -> Bool {
  if crossing.chip != entry.chip or @is_voided(crossing) { return false }
  wave = @wave_of(entry) else return true
  not (crossing.at < wave.gun or (crossing.mat == @mats[0] and crossing.at > wave.closes))
}

// Every way to choose a read that counts from each of these mats, each later than the last.
fn Race.runs(self, entry: Entry, mats: [Text]) -> List<List<Moment>> {
  mat = mats.last() else return [[]]
  times = @reads.filter(it => it.mat == mat and @counts(it, entry)).map(it => it.at)
  @runs(entry, mats[..mats.size - 1])
    .flat_map(run => times.filter(at => run.all(earlier => earlier < at)).map(at => run + [at]))
}

fn Race.problems(self, entry: Entry) -> List<Problem> {
  var passed = List<Text>(), problems = List<Problem>()
  for mat in @mats {
    if @runs(entry, [mat]).is_empty() {
      is_outside = mat == @mats[0]
        and @reads.any(it => it.chip == entry.chip and it.mat == mat and not @is_voided(it))
      problems.push(Problem { kind: if is_outside { "outside_window" } else { "missing" }, mat })
    } else if @runs(entry, passed + [mat]).is_empty() {
      problems.push(Problem { kind: "out_of_sequence", mat, after: passed.last() })
    } else {
      passed.push(mat)
    }
  }

  problems
}

pub type Action =
  | set_course(List<Text>)
  | set_wave(Wave, reason: Text?)
  | enter(List<Listed>, reason: Text?)
  | withdraw(bib: Int, reason: Text?)
  | renumber(bib: Int, new_bib: Int, reason: Text)
  | upload(List<Read>)
  | rule(bib: Int, Ruling)
  | void(Void)
  | lift(id: Int)

// Takes an action by a caller who has the right role. Returns the refusal's code, or else the
// counts in the reply, or "ok" if it has none.
pub fn Race.apply(edit self, action: Action) -> Text {
  match action {
    :set_course(mats) => @set_course(mats)
    :set_wave(wave, reason) => @set_wave(wave, reason)
    :enter(entries, reason) => @enter(entries, reason)
    :withdraw(bib, reason) => @withdraw(bib, reason)
    :renumber(bib, new_bib, reason) => @renumber(bib, new_bib, reason)
    :upload(reads) => @upload(reads)
    :rule(bib, ruling) => @rule(bib, ruling)
    :void(void) => @void(void)
    :lift(id) => @lift(id)
  }
}

fn Race.set_course(edit self, mats: [Text]) -> Text {
  if mats != @mats and not @reads.is_empty() { return "course_fixed" }
  @mats = mats
  "ok"
}

fn Race.set_wave(edit self, sent: Wave, reason: Text?) -> Text {
  is_moved = @waves.any(it => it.wave == sent.wave and it != sent)
  if is_moved and reason is none and not @reads.is_empty() { return "reason_needed" }
  @waves = @waves.filter(it => it.wave != sent.wave) + [sent]
  "ok"
}

fn Race.wave_of(self, entry: Entry) -> Wave? {
  @waves.first_where(it => some(it.wave) == entry.wave)
}

fn Race.enter(edit self, list: [Listed], reason: Text?) -> Text {
  sent = list.map(it => Entry {
    bib: it.bib,
    name: it.name,
    chip: it.chip,
    wave: match it.wave {
      some(mentioned) => mentioned
      none => @holder_of(it.bib)?.wave
    },
  })

  if sent.any(entry => entry.wave is not none and @wave_of(entry) is none) { return "unknown_wave" }
  if sent.any(entry => @is_disqualified(entry.bib) and not @entries.has(entry)) {
    return "disqualified"
  }

  entries = @entries.filter(entry => sent.all(it => it.bib != entry.bib)) + sent
  if entries.any(entry => entries.count(it => it.chip == entry.chip) > 1) { return "chip_taken" }

  var made = List<Correction>(), needs_reason = false
  for entry in sent.filter(it => not @entries.has(it)) {
    before = @holder_of(entry.bib)
    if before is some(was) {
      if @has_time(entry.bib) or not @rulings_on(entry.bib).is_empty() { needs_reason = true }
      if was.chip != entry.chip and (@is_read(was.chip) or @is_read(entry.chip)) {
        needs_reason = true
      }
    } else if @is_read(entry.chip) {
      needs_reason = true
    } else {
      continue
    }

    after = Holder { name: entry.name, chip: entry.chip, wave: entry.wave }
    made.push(Correction { bib: entry.bib, before, after, reason })
  }

  if needs_reason and reason is none { return "reason_needed" }

  @corrections += made
  @entries = entries
  "field of {@entries.size}"
}

fn Race.withdraw(edit self, bib: Int, reason: Text?) -> Text {
  before = @holder_of(bib) else return "unknown_bib"
  if not @rulings_on(bib).is_empty() { return "ruled_on" }
  if @has_time(bib) { return "has_time" }
  if reason is none and @is_read(before.chip) { return "reason_needed" }
  @entries.retain(entry => entry.bib != bib)
  @corrections.push(Correction { bib, before, after: none, reason })
  "ok"
}

fn Race.renumber(edit self, bib: Int, new_bib: Int, reason: Text) -> Text {
  holder = @holder_of(bib) else return "unknown_bib"
  if @holder_of(new_bib) is not none { return "bib_taken" }
  if @is_disqualified(bib) { return "disqualified" }
  @entries = @entries.map(it => if it.bib == bib { Entry { ..it, bib: new_bib } } else { it })
  @rulings = @rulings.map(it => if it.0 == bib { (new_bib, it.1) } else { it })
  @corrections.push(Correction { bib, new_bib, before: holder, after: holder, reason })
  "ok"
}

fn Race.holder_of(self, bib: Int) -> Holder? {
  entry = try @entries.first_where(it => it.bib == bib)
  Holder { name: entry.name, chip: entry.chip, wave: entry.wave }
}

fn Race.upload(edit self, sent: [Read]) -> Text {
  if sent.any(it => not @mats.has(it.mat)) { return "unknown_mat" }
  before = @reads.size
  for each_read in sent { @reads.push_unique(each_read) }
  added = @reads.size - before
  "{added} added, {sent.size - added} duplicates"
}

fn Race.rule(edit self, bib: Int, ruling: Ruling) -> Text {
  if @entries.all(entry => entry.bib != bib) { return "unknown_bib" }
  if ruling.decision == "disqualify" and @is_disqualified(bib) { return "already_disqualified" }
  if ruling.decision == "reinstate" and not @is_disqualified(bib) { return "not_disqualified" }
  @rulings.push((bib, ruling))
  "ok"
}

fn Race.void(edit self, sent: Void) -> Text {
  if not @mats.has(sent.mat) { return "unknown_mat" }
  @voids.push(sent)
  "void {@voids.size}"
}

fn Race.lift(edit self, id: Int) -> Text {
  if id < 1 or id > @voids.size { return "unknown_void" }
  if @voids[id - 1] is none { return "already_lifted" }
  @voids[id - 1] = none
  "ok"
}
