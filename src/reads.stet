// The routes by which stations upload what their mats have read, and referees look it over.
import error
import json { Json }
import server/http { Request, Response, SignedIn }
import server/verbs { Verbs }
import ./access
import ./names { Code }
import ./state { database, ReadKey, State }

const max_reads_in_race = 5_000_000

pub fn add_routes(edit router: http.Router<Text>) {
  router.with(http.Options { max_body: 4 << 20, cpu: 2s }, group => {
    group.write("POST /races/:race/reads", upload)
  })

  router.read("GET /races/:race/chips/:chip/reads", list)
}

data Read is Json { chip: Code, mat: Code, at: Moment }

type Reads = List<Read> where it.size <= 10_000, "can have at most 10,000 reads"

data Upload is Json { reads: Reads }
data Receipt is Json { added: Int, duplicates: Int }

// A read of a chip that nobody wears is kept too, since its runner may be entered later.
fn upload(caller: SignedIn<Text>, request: Request, race: Code, body: Upload) -> Response {
  database.write(request, caller, (state, tx) => {
    access.permit(tx, :station)
    check_mats(state.race(race).course.mats(), body.reads)

    count_before = state.reads.count_under(race)
    add_reads(edit state, race, body.reads)
    count = state.reads.count_under(race)
    if count > max_reads_in_race {
      fail error.conflict("A race has room for {max_reads_in_race} reads.", code: "race_full")
    }

    added = count - count_before
    http.json_of(200, Receipt { added, duplicates: body.reads.size - added })
  })
}

fn check_mats(mats: [Code], reads: [Read]) {
  if reads.find_where(sent => not mats.has(sent.mat)) is some(index) {
    fail error.new(422, "The mat of reads[{index}] isn't on the course.", code: "unknown_mat")
  }
}

fn add_reads(edit state: State, race: Str, reads: [Read]) {
  // The stored reads become the union of the old and the new, so neither order nor repeats matter.
  claim every key: ReadKey {
    state.reads.has(key)
      == ((old state).reads.has(key) or any sent in reads { key_of(race, sent) == key })
  }

  claim identical(state, State { ..old state, reads: state.reads })

  for sent in reads {
    key = key_of(race, sent)
    if not state.reads.has(key) { state.reads.insert(key, ()) }
  }
}

// Races are timed to the millisecond.
fn key_of(race: Str, sent: Read) -> ReadKey { (race, sent.chip, sent.mat, sent.at.round_down(1ms)) }

data Wanted is http.Query { from: Text = "" }
data ReadsPage { reads: List<Read>, next: Text? }
ReadsPage is Json { writes_null = true }

const page_size = 1000

// Every read of a chip, including those that didn't count, by mat and then by time.
fn list(_: SignedIn<Text>, request: Request, race: Code, chip: Code, wanted: Wanted) -> ReadsPage {
  database.read(request, state => {
    _ = state.race(race)
    rows = state.reads.all().under((race, chip))
    page = rows.page(wanted.from, page_size, ((_, _, mat, at), _) => Read { chip, mat, at })
    ReadsPage { reads: page.items, next: page.next }
  })
}
