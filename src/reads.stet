// The routes by which stations upload what their mats have read, and referees look it over.
import error
import json { Json }
import server/http { Request, Response, SignedIn }
import server/rules
import server/saved_state { Tx }
import server/verbs { Verbs }
import ./access
import ./cover { Cover }
import ./names { Code, SentTime, to_millisecond }
import ./state { database, ReadKey, State }

const max_reads_in_race = 5_000_000

pub fn add_routes(edit router: http.Router<Text>) {
  router.with(http.Options { max_body: 4 << 20, cpu: 2s }, group => {
    group.write("POST /races/:race/reads", upload)
  })

  router.read("GET /races/:race/chips/:chip/reads", list)
}

data Read is Json { chip: Code, mat: Code, at: SentTime }

type Reads = List<Read> where it.size <= 10_000, "can have at most 10,000 reads"

data Upload is Json { reads: Reads }
data Receipt is Json { added: Int, duplicates: Int }

fn upload(caller: SignedIn<Text>, request: Request, race: Code, body: Upload) -> Response {
  // The only acknowledgment is the one that the store gives once it has saved the change.
  claim if succeeds {
    last saved_state.Database<State>.write(_, _, _, _) returned reply and identical(reply, result)
  }

  // A repeat changes nothing anyway, and the store limits how many keys a caller may use in a day.
  database.write(request, rules.caller(caller).ignore_idempotency_key(), (state, tx) => {
    // That change has every read that was sent, and only `accept` can refuse it.
    claim if succeeds {
      every sent in body.reads { state.reads.has(key_of(race, sent)) }
    }

    claim if fails { accept(race: race, body: body) failed _ }

    http.json_of(200, accept(edit state, tx, race, body))
  })
}

// Whether a station is uploading to a race that has all of these reads' mats.
spec fn is_valid(state: State, tx: Tx, race: Str, body: Upload) -> Bool {
  access.is_by(tx, :station)
    and state.races.row(race) is some(found)
    and every sent in body.reads { found.course.mats().has(sent.mat) }
}

// A read of a chip that nobody wears is kept too, since its runner may be entered later.
fn accept(edit state: State, tx: Tx, race: Str, body: Upload) -> Receipt {
  spec stored = (old state).reads.count_under(race)
  spec is_repeat = every sent in body.reads { (old state).reads.has(key_of(race, sent)) }

  // An upload is accepted just if it's valid, and leaves the race within its limit.
  claim succeeds
    == (is_valid(old state, tx, race, body) and state.reads.count_under(race) <= 5_000_000)
  claim state.reads.count_under(race) <= stored + body.reads.size

  // The stored reads become the union of the old and the new, so neither order nor repeats matter.
  claim if is_valid(old state, tx, race, body) {
    every key: ReadKey {
      state.reads.has(key)
        == ((old state).reads.has(key) or any sent in body.reads { key_of(race, sent) == key })
    }
  }

  claim identical(state, State { ..old state, reads: state.reads })

  // Sending reads again changes nothing, and is accepted even once the race is full.
  claim if is_valid(old state, tx, race, body) and is_repeat and stored <= 5_000_000 {
    succeeds and result.added == 0 and identical(state, old state)
  }

  claim if succeeds {
    result.added == state.reads.count_under(race) - stored
      and result.added + result.duplicates == body.reads.size
  }

  access.permit(tx, :station)
  check_mats(state.race(race).course.mats(), body.reads)

  count_before = state.reads.count_under(race)
  add_reads(edit state, race, body.reads)
  count = state.reads.count_under(race)
  if count > max_reads_in_race {
    fail error.conflict("A race has room for {max_reads_in_race} reads.", code: "race_full")
  }

  added = count - count_before
  Receipt { added, duplicates: body.reads.size - added }
}

fn check_mats(mats: [Code], reads: [Read]) {
  if reads.find_where(sent => not mats.has(sent.mat)) is some(index) {
    fail error.new(422, "The mat of reads[{index}] isn't on the course.", code: "unknown_mat")
  }
}

fn add_reads(edit state: State, race: Str, reads: [Read]) {
  claim every key: ReadKey {
    state.reads.has(key)
      == ((old state).reads.has(key) or any sent in reads { key_of(race, sent) == key })
  }

  claim identical(state, State { ..old state, reads: state.reads })
  claim state.reads.count_under(race) <= (old state).reads.count_under(race) + reads.size

  for sent in reads {
    key = key_of(race, sent)
    if not state.reads.has(key) { state.reads.insert(key, ()) }
  }
}

fn key_of(race: Str, sent: Read) -> ReadKey {
  claim result.0 == race and result.1 == sent.chip and result.2 == sent.mat
  claim result.3 == Moment.from_ms(sent.at.ms())

  (race, sent.chip, sent.mat, to_millisecond(sent.at))
}

data Cursor is http.Query { from: Text = "" }
data ShownRead { chip: Text, mat: Text, at: Moment, voided: Bool }
data ReadsPage { reads: List<ShownRead>, next: Text? }
ReadsPage is Json { writes_null = true }

const page_size = 1000

// Every read of a chip, including those that didn't count, by mat and then by time.
fn list(_: SignedIn<Text>, request: Request, race: Code, chip: Code, cursor: Cursor) -> ReadsPage {
  database.read(request, state => {
    _ = state.race(race)
    cover = Cover(state, race)
    rows = state.reads.all().under((race, chip))
    page = rows.page(cursor.from, page_size, ((_, _, mat, at), _) => {
      ShownRead { chip, mat, at, voided: cover.has(chip, mat, at) }
    })

    ReadsPage { reads: page.items, next: page.next }
  })
}
