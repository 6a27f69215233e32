import json
import time
import server/scenarios { kill, start }
import ./scenes { city_race, organizer, referee, set_up_city, station, with_server }

with scenarios

test "a read is stored once, however often it's sent, and outlasts a crash" {
  with_server(() => {
    set_up_city()
    first = ("A", "start", "08:00:00")
    expect scenes.upload([first, first]).body == `{"added":1,"duplicates":1}`

    kill()
    start([])
    expect scenes.upload([("A", "start", "08:00:01"), first]).body == `{"added":1,"duplicates":1}`
    expect scenes.upload([]).body == `{"added":0,"duplicates":0}`
  })
}

test "a read is the same in any time zone, and below a millisecond" {
  with_server(() => {
    set_up_city()
    expect scenes.upload([("A", "start", "08:00:00.250")]).int_at("added") == 1
    again = `{"reads":[{"chip":"A","mat":"start","at":"2027-03-01T09:00:00.2509+01:00"}]}`
    expect station().post("/races/city/reads", again).int_at("added") == 0
  })
}

test "a read may have any date, and still counts after a crash" {
  with_server(() => {
    set_up_city()
    for (mat, at) in [
      ("start", "0000-01-01T00:00:00Z"),
      ("5k", "1969-12-31T23:59:59.9995Z"),
      ("10k", "1970-01-01T00:00:00Z"),
      ("finish", "9999-12-31T23:59:59.9999Z"),
    ] {
      sent = json.object().put("chip", "A").put("mat", mat).put("at", at).finish()
      expect station().post("/races/city/reads", `{"reads":[` + sent + "]}").int_at("added") == 1
    }

    kill()
    start([])
    expect scenes.result_for(1).int_at("chip_time_ms") == 3_652_425 * 86_400_000 - 1
  })
}

fn send_start(at: Str) -> Int {
  sent = json.object().put("chip", "A").put("mat", "start").put("at", at).finish()
  station().post("/races/city/reads", `{"reads":[` + sent + "]}").status()
}

test "a read is refused if its year in UTC doesn't have four digits" {
  with_server(() => {
    set_up_city()
    expect send_start("9999-12-31T23:59:59-01:00") == 400
    expect send_start("0000-01-01T00:00:00+01:00") == 400
    expect send_start("+010000-01-01T00:00:00Z") == 400
    expect send_start("-000001-12-31T23:59:59.9999Z") == 400
  })
}

test "a read is accepted just if it can be shown as RFC 3339, and then it is" (at: Moment) {
  with_server(() => {
    set_up_city()
    sent = json.encode(at).replace(`"`, "")
    is_standard = time.parse(sent) is not none
    expect send_start(sent) == if is_standard { 200 } else { 400 }
    if is_standard {
      shown = referee().get("/races/city/chips/A/reads").text_at("reads.0.at")
      expect time.parse(shown) is some(kept) and kept <= at < kept + 1ms
    }
  })
}

test "an upload with a bad read is refused whole" {
  with_server(() => {
    good = ("A", "start", "08:00:00")
    expect scenes.upload([good]).text_at("error") == "unknown_race"

    set_up_city()
    refusal = scenes.upload([good, ("A", "7k", "08:30:00")])
    expect refusal.status() == 422 and refusal.contains("reads[1]")
    expect scenes.upload([good, ("A", "5k", "25:00:00")]).status() == 400
    expect scenes.upload([good]).int_at("added") == 1
  })
}

test "only a station uploads" {
  with_server(() => {
    set_up_city()
    for client in [organizer(), referee()] {
      expect scenes.upload([("A", "start", "08:00:00")], client).status() == 403
    }
  })
}

test "the first read fixes a race's course, but not its name" {
  with_server(() => {
    set_up_city()
    expect scenes.upload([("A", "start", "08:00:00")]).status() == 200
    expect organizer().put("/races/city", city_race.replace(`"5k",`, "")).text_at("error")
      == "course_fixed"
    expect organizer().put("/races/city", city_race.replace("City", "Town")).status() == 200
    expect organizer().put("/races/cit", city_race).status() == 201
  })
}

test "a referee can page through all of a chip's reads, and no other's" {
  with_server(() => {
    set_up_city()
    times = List.filled_by(1000, i => "08:00:00.{i.zero_pad(3)}")
    _ = scenes.upload(times.map(at => ("A", "finish", at[..])))
    _ = scenes.upload([("A", "start", "07:00:00"), ("AA", "start", "07:00:01")])

    first = referee().get("/races/city/chips/A/reads")
    expect first.int_at("reads.size") == 1000
    expect referee().get("/races/city/chips/A/reads?from={first.text_at("next")}").body
      == `{"reads":[{"chip":"A","mat":"start","at":"2027-03-01T07:00:00.000Z","voided":false}],`
        + `"next":null}`
  })
}

test "a station's reads are stored even if it has used their idempotency key before" {
  with_server(() => {
    set_up_city()
    van = station().with_header("idempotency-key", "upload-1")
    expect scenes.upload([("A", "start", "08:00:00")], van).body == `{"added":1,"duplicates":0}`
    expect scenes.upload([("B", "start", "08:00:00")], van).body == `{"added":1,"duplicates":0}`
    expect scenes.upload([("A", "start", "08:00:00")], van).body == `{"added":0,"duplicates":1}`
  })
}
