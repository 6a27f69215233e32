// What referees can still save once the disk is full. test/full_store.py fills the memory instead.
import json
import tasks
import server/scenarios { Reply, TestClient, kill, start, wait }
import ./scenes { city_race, enter, organizer, referee, with_server }

with scenarios

// Every name is as long as it can be, to leave a reason the least room.
const longest = "x".repeat(64)
const race = "/races/{longest}"

type Write = ruling | void | lift

fn send(write: Write, reason: Str, client: TestClient, decision: Str = "disqualify") -> Reply {
  body = json.object().put("reason", reason)
  match write {
    :ruling => client.post("{race}/entrants/1/rulings", body.put("decision", decision).finish())
    :void => {
      span = body.put("from", "2027-03-01T08:00:00Z").put("to", "2027-03-01T08:05:00Z")
      client.post("{race}/voids", span.put("mat", longest).put("chip", longest).finish())
    }
    :lift => client.post("{race}/voids/1/lift", body.finish())
  }
}

fn on_record() -> Text {
  referee().get("{race}/entrants/1/rulings").body + referee().get("{race}/voids").body
}

// Bib 1 has had two rulings, and the race has a void, all with this reason.
fn set_up(reason: Str) {
  _ = organizer().put(race, city_race.replace("5k", longest))
  _ = enter([(1, "Ann", "A")], race: longest)
  for decision in ["disqualify", "reinstate"] { _ = send(:ruling, reason, referee(), decision) }
  expect send(:void, reason, referee()).status() == 201
}

fn with_full_disk(earlier_reason: Str, scene: fn()) {
  with_server(() => {
    set_up(earlier_reason)
    scenarios.main_host().edit_disk(disk => { disk.free_bytes = 0 })
    expect organizer().put("/races/other", city_race).status() == 507
    scene()
  })
}

fn with_key(key: Str = "k") -> TestClient {
  referee().with_header("idempotency-key", key.repeat(36))
}

test "on a full disk, any reason of up to 900 bytes is saved, and its repeat gets the first reply" {
  // JSON takes two bytes for a quote, and six for a control character.
  (write, filler) = (each(Write.all), each("r", `"`, "\u{1}", "李"))
  (has_key, earlier_size) = (each(false, true), each(1, 2000))
  reason = "why" + filler.repeat(897 / filler.size)
  with_full_disk("r".repeat(earlier_size), () => {
    first = send(write, reason, if has_key { with_key() } else { referee() })
    expect first.status() == if write is :lift { 200 } else { 201 }
    saved = on_record()
    expect first.body.contains(json.quote(reason)) and saved.contains(first.body)

    if has_key {
      again = send(write, reason, with_key())
      expect again.status() == first.status() and again.body == first.body
      expect on_record() == saved
    }
  })
}

test "a repeat gets the first reply, even after a lift, a new bib and a crash" {
  with_server(() => {
    _ = organizer().put(race, city_race.replace("5k", longest))
    _ = enter([(1, "Ann", "A")], race: longest)
    firsts = Write.all.map(write => send(write, "Report", with_key(write.name)))
    expect firsts.map(reply => reply.status()) == [201, 201, 200]

    wait(1h)
    _ = send(:ruling, "Twin", referee(), "reinstate")
    _ = organizer().post("{race}/entrants/1/renumber", `{"bib":2,"reason":"Lost"}`)
    _ = enter([(1, "Bo", "B")], race: longest)
    saved = on_record()
    kill()
    start([])
    for i, write in Write.all {
      again = send(write, "Report", with_key(write.name))
      expect again.status() == firsts[i].status() and again.body == firsts[i].body
      expect again.contains("x-already-done") and not firsts[i].contains("x-already-done")
      expect scenes.refusal(send(write, "Another", with_key(write.name))) == "409 key_reused"
    }

    expect on_record() == saved
  })
}

test "whatever fails, a write that's sent twice at once with one key is saved once, as it's shown" {
  set_time_limit(120s)
  write = each(Write.all)
  with_server(() => {
    set_up("Earlier")
    replies = simulate(() => tasks.map_index(2, _ => send(write, "Report", with_key())))

    last = send(write, "Report", with_key())
    expect on_record().count("Report") == 1 and on_record().contains(last.body)
    for reply in replies {
      if reply.end is :status(200 | 201) { expect reply.body == last.body }
    }
  })
}
