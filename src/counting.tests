// How waves and voids decide which reads count.
import server/scenarios { Reply, kill, start }
import ./scenes {
  add_void, corrections, enter, lift_void, organizer, places, problems, referee, refusal,
  result_for, rule_on, set_up_course, set_wave, station, upload, with_server,
}

with scenarios

fn read_at(chip: Str, mat: Str, minutes: [Str]) {
  for minute in minutes { expect upload([(chip, mat, "{minute}:00")]).status() == 200 }
}

// A runner's status, wave, chip time and gun time.
fn summary(bib: Int) -> Text {
  fields = ["status", "wave", "chip_time", "gun_time"].map(field => result_for(bib).json_at(field))
  fields.join(" ").replace(`"`, "")
}

fn shown(path: Str) -> Reply { station().get("/races/city/{path}") }

const outside_window = `{"kind":"outside_window","mat":"start"}`
const no_finish = `{"kind":"missing","mat":"finish"}`

// Ann (1) and Bob (2) are in red, Cy (3) is in blue, and Di (4) is in no wave. Ann warmed up over
// every mat, and crossed the start again after red closed. Bob started a millisecond before the
// gun, and his only finish read so far is from his warm-up.
fn with_two_waves(scene: fn()) {
  with_server(() => {
    set_up_course(["5k"])
    expect set_wave("red", "09:00:00", "09:05:00").status() == 201
    expect set_wave("blue", "09:10:00", "09:15:00").status() == 201
    _ = enter([(1, "Ann", "A"), (2, "Bob", "B")], wave: "red")
    _ = enter([(3, "Cy", "C")], wave: "blue")
    _ = enter([(4, "Di", "D")])

    read_at("A", "start", ["08:00", "09:01", "09:16"])
    read_at("A", "5k", ["08:05", "09:21"])
    read_at("A", "finish", ["08:10", "09:41"])
    _ = upload([
      ("B", "start", "08:59:59.999"),
      ("B", "5k", "09:20:00"),
      ("B", "finish", "08:30:00"),
    ])
    _ = upload([("C", "start", "09:15:00"), ("C", "5k", "09:34:00"), ("C", "finish", "09:53:00")])
    _ = upload([("D", "start", "08:50:00"), ("D", "5k", "09:20:00"), ("D", "finish", "09:45:00")])
    scene()
  })
}

// The same, but Bob has finished and red's gun has moved to his start, so all four have a time.
fn with_four_finishers(scene: fn()) {
  with_two_waves(() => {
    read_at("B", "finish", ["09:42"])
    expect set_wave("red", "08:59:59.999", "09:05:00", "Gun went early").status() == 200
    scene()
  })
}

test "neither a warm-up nor a start after the wave closes counts" {
  with_two_waves(() => { expect summary(1) == "finished red 0:40:00.000 0:41:00.000" })
}

test "places go by chip time across waves, and only a runner in a wave has a gun time" {
  with_two_waves(() => {
    expect places() == "3:1 1:2 4:3 2:null"
    expect summary(3) == "finished blue 0:38:00.000 0:43:00.000"
    expect summary(4) == "finished null 0:55:00.000 null"
  })
}

test "before the gun, a start is outside the window and a finish is missing" {
  with_two_waves(() => {
    expect problems(2) == "[{outside_window},{no_finish}]"
    read_at("B", "finish", ["09:42"])
    expect problems(2) == "[{outside_window}]"
  })
}

test "moving the gun after the race takes an organizer and a reason" {
  with_two_waves(() => {
    expect refusal(set_wave("red", "08:59:59.999", "09:05:00")) == "409 reason_needed"
    expect set_wave("red", "08:59:59.999", "09:05:00", "Gun went early", referee()).status() == 403
    expect set_wave("red", "08:59:59.999", "09:05:00", "Gun went early").status() == 200
    expect set_wave("red", "08:59:59.999", "09:05:00").status() == 200

    waves = shown("waves")
    expect waves.text_at("waves.0.wave") == "red" and waves.text_at("waves.1.wave") == "blue"
    expect waves.int_at("waves.0.history.size") == 2
    expect waves.json_at("waves.0.history.0.reason") == "null"
  })
}

test "an earlier gun lets an early start count, and changes the whole wave's gun times" {
  with_four_finishers(() => {
    expect places() == "3:1 1:2 2:3 4:4"
    expect summary(2) == "finished red 0:42:00.001 0:42:00.001"
    expect summary(1) == "finished red 0:40:00.000 0:41:00.001"
  })
}

test "a change of wave needs a reason to take a time away, but not to give it back" {
  with_four_finishers(() => {
    expect refusal(enter([(3, "Cy", "C")], wave: "green")) == "422 unknown_wave"
    expect refusal(enter([(3, "Cy", "C")], wave: "red")) == "409 reason_needed"
    expect enter([(3, "Cy", "C")], reason: "Entered in red", wave: "red").status() == 200
    expect summary(3) == "no_time red null null" and problems(3) == "[{outside_window}]"
    expect corrections().text_at("corrections.0.before.wave") == "blue"
    expect corrections().text_at("corrections.0.after.wave") == "red"
    expect enter([(3, "Cy", "C")], wave: "blue").status() == 200 and places() == "3:1 1:2 2:3 4:4"
  })
}

test "a void covers a wrong clock's reads, including those that arrive after it" {
  with_four_finishers(() => {
    fair_results = shown("results").body
    _ = upload([("A", "finish", "09:31:00"), ("D", "finish", "09:35:00")])
    expect places().starts_with("1:1") and summary(1) == "finished red 0:30:00.000 0:31:00.001"

    expect add_void("finish", "09:31:00", "09:35:00", client: organizer()).status() == 403
    first = add_void("finish", "09:31:00", "09:35:00")
    expect first.status() == 201 and first.int_at("id") == 1
    expect upload([("B", "finish", "09:32:00"), ("A", "finish", "09:31:00")]).body
      == `{"added":1,"duplicates":1}`
    expect shown("results").body == fair_results
  })
}

// All four have finished. A wrong clock has given Ann, Bob and Di an early finish, which void 1
// covers.
fn with_wrong_clock_voided(scene: fn()) {
  with_four_finishers(() => {
    _ = upload([
      ("A", "finish", "09:31:00"),
      ("B", "finish", "09:32:00"),
      ("D", "finish", "09:35:00"),
    ])
    expect add_void("finish", "09:31:00", "09:35:00").status() == 201
    scene()
  })
}

test "a voided read is still listed, and says that it's voided" {
  with_wrong_clock_voided(() => {
    reads = shown("chips/A/reads")
    expect reads.int_at("reads.size") == 8 and reads.body.count(`"voided":false`) == 7
    expect reads.body.contains(`T09:31:00.000Z","voided":true`)
  })
}

test "lifting one void leaves what another covers" {
  with_wrong_clock_voided(() => {
    expect add_void("finish", "09:30:00", "09:41:00", "A").int_at("id") == 2
    expect problems(1) == "[{no_finish}]" and places() == "3:1 2:2 4:3 1:null"

    expect lift_void(1).status() == 200 and places() == "2:1 3:2 4:3 1:null"
    expect summary(2) == "finished red 0:32:00.001 0:32:00.001"
    expect summary(4) == "finished null 0:45:00.000 null"
  })
}

test "a disqualified runner can't change waves, and a void or a lift only changes their time" {
  with_four_finishers(() => {
    _ = rule_on(2, "disqualify", "Took a bus")
    expect refusal(enter([(2, "Bob", "B")], reason: "Late", wave: "blue")) == "409 disqualified"

    _ = add_void("5k", "09:20:00", "09:20:00", "B")
    expect summary(2) == "disqualified red null null"
    _ = lift_void(1)
    expect summary(2) == "disqualified red 0:42:00.001 0:42:00.001"
    expect places() == "3:1 1:2 4:3 2:null"
  })
}

fn on_record() -> List<Text> { ["waves", "voids", "results"].map(path => shown(path).body) }

test "a wave, a void or a lift that's refused leaves no trace" {
  with_wrong_clock_voided(() => {
    _ = add_void("finish", "09:30:00", "09:41:00", "A")
    _ = lift_void(1)
    saved = on_record()
    expect refusal(add_void("10k", "09:00:00", "09:01:00")) == "422 unknown_mat"
    expect add_void("5k", "09:00:00", "09:01:00", reason: " ").status() == 400
    expect refusal(lift_void(1)) == "409 already_lifted"
    expect refusal(lift_void(3)) == "404 unknown_void"
    expect referee().post("/races/city/voids/2/lift", `{}`).status() == 400
    expect set_wave("green", "09:20:00", "09:19:00").status() == 400
    expect on_record() == saved
  })
}

test "waves, voids and lifts outlast a crash, and so do the results that follow from them" {
  with_wrong_clock_voided(() => {
    waves = shown("waves").body
    _ = rule_on(2, "disqualify", "Took a bus")
    _ = add_void("finish", "09:30:00", "09:41:00", "A")
    _ = add_void("5k", "09:20:00", "09:20:00", "B")
    for id in [1, 3] { _ = lift_void(id) }
    saved = on_record()

    kill()
    start([])
    expect on_record() == saved and shown("waves").body == waves
    expect places() == "3:1 4:2 1:null 2:null"
    expect summary(2) == "disqualified red 0:32:00.001 0:32:00.001"
    voids = shown("voids")
    expect voids.int_at("voids.size") == 3
    expect [1, 2, 3].filter(id => voids.json_at("voids.{id - 1}.lifted") == "null") == [2]
  })
}
