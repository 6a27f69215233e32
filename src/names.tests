// Each limit in NOTES.md on what a caller sends, tried at the limit and just past it.
import json
import server/scenarios
import ./scenes { city_race, enter, organizer, referee, rule_on, set_up_city, upload, with_server }

with scenarios

fn set_up_with(checkpoints: Int) -> Int {
  mats = List.filled_by(checkpoints, i => "mat{i}")
  organizer().put("/races/city", city_race.replace(`["5k","10k"]`, json.encode(mats))).status()
}

test "what's at a limit is accepted, and what's past it is refused" {
  (extra, status) = each((0, 200), (1, 400))
  with_server(() => {
    set_up_city()
    expect set_up_with(100 + extra) == status
    expect enter([(999_999_999 + extra, "Di", "D")]).status() == status
    expect enter([(0 - extra, "Ed", "E")]).status() == status
    expect enter([(4, "n".repeat(200 + extra), "F")]).status() == status
    expect enter([(5, "Flo", "c".repeat(64 + extra))]).status() == status
    expect upload([("c".repeat(64 + extra), "start", "08:00:00")]).status() == status
    expect referee().get("/races/city/results?limit={10_000 + extra}").status() == status
    expect referee().get("/races/city/results?limit={1 - extra}").status() == status
    expect rule_on(1, "disqualify", "r".repeat(2000 + extra)).status()
      == if extra == 0 { 201 } else { 400 }
  })
}

test "a runner or a race can't have a name that can't be seen" {
  with_server(() => {
    set_up_city()
    expect enter([(4, "\u{200b}", "D")]).status() == 400
    expect organizer().put("/races/city", city_race.replace("City 15K", "\u{200b}")).status() == 400
  })
}

test "a blank Braille cell isn't a reason" {
  with_server(() => {
    set_up_city()
    expect rule_on(1, "disqualify", "\u{2800}").status() == 400
  })
}
