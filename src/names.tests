// Each limit in README.md on what a caller sends, tried at the limit and just past it.
import json
import server/scenarios { anonymous }
import ./scenes {
  city_race, enter, organizer, referee, rule_on, set_up_city, upload, with_server, withdraw,
}

with scenarios

fn set_up_with(checkpoints: Int) -> Int {
  mats = List.filled_by(checkpoints, i => "mat{i}")
  organizer().put("/races/city", city_race.replace(`["5k","10k"]`, json.encode(mats))).status()
}

test "what's at a limit is accepted, and what's past it is refused" {
  (extra, status) = each((0, 200), (1, 400))
  with_server(() => {
    set_up_city()
    expect set_up_with(100 + extra) == status
    expect enter([(999_999_999 + extra, "Di", "D")]).status() == status
    expect enter([(0 - extra, "Ed", "E")]).status() == status
    expect enter([(4, "n".repeat(200 + extra), "F")]).status() == status
    expect enter([(5, "Flo", "c".repeat(64 + extra))]).status() == status
    expect enter([(2, "Bob", "B")], reason: "r".repeat(2000 + extra)).status() == status
    expect upload([("c".repeat(64 + extra), "start", "08:00:00")]).status() == status
    expect referee().get("/races/city/results?limit={10_000 + extra}").status() == status
    expect referee().get("/races/city/results?limit={1 - extra}").status() == status
    expect rule_on(1, "disqualify", "r".repeat(2000 + extra)).status()
      == if extra == 0 { 201 } else { 400 }
  })
}

test "a runner or a race can't have a name that can't be seen" {
  with_server(() => {
    set_up_city()
    expect enter([(4, "\u{200b}", "D")]).status() == 400
    expect organizer().put("/races/city", city_race.replace("City 15K", "\u{200b}")).status() == 400
  })
}

test "a blank Braille cell isn't a reason" {
  with_server(() => {
    set_up_city()
    expect rule_on(1, "disqualify", "\u{2800}").status() == 400
  })
}

// Ranges of characters that leave no mark, taken from Unicode's charts.
const unseen: [(u32, u32)] = [
  (0x0, 0x20),         // controls, and the space
  (0x7f, 0xa0),        // controls, and the no-break space
  (0x115f, 0x1160),    // Hangul fillers
  (0x2000, 0x200f),    // spaces, joiners and direction marks
  (0x2028, 0x202f),    // separators and direction overrides
  (0x2060, 0x2064),    // invisible operators
  (0x2800, 0x2800),    // the blank Braille cell
  (0x3000, 0x3000),    // the ideographic space
  (0xfe00, 0xfe0f),    // variation selectors
  (0xfff9, 0xfffc),    // annotation marks, and the placeholder for a pasted picture
  (0x13441, 0x13442),  // blank hieroglyphs
  (0x16fe4, 0x16fe4),  // the Khitan filler
  (0x1d159, 0x1d159),  // the null notehead
  (0xe0020, 0xe007f),  // tags
]

// Each place where a caller writes something for people to read.
type Wording = race_name | runner_name | reason | list_reason | withdrawal_reason | new_bib_reason

// Sends the text, and returns it as the server then shows it, or none if it got 400.
fn round_trip(wording: Wording, text: Str) -> Text? {
  (reply, path, field) = match wording {
    :race_name => (
      organizer().put("/races/city", city_race.replace(`"City 15K"`, json.quote(text))),
      "/races/city",
      "name",
    )
    :runner_name => (enter([(1, text, "A")]), "/races/city/entrants/1", "name")
    :reason => (rule_on(1, "disqualify", text), "/races/city/results/1", "ruling.reason")
    :list_reason =>
      (enter([(1, "Anne", "A")], reason: text), "/races/city/corrections", "corrections.0.reason")
    :withdrawal_reason => (withdraw(1, text), "/races/city/corrections", "corrections.0.reason")
    :new_bib_reason =>
      (scenes.renumber(1, 10, text), "/races/city/corrections", "corrections.0.reason")
  }

  if reply.status() == 400 { none } else { referee().get(path).text_at(field) }
}

test "a name or a reason is kept as it's sent if any of it can be seen, and refused if not" {
  (wording, visible) = (each(Wording.all), each("A", "7", "?", "李", "ح", "\u{2801}", "🏃"))
  with_server(() => {
    set_up_city()
    var mixture = ""
    for (first, last) in unseen {
      for code in first..=last {
        blank = Char.of(code) else panic("it's a character")
        expect round_trip(wording, "{blank}") is none
        if code == last { mixture.push_char(blank) }
      }
    }

    expect round_trip(wording, mixture) is none
    expect round_trip(wording, mixture + visible) == some(mixture + visible)
  })
}

const nine_to_ten = `{"gun":"2027-03-01T09:00:00Z","closes":"2027-03-01T10:00:00Z"}`

fn expect_bad_name(reply: scenarios.Reply, field: Str) {
  expect scenes.refusal(reply) == "400 bad_request" and reply.text_at("field") == field
  expect reply.text_at("message")
    == "{field}: must be 1 to 64 letters, digits, hyphens or underscores"
}

test "setting up a race or a wave with a bad name says what a name may hold" {
  with_server(() => {
    set_up_city()
    expect_bad_name(organizer().put("/races/21.1k", city_race), "race")
    expect_bad_name(organizer().put("/races/city/waves/a%20b", nine_to_ten), "wave")
    expect organizer().get("/races/21.1k").status() == 404
  })
}

test "a bad name for a race is refused before a broken body, but after a missing token" {
  with_server(() => {
    expect_bad_name(organizer().put("/races/21.1k", `{`), "race")
    expect anonymous().put("/races/21.1k", `{`).status() == 401
  })
}

// Whether a name is used for a race, a wave or a mat, it's accepted or refused alike. Only setting
// up says why, since there's nothing to find under a bad one.
fn expect_judged_as_a_mat(name: Str) {
  in_path = name.percent_encode()
  with_server(() => {
    set_up_city()
    course = json.object().put("start", name).put("checkpoints", List<Text>()).put("finish", "_end")
    with_mat = json.object().put("name", "City").object("course", course).finish()
    mat = organizer().put("/races/city", with_mat)
    race = organizer().put("/races/{in_path}", city_race)
    wave = organizer().put("/races/city/waves/{in_path}", nine_to_ten)
    if mat.status() == 200 {
      expect race.status() == 201 and wave.status() == 201
      return
    }

    expect_bad_name(mat, "course.start")
    expect_bad_name(race, "race")
    expect_bad_name(wave, "wave")

    // The other routes can't read a path that has an escaped slash.
    elsewhere = if name.contains("/") { "400 odd_path" } else { "404 not_found" }
    for wave_name in ["red", in_path] {
      reply = organizer().put("/races/{in_path}/waves/{wave_name}", nine_to_ten)
      expect scenes.refusal(reply) == elsewhere
    }

    for route in ["", "/waves", "/results"] {
      expect scenes.refusal(organizer().get("/races/{in_path}{route}")) == elsewhere
    }
  })
}

test "a race's or a wave's name is judged as a mat's is, whatever character it has" {
  expect_judged_as_a_mat("5{Char(u8(each(0x20..0x7f)))}k")
}

test "a path with a control character is refused before any route sees it" {
  with_server(() => {
    for code in List.filled_by(0x20, i => i) + [0x7f] {
      reply = organizer().put("/races/5%{code.hex(2)}k", city_race)
      expect scenes.refusal(reply) == "400 odd_path"
    }
  })
}

test "a race's or a wave's name is judged as a mat's is, however long it is" {
  expect_judged_as_a_mat(each("n", "李").repeat(each(1, 64, 65, 200)))
}
