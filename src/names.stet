// The names, numbers and times that callers send.
import error
import json
import time
import unicode

const code_characters = ascii_set_where(c => c is 'a'..='z' | 'A'..='Z' | '0'..='9' | '-' | '_')

// What identifies a race, a mat, a wave or a chip. It's compared exactly, and is safe in a path.
pub type Code = Text
  where 1 <= it.size <= 64 and it.bytes.all(c => code_characters.has(c)),
    "must be 1 to 64 letters, digits, hyphens or underscores"

// For a name in a path that's being set up. A parameter that's a Code gets 404 if it doesn't fit,
// which is only right for looking something up.
pub fn new_code(field: Str, text: Str) -> Code {
  // Reading it as a body's field would be read gives the type's own message, which `Code.of`
  // doesn't.
  json.decode<Code>(json.quote(text)) catch e {
    fail error.with_field(error.bad_request(e.reason_as_sentence()), field)
  }
}

// The number that identifies a runner within a race.
pub type Bib = Int where 0 <= it <= 999_999_999

// RFC 3339 can't write any other time, and many clients couldn't read a result that showed one.
pub type SentTime = Moment
  where time.min_millis <= it.ms() <= time.max_millis, "must be in the years 0000 to 9999 in UTC"

// Races are timed to the millisecond.
pub fn to_millisecond(at: SentTime) -> Moment {
  claim result == Moment.from_ms(at.ms())

  at.round_down(1ms)
}

// What people call a race or a runner.
pub type Name = Text
  where it.size <= 200 and not is_blank(it), "must be 1 to 200 bytes, and not blank"

// Why a referee or an organizer did what they did.
pub type Reason = Text
  where it.size <= 2000 and not is_blank(it), "must be 1 to 2,000 bytes, and not blank"

// A name and a reason as they're sent. These are stricter than Name and Reason, which have to fit
// what's already saved.
pub type NewName = Name where it.chars.any(is_visible), "must have a visible character"
pub type NewReason = Reason where it.chars.any(is_visible), "must have a visible character"

// Unicode classes these as letters, marks or symbols, but they're drawn as empty space.
const drawn_blank: [Char] = [
  '\u{2800}', '\u{fffc}', '\u{13441}', '\u{13442}', '\u{16fe4}', '\u{1d159}',
]

fn is_visible(c: Char) -> Bool {
  unicode.is_printable(c)
    and not c.is_space()
    and not unicode.is_default_ignorable(c)
    and not drawn_blank.has(c)
}

fn is_blank(text: Str) -> Bool { unicode.trim(text).is_empty() }
