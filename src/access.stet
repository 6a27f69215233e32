// Who is calling, and in which role. Every token comes from the operator's settings, so no caller
// can make a referee.
import error
import settings
import server/auth
import server/config { Tokens }
import server/http
import server/saved_state { Tx }

// A role's number only tells it from the others. No role includes another's rights.
pub table Role | number: Int {
  station      | 1
  organizer    | 2
  referee      | 3
}

// Whether a change is being made by a caller who signed in with this role.
pub fn is_by(tx: Tx, role: Role) -> Bool { tx.role == role.number }

// The rules on the stored data are all worded by `is_by`, so they'd miss two roles with one number.
pub proof fn nobody_has_two_roles(tx: Tx, role: Role, other: Role) {
  claim if is_by(tx, role) and is_by(tx, other) { role == other }
}

// The store gives role 0 to a change that nobody signed in for, as by a job or a public route.
pub proof fn stranger_has_no_role(tx: Tx, role: Role) {
  claim if tx.role == 0 { not is_by(tx, role) }
}

pub fn permit(tx: Tx, role: Role) {
  claim succeeds == is_by(tx, role)

  if not is_by(tx, role) {
    fail error.forbidden("Only the {role} role may do this.", code: "wrong_role")
  }
}

pub type Credentials { organizers: Tokens, referees: Tokens, stations: Tokens }

pub fn Credentials.from_settings() -> Credentials {
  organizers = config.tokens_from_env("ORGANIZER_TOKENS")
  referees = config.tokens_from_env("REFEREE_TOKENS")
  stations = config.tokens_from_env("STATION_TOKENS")
  if referees.overlaps(organizers) or referees.overlaps(stations) {
    fail settings.invalid("REFEREE_TOKENS", "shares a token with another role")
  }

  if stations.overlaps(organizers) {
    fail settings.invalid("STATION_TOKENS", "shares a token with another role")
  }

  Credentials { organizers, referees, stations }
}

pub fn Credentials.sign_in(self, request: http.SignInRequest) -> auth.SignIn<Text> {
  for role in Role.all {
    holder = auth.verify_token(request.bearer(), @tokens_of(role)) else continue
    return auth.by_proof(holder, role.number)
  }

  :unknown
}

fn Credentials.tokens_of(self, role: Role) -> read Tokens {
  match role {
    :station => @stations
    :organizer => @organizers
    :referee => @referees
  }
}
