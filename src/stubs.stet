// The store saves a write's response under its idempotency key, in the same change, and its reserve
// has no room for a reason twice over. So a referee's write gives the store only a *stub*, which is
// just enough to make the whole reply from, both the first time and for a repeat.
import json { Json }
import server/http { Response }

// `whole` has to give the same reply however much later it's called. A stub's fields are named as
// the reply's are, so a whole reply that an earlier build saved reads as a stub too.
pub fn fill_in<Stub: Json + Owned, Whole: Json>(
  saved: Response,
  whole: fn(Stub) -> Whole,
) -> Response {
  claim result.status == saved.status

  status = http.Success.of(saved.status) else return saved
  stub = json.decode<Stub>(saved.bytes() else []) catch _ { panic("the write returned a stub") }
  reply = http.json_of(status, whole(stub))
  if saved.is_repeat { reply.as_repeat() } else { reply }
}
