// Who may use the room that the store keeps in reserve, once its memory or its disk is full.
import error
import runtime
import server/saved_state { Tx }

// Every referee's write calls this, so that stations can't lock referees out by filling the store.
// The reserve only takes a small change, which is why those writes save just a stub (stubs.stet).
pub fn draw_on(edit tx: Tx) { tx.allow_when_full() }

// The store lets any change that removes a row use the referees' reserve of memory, even one that
// also adds a correction. So a withdrawal and a renumbering refuse themselves.
pub fn check_room(is_full: Bool) {
  if is_full {
    fail error.new_with_cause(507, "memory is full", :no_memory, code: "memory")
  }
}

// The store refuses new data at 75% of the memory limit. This says so at 74%, since the measure
// wavers by a few tenths.
pub fn is_memory_full() -> Bool {
  runtime.read(:memory_long_lived) is some(used)
    and runtime.read(:memory_limit) is some(limit)
    and used >= limit / 100 * 74
}
