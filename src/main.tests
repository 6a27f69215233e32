// Tests of the server as a whole.
import server/scenarios { anonymous }
import ./scenes { signed_in, with_server }

with scenarios

test "a caller needs a token that the operator issued" {
  with_server(() => {
    for client in [anonymous(), signed_in("eve")] {
      expect client.get("/races/city").status() == 401
    }
  })
}
