import server/saved_state
import ./rows { busy_farm }

test "an entry isn't forgotten before its time" {
  due = 20 + 30 * 24 * 60
  now = each(due - 1, due)
  var state = busy_farm(), tx = saved_state.fake_tx("", Moment.from_seconds(now * 60), 0)
  forget(edit state, edit tx, "a")
  expect state.entries.has("a") == (now < due)
}
