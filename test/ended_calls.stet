// Tries whether the built server gets back the memory of calls that have ended.
import ./driver { controllers, route_each, route_lines, small_table, start_server }

fn main() {
  take_turns()
  load_after_two_peaks()
}

fn take_turns() {
  server = start_server(small_table, "100M")
  ids = List.filled_by(100_000, call => "c{call}")
  for name in controllers {
    var client = server.sign_in(name)
    client.expect_replies(route_each(ids), "TRY a")
    client.end_each(ids)
  }

  for name in controllers { server.expect_reply(route_each(["last"])[0], "TRY a", name) }
  server.stop()
}

fn load_after_two_peaks() {
  server = start_server(small_table, "100M")
  larger = small_table + route_lines(60_000)
  server.expect_load(larger)
  server.expect_load(small_table)

  var east = server.sign_in("east"), west = server.sign_in("west")
  first = east.fill()
  east.end_each(first)
  second = west.fill()
  west.end_each(second)
  if 10 * second.size < 9 * first.size { panic("west had less room than east") }
  server.load_within_a_minute(larger)
  server.stop()
}
