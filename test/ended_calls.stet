// Tries whether the built server gets back the memory of calls that have ended.
import io
import ./driver {
  controllers, expect_load, expect_reply, load_within_a_minute, route_each, route_lines, sign_in,
  small_table, start_server, stop_server,
}

fn main() {
  io.save("routes.txt", small_table)
  take_turns()
  load_after_two_peaks()
}

fn take_turns() {
  server = start_server("100M")
  ids = List.filled_by(100_000, call => "c{call}")
  for name in controllers {
    var client = sign_in(name)
    client.expect_replies(route_each(ids), "TRY a")
    client.end_each(ids)
  }

  for name in controllers { expect_reply(route_each(["last"])[0], "TRY a", name) }
  stop_server(server)
}

fn load_after_two_peaks() {
  server = start_server("100M")
  larger = small_table + route_lines(60_000)
  expect_load(server, larger)
  expect_load(server, small_table)

  var east = sign_in("east"), west = sign_in("west")
  first = east.fill()
  east.end_each(first)
  second = west.fill()
  west.end_each(second)
  if 10 * second.size < 9 * first.size { panic("west had less room than east") }
  load_within_a_minute(server, larger)
  stop_server(server)
}
