// Loads tables that only just fit, or don't, into the built server.
import io
import ./driver {
  expect_reply, expect_staff_reply, load, noon, small_table, start_server, stop_server,
}

fn main() {
  for count in [300_000, 320_000, 340_000, 360_000, 380_000] { add_groups(count) }
}

fn more_groups(count: Size, first: Size = 0) -> Text {
  List.filled_by(count, at => "group g{first + at} 10 per 1s\n").join("")
}

fn add_groups(count: Size) {
  io.save("routes.txt", small_table)
  server = start_server("100M")
  expect_reply("ROUTE k 44 {noon}", "TRY a")
  is_loaded = load(server, small_table + more_groups(count))
  expect_reply("NEXT k", "TRY b")
  expect_staff_reply("BLOCK c", "OK")
  expect_staff_reply(
    "STATUS g0",
    if is_loaded {
      "OK group=g0 state=open used=0 limit=10 failures=0"
    } else {
      "ERR unknown_group"
    },
  )

  if not load(server, small_table) { panic("the first table was refused") }
  expect_reply("ROUTE new 44 {noon}", "TRY a")
  stop_server(server)
}
