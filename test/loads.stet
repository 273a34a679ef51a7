// Loads tables that only just fit, or don't, into the built server.
import io
import random
import tasks
import ./driver {
  expect_load, expect_reply, expect_staff_reply, group_lines, group_names, load, next_each, noon,
  route_each, route_lines, sign_in, small_table, start_server, stop_server,
}

fn main() {
  for count in [300_000, 320_000, 340_000, 360_000, 380_000] { add_groups(count) }
  for seed in 0..6 { load_drawn_tables(seed, is_full: seed % 2 == 0) }
}

fn add_groups(count: Size) {
  io.save("routes.txt", small_table)
  server = start_server("100M")
  expect_reply("ROUTE k 44 {noon}", "TRY a")
  is_loaded = load(server, small_table + group_lines(group_names(count), "10 per 1s"))
  expect_reply("NEXT k", "TRY b")
  expect_staff_reply("BLOCK c", "OK")
  expect_staff_reply(
    "STATUS g0",
    if is_loaded {
      "OK group=g0 state=open used=0 limit=10 failures=0"
    } else {
      "ERR unknown_group"
    },
  )

  expect_load(server, small_table)
  expect_reply("ROUTE new 44 {noon}", "TRY a")
  stop_server(server)
}

// A table with new groups, narrow routes and wide ones, which may take most of 32 MB or more. Wide
// routes take twenty times the size of their text.
fn draw_table(edit rng: random.Rng, first_group: Size) -> Text {
  names = "defghijklmnopqrstuvwxyzABCDEFGHIJKLMNOPQRSTUVWXYZ0123456789".char_list()
    .map(letter => "{letter}")
  wide = List.filled_by(
    rng.below(2) * rng.below(12_000),
    at => "route 5{at} daily@00:00-24:00 {names.join(" ")}\n",
  )
  small_table
    + group_lines(names, "1 per 1s")
    + group_lines(group_names(rng.below(2) * rng.below(100_000), first_group), "10 per 1s")
    + route_lines(rng.below(2) * rng.below(80_000))
    + wide.join("")
}

// Whatever is loaded or refused, and however full the server is, its open calls go on during the
// load and after it. A refused table changes nothing, and a loaded one leaves room for new calls.
fn load_drawn_tables(seed: Int, is_full: Bool) {
  io.save("routes.txt", small_table)
  server = start_server("32M")
  var rng = random.new(seed), east = sign_in("east"), ann = sign_in("ann")
  for turn in 0..10 {
    ids = if is_full { east.fill() } else { List.filled_by(1000, call => "c{call}") }
    if not is_full { east.expect_replies(route_each(ids), "TRY a") }

    first_group = 1_000_000 * turn
    checks: List<Text> = ["LOOKUP 44 {noon}", "STATUS g{first_group}"]
    before = ann.ask_all(checks)
    text = "# turn {turn}\n{draw_table(edit rng, first_group)}"
    (is_loaded, _) = tasks.all(() => load(server, text), () => fail_slowly(ids))
    if (ann.ask_all(checks) != before) != is_loaded { panic("a load wasn't whole or nothing") }
    east.expect_replies(next_each(ids), "TRY c")
    east.end_each(ids)
  }

  expect_load(server, small_table)
  expect_reply("ROUTE new 44 {noon}", "TRY a")
  stop_server(server)
}

// Spreads a NEXT for each call over about as long as a load takes.
fn fail_slowly(ids: [Text]) {
  var east = sign_in("east")
  for part in ids.chunks(ids.size / 100 + 1) {
    east.expect_replies(next_each(part), "TRY b")
    _ = tasks.sleep(1ms)
  }
}
