// Loads tables that only just fit, or don't, into the built server.
import random
import tasks
import ./driver {
  Server, expect_refused_start, group_lines, group_names, next_each, noon, route_each, route_lines,
  small_table, start_server,
}

fn main() {
  start_with_too_many_groups()
  for count in [300_000, 320_000, 340_000, 360_000, 380_000] { add_groups(count) }
  for seed in 0..6 { load_drawn_tables(seed, is_full: seed % 2 == 0) }
}

fn start_with_too_many_groups() {
  routes = small_table + group_lines(group_names(300_000), "10 per 1s")
  expect_refused_start(routes, "100M", "it would leave too little memory for calls")
}

fn add_groups(count: Size) {
  server = start_server(small_table, "100M")
  server.expect_reply("ROUTE k 44 {noon}", "TRY a")
  is_loaded = server.load(small_table + group_lines(group_names(count), "10 per 1s"))
  server.expect_reply("NEXT k", "TRY b")
  server.expect_staff_reply("BLOCK c", "OK")
  server.expect_staff_reply(
    "STATUS g0",
    if is_loaded {
      "OK group=g0 state=open used=0 limit=10 failures=0"
    } else {
      "ERR unknown_group"
    },
  )

  server.expect_load(small_table)
  server.expect_reply("ROUTE new 44 {noon}", "TRY a")
  server.stop()
}

// A table with new groups, narrow routes and wide ones, which may take most of 32 MB or more. Wide
// routes take twenty times the size of their text.
fn draw_table(edit rng: random.Rng, first_group: Size) -> Text {
  names = "defghijklmnopqrstuvwxyzABCDEFGHIJKLMNOPQRSTUVWXYZ0123456789".char_list()
    .map(letter => "{letter}")
  wide = List.filled_by(
    rng.below(2) * rng.below(12_000),
    at => "route 5{at} daily@00:00-24:00 {names.join(" ")}\n",
  )
  small_table
    + group_lines(names, "1 per 1s")
    + group_lines(group_names(rng.below(2) * rng.below(100_000), first_group), "10 per 1s")
    + route_lines(rng.below(2) * rng.below(80_000))
    + wide.join("")
}

// Whatever is loaded or refused, and however full the server is, its open calls go on during the
// load and after it. A refused table changes nothing, and a loaded one leaves room for new calls.
fn load_drawn_tables(seed: Int, is_full: Bool) {
  server = start_server(small_table, "32M")
  var rng = random.new(seed), east = server.sign_in("east"), ann = server.sign_in("ann")
  for turn in 0..10 {
    ids = if is_full { east.fill() } else { List.filled_by(1000, call => "c{call}") }
    if not is_full { east.expect_replies(route_each(ids), "TRY a") }

    first_group = 1_000_000 * turn
    checks: List<Text> = ["LOOKUP 44 {noon}", "STATUS g{first_group}"]
    before = ann.ask_all(checks)
    text = "# turn {turn}\n{draw_table(edit rng, first_group)}"
    (is_loaded, _) = tasks.all(() => server.load(text), () => fail_slowly(server, ids))
    if (ann.ask_all(checks) != before) != is_loaded { panic("a load wasn't whole or nothing") }
    east.expect_replies(next_each(ids), "TRY c")
    east.end_each(ids)
  }

  server.expect_load(small_table)
  server.expect_reply("ROUTE new 44 {noon}", "TRY a")
  server.stop()
}

// Spreads a NEXT for each call over about as long as a load takes.
fn fail_slowly(server: Server, ids: [Text]) {
  var east = server.sign_in("east")
  for part in ids.chunks(ids.size / 100 + 1) {
    east.expect_replies(next_each(part), "TRY b")
    _ = tasks.sleep(1ms)
  }
}
