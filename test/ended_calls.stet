// Tries whether the built server gets back the memory of calls that have ended.
import random
import tasks
import ./driver {
  Server, controllers, next_each, route_each, route_lines, small_table, start_server,
}

fn main() {
  take_turns()
  turn_over_short_ids()

  // Each of these waits half a minute for its server to pack the calls.
  _ = tasks.all(load_after_two_peaks, turn_over_long_ids_and_load)
}

fn take_turns() {
  server = start_server(small_table, "100M")
  ids = List.filled_by(100_000, call => "c{call}")
  for name in controllers {
    var client = server.sign_in(name)
    client.expect_replies(route_each(ids), "TRY a")
    client.end_each(ids)
  }

  for name in controllers { server.expect_reply(route_each(["last"])[0], "TRY a", name) }
  server.stop()
}

fn load_after_two_peaks() {
  server = start_server(small_table, "100M")
  larger = small_table + route_lines(60_000)
  server.expect_load(larger)
  server.expect_load(small_table)

  var east = server.sign_in("east"), west = server.sign_in("west")
  first = east.fill()
  east.end_each(first)
  second = west.fill()
  west.end_each(second)
  if 10 * second.size < 9 * first.size { panic("west had less room than east") }
  server.load_within_a_minute(larger)
  server.stop()
}

fn turn_over_short_ids() {
  server = start_server(small_table, "100M")
  _ = turn_over(server, id_size: 8)
  server.stop()
}

fn turn_over_long_ids_and_load() {
  server = start_server(small_table, "100M", number: 1)
  load_beside_survivors(server, turn_over(server, id_size: 256))
  server.stop()
}

// Keeps the server full, while drawn controllers end calls and others open as many. However many
// calls end, and whichever they are, any controller can open that many at once. Returns each
// controller's open calls.
fn turn_over(server: Server, id_size: Size) -> List<List<Text>> {
  var clients = controllers.map(name => server.sign_in(name)), rng = random.new(id_size)
  var open = controllers.map(_ => List<Text>())
  open[0] = clients[0].fill(id_size)
  for turn in 0..20 {
    from = open.find_max_by(ids => ids.size) else panic("there are five controllers")
    to = rng.below(controllers.size)
    count = max(1, open[from].size / [1, 2, 3, 10, 1000, 1_000_000][rng.below(6)])
    rng.shuffle(edit open[from])
    clients[from].end_each(open[from].split_off(open[from].size - count))

    ids = List.filled_by(count, at => "{10 + turn}{at.zero_pad(id_size - 2)}")
    clients[to].expect_replies(route_each(ids), "TRY a")
    open[to].append(ids)
  }

  open
}

// A scattered tenth of the calls stay open, and mustn't hold on to the others' room.
fn load_beside_survivors(server: Server, take open: List<List<Text>>) {
  var rng = random.new(1)
  for at, edit ids in open {
    rng.shuffle(edit ids)
    var client = server.sign_in(controllers[at])
    client.end_each(ids.split_off(ids.size / 10))
  }

  server.load_within_a_minute(small_table + route_lines(120_000))
  for at, ids in open {
    var client = server.sign_in(controllers[at])
    client.expect_replies(next_each(ids), "TRY b")
  }
}
