// Keeps the built server full, while drawn controllers end calls and others open as many.
import random
import ./driver {
  Server, controllers, next_each, route_each, route_lines, small_table, start_server,
}

fn main() {
  short = start_server(small_table, "100M")
  _ = turn_over(short, id_size: 8)
  short.stop()

  long = start_server(small_table, "100M")
  load_beside_survivors(long, turn_over(long, id_size: 256))
  long.stop()
}

// However many calls end, and whichever they are, any controller can open that many at once.
// Returns each controller's open calls.
fn turn_over(server: Server, id_size: Size) -> List<List<Text>> {
  var clients = controllers.map(name => server.sign_in(name)), rng = random.new(id_size)
  var open = controllers.map(_ => List<Text>())
  open[0] = clients[0].fill(id_size)
  for turn in 0..20 {
    from = open.find_max_by(ids => ids.size) else panic("there are five controllers")
    to = rng.below(controllers.size)
    count = max(1, open[from].size / [1, 2, 3, 10, 1000, 1_000_000][rng.below(6)])
    rng.shuffle(edit open[from])
    clients[from].end_each(open[from].split_off(open[from].size - count))

    ids = List.filled_by(count, at => "{10 + turn}{at.zero_pad(id_size - 2)}")
    clients[to].expect_replies(route_each(ids), "TRY a")
    open[to].append(ids)
  }

  open
}

// A scattered tenth of the calls stay open, and mustn't hold on to the others' room.
fn load_beside_survivors(server: Server, take open: List<List<Text>>) {
  var rng = random.new(1)
  for at, edit ids in open {
    rng.shuffle(edit ids)
    var client = server.sign_in(controllers[at])
    client.end_each(ids.split_off(ids.size / 10))
  }

  server.load_within_a_minute(small_table + route_lines(120_000))
  for at, ids in open {
    var client = server.sign_in(controllers[at])
    client.expect_replies(next_each(ids), "TRY b")
  }
}
