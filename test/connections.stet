// Tries the built server with controllers that leak connections.
import io
import tasks
import ./driver {
  Client, expect_staff_reply, noon, sign_in, small_table, start_server, stop_server,
}

fn main() {
  io.save("routes.txt", small_table)
  outlast_two_leaks()
}

// Signs in on one connection after another, until the server is full.
fn leak(name: Str) -> List<Client> {
  var held = List<Client>()
  loop {
    var client = driver.connect()
    match client.hello(name) {
      "OK" => held.push(client)
      "ERR full" => return held
      else => panic("{name}'s HELLO was neither taken nor refused as full")
    }
  }
}

// With 256 file descriptors, the server has 160 connections.
fn outlast_two_leaks() {
  server = start_server("1G", "ulimit -n 256; ")
  var east = leak("east"), west = leak("west")
  if east.size < 80 or west.is_empty() { panic("east holds {east.size}, and west {west.size}") }
  expect_staff_reply("BLOCK a", "OK")
  for at, edit client in east { client.expect_replies(["ROUTE c{at} 44 {noon}"], "TRY b") }
  for at, edit client in west { client.expect_replies(["ROUTE c{at} 44 {noon}"], "TRY b") }

  east.clear()
  _ = tasks.sleep(500ms)
  _ = sign_in("east")
  stop_server(server)
}
