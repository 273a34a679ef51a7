// Tries the built server with controllers that leak connections.
import random
import tasks
import ./driver {
  Client, Server, controllers, group_lines, group_names, noon, second_token, small_table,
  start_server,
}

fn main() {
  outlast_two_leaks()
  leak_with_two_tokens()
  leak_with_little_memory()
  for descriptors in [32, 67, 256] { outlast_drawn_leaks(descriptors) }
  leak_on_a_full_server()
}

// Signs in on one connection after another, until the server is full.
fn leak(server: Server, name: Str) -> List<Client> {
  var held = List<Client>()
  loop {
    var client = server.connect()
    match client.hello(name) {
      "OK" => held.push(client)
      "ERR full" => return held
      else => panic("{name}'s HELLO was neither taken nor refused as full")
    }
  }
}

// With 256 file descriptors, the server has 160 connections.
fn outlast_two_leaks() {
  server = start_server(small_table, "1G", "ulimit -n 256; ")
  var east = leak(server, "east"), west = leak(server, "west")
  if east.size < 80 or west.is_empty() { panic("east holds {east.size}, and west {west.size}") }
  server.expect_staff_reply("BLOCK a", "OK")
  for at, edit client in east { client.expect_replies(["ROUTE c{at} 44 {noon}"], "TRY b") }
  for at, edit client in west { client.expect_replies(["ROUTE c{at} 44 {noon}"], "TRY b") }

  east.clear()
  _ = tasks.sleep(500ms)
  _ = server.sign_in("east")
  server.stop()
}

// A controller's tokens share its half of the 160 connections, and its calls.
fn leak_with_two_tokens() {
  server = start_server(small_table, "1G", "ulimit -n 256; ")
  var held = List<Client>()
  for _ in 0..40 {
    held.push(server.sign_in("east"))
    var second = server.connect()
    second.expect_replies(["HELLO controller {second_token}"], "OK")
    held.push(second)
  }

  for token in ["secret-token-of-east", second_token] {
    var client = server.connect()
    client.expect_replies(["HELLO controller {token}"], "ERR full")
  }

  held[0].expect_replies(["ROUTE x 44 {noon}"], "TRY a")
  held[1].expect_replies(["NEXT x"], "TRY b")
  server.stop()
}

// The descriptors would allow 704 connections, but 100 MB only allows 400.
fn leak_with_little_memory() {
  server = start_server(small_table, "100M", "ulimit -n 1024; ")
  east = leak(server, "east")
  west = leak(server, "west")
  server.expect_staff_reply("STATUS", "OK out=none")
  if east.size != 200 or west.size != 150 { panic("east holds {east.size}, and west {west.size}") }
  server.stop()
}

// Drawn controllers leak on several connections at once, or close all that they hold. Whatever they
// hold, staff can sign in, and so can a controller that only has one other to compete with.
fn outlast_drawn_leaks(descriptors: Int) {
  server = start_server(small_table, "1G", "ulimit -n {descriptors}; ")
  names = controllers[..3]
  var rng = random.new(descriptors), held = names.map(_ => List<Client>())
  for _ in 0..20 {
    who = rng.below(names.size)
    if rng.below(2) == 0 {
      held[who].clear()
    } else {
      for clients in take tasks.map_index(3, _ => leak(server, names[who])) {
        held[who].append(clients)
      }

      if held[who].is_empty() and held.count(clients => not clients.is_empty()) < 2 {
        panic("one controller shut out {names[who]}")
      }
    }

    // The server takes a moment to see that a connection has closed.
    _ = tasks.sleep(100ms)
    server.expect_staff_reply("BLOCK a", "OK")
    for edit clients in held {
      for edit client in clients { client.expect_replies(["END c"], "OK") }
    }
  }

  server.stop()
}

// Calls with a long list take all the memory that they may, and then two controllers take all the
// connections that they may, and use them.
fn leak_on_a_full_server() {
  list = group_names(63)
  groups = group_lines(list)
  server = start_server("{small_table}{groups}route 44 daily@00:00-24:00 a {list.join(" ")}", "16M")
  var north = server.sign_in("north")
  north.expect_replies(["ROUTE short 33 {noon}"], "TRY a")
  ids = north.fill()
  while not north.ask_all(ids.map(id => "NEXT {id}")).has("REJECT 42 congestion") {}

  var held = leak(server, "east")
  held.append(leak(server, "west"))
  tasks.each(
    edit held,
    (_, client) => client.expect_replies(List.filled(1000, Text("END c")), "OK"),
  )
  server.expect_staff_reply("BLOCK b", "OK")
  north.expect_replies(["NEXT short 41"], "TRY c")
  north.end_each(ids)
  server.stop()
}
