// Fills the built server with calls, and then has their groups fail.
import io
import ./driver { Client, noon, route_each, sign_in, small_table, start_server, stop_server }

const congestion = "REJECT 42 congestion"

fn main() {
  fail_a_short_list()
  fail_a_long_list()
  fail_the_longest_short_list()
  for (size, routes, waves) in [(8, 1500, 8), (9, 1, 2), (64, 200, 2)] {
    wear_out(size, routes, waves)
  }
}

fn next_each(ids: [Text]) -> List<Text> { ids.map(id => "NEXT {id} 41") }

fn fail_a_short_list() {
  io.save("routes.txt", small_table)
  server = start_server("100M")
  var east = sign_in("east"), west = sign_in("west")
  west.expect_replies(route_each(["w"]), "TRY a")
  ids = east.fill()
  if ids.size < 150_000 { panic("only {ids.size} calls fit") }
  for reply in ["TRY b", "TRY c", "REJECT 34 exhausted"] {
    east.expect_replies(next_each(ids), reply)
  }

  west.expect_replies(next_each(["w"]), "TRY b")
  stop_server(server)
}

// Its first group is a.
fn list_of(size: Size) -> List<Text> {
  List.filled_by(size, at => if at == 0 { "a" } else { "g{at}" })
}

fn group_lines(names: [Text]) -> Text {
  names.map(name => "group {name} 1000000000 per 1s\n").join("")
}

// Sends NEXT for every call. Each must get the next group of the list, unless it's congested.
// Returns how many were.
fn fail_calls(edit client: Client, ids: [Text], list: [Text], edit offered: List<Int>) -> Int {
  var congested = 0
  for at, reply in client.ask_all(next_each(ids)) {
    if reply == congestion {
      congested += 1
    } else if list.get(offered[at]) is some(group) and reply == "TRY {group}" {
      offered[at] += 1
    } else {
      panic("after {offered[at]} offers, a call got {reply}")
    }
  }

  congested
}

// The ticket asks for eight rounds, and it takes more than that to run out of room.
fn fail_a_long_list() {
  list = list_of(64)
  io.save("routes.txt", "{group_lines(list)}route default daily@00:00-24:00 {list.join(" ")}")
  server = start_server("100M")
  var east = sign_in("east")
  ids = east.fill()
  var offered = List.filled(ids.size, 1)
  for _ in 0..8 { _ = fail_calls(edit east, ids, list, edit offered) }
  while fail_calls(edit east, ids, list, edit offered) == 0 {}
  east.end_each(ids)
  stop_server(server)
}

// Calls with a long list take all the room that they can, and those with eight groups still get
// all.
fn fail_the_longest_short_list() {
  list = list_of(64)
  io.save(
    "routes.txt",
    "{group_lines(list)}route 44 daily@00:00-24:00 {list[..8].join(" ")}\n"
      + "route 33 daily@00:00-24:00 {list.join(" ")}",
  )
  server = start_server("32M")
  var east = sign_in("east"), west = sign_in("west")
  long = List.filled_by(35_000, call => "c{call}")
  west.expect_replies(long.map(id => "ROUTE {id} 33 {noon}"), "TRY a")
  short = east.fill()

  var offered = List.filled(long.size, 1)
  while fail_calls(edit west, long, list, edit offered) == 0 {}
  for group in list[1..8] { east.expect_replies(next_each(short), "TRY {group}") }
  east.expect_replies(next_each(short), "REJECT 34 exhausted")
  stop_server(server)
}

// Each route has groups of its own, whose counts grow with every wave of calls, and so do the
// calls' steps. Whichever fills the memory, each request gets one of the replies that README.md
// allows.
fn wear_out(size: Size, routes: Size, waves: Size) {
  lists = List.filled_by(routes, route => List.filled_by(size, at => "g{route}-{at}"))
  var text = ""
  for route, list in lists {
    text.add("{group_lines(list)}route {10_000 + route} daily@00:00-24:00 {list.join(" ")}\n")
  }

  io.save("routes.txt", text)
  server = start_server("16M")
  var east = sign_in("east"), ann = sign_in("ann")
  for _ in 0..waves {
    var calls = List<(Text, Int)>()  // each one's id and route
    replies =
      east.ask_all(List.filled_by(24_000, call => "ROUTE c{call} {10_000 + call % routes} {noon}"))
    for call, reply in replies {
      if reply == "TRY {lists[call % routes][0]}" {
        calls.push(("c{call}", call % routes))
      } else if reply != congestion {
        panic("a new call got {reply}")
      }
    }

    var offered = List.filled(calls.size, 1)
    for _ in 1..size {
      for at, reply in east.ask_all(calls.map(((id, _)) => "NEXT {id} 41")) {
        if reply == congestion { continue }
        if reply != "TRY {lists[calls[at].1][offered[at]]}" { panic("a call got {reply}") }
        offered[at] += 1
      }
    }

    if calls.first() is some((id, _)) and not ann.ask("WHY east {id}").starts_with("OK ") {
      panic("staff couldn't read an open call")
    }

    east.end_each(calls.map(((id, _)) => id))
  }

  stop_server(server)
}
