// Fills the built server with calls, and then has their groups fail.
import io
import ./driver { Client, route_each, sign_in, small_table, start_server, stop_server }

const congestion = "REJECT 42 congestion"

fn main() {
  fail_a_short_list()
  fail_a_long_list()
}

fn next_each(ids: [Text]) -> List<Text> { ids.map(id => "NEXT {id} 41") }

fn fail_a_short_list() {
  io.save("routes.txt", small_table)
  server = start_server("100M")
  var east = sign_in("east"), west = sign_in("west")
  west.expect_replies(route_each(["w"]), "TRY a")
  ids = east.fill()
  if ids.size < 150_000 { panic("only {ids.size} calls fit") }
  for reply in ["TRY b", "TRY c", "REJECT 34 exhausted"] {
    east.expect_replies(next_each(ids), reply)
  }

  west.expect_replies(next_each(["w"]), "TRY b")
  stop_server(server)
}

// Its first group is a.
fn list_of(size: Size) -> List<Text> {
  List.filled_by(size, at => if at == 0 { "a" } else { "g{at}" })
}

fn group_lines(names: [Text]) -> Text {
  names.map(name => "group {name} 1000000000 per 1s\n").join("")
}

// Sends NEXT for every call. Each must get the next group of the list, unless it's congested.
// Returns how many were.
fn fail_calls(edit client: Client, ids: [Text], list: [Text], edit offered: List<Int>) -> Int {
  var congested = 0
  for at, reply in client.ask_all(next_each(ids)) {
    if reply == congestion {
      congested += 1
    } else if list.get(offered[at]) is some(group) and reply == "TRY {group}" {
      offered[at] += 1
    } else {
      panic("after {offered[at]} offers, a call got {reply}")
    }
  }

  congested
}

// The ticket asks for eight rounds, and it takes more than that to run out of room.
fn fail_a_long_list() {
  list = list_of(64)
  io.save("routes.txt", "{group_lines(list)}route default daily@00:00-24:00 {list.join(" ")}")
  server = start_server("100M")
  var east = sign_in("east")
  ids = east.fill()
  var offered = List.filled(ids.size, 1)
  for _ in 0..12 { _ = fail_calls(edit east, ids, list, edit offered) }
  east.end_each(ids)
  stop_server(server)
}
