// Fills the built server with calls, and then has their groups fail.
import ./driver {
  Client, group_lines, group_names, next_each, noon, route_each, route_lines, small_table,
  start_server,
}

const congestion = "REJECT 42 congestion"

// An open call, and how far down its route's list it is.
data Call { id: Text, route: Size = 0, offers: Size = 1 }

fn main() {
  survive_a_shortage_of_memory()
  fail_a_short_list()
  fail_a_long_list()
  fail_the_longest_short_list()
  for (size, routes, waves) in [(8, 1500, 8), (9, 1, 2), (64, 200, 2)] {
    wear_out(size, routes, waves)
  }
}

// Neither a table that doesn't fit nor too many calls may cost a call that's in progress.
fn survive_a_shortage_of_memory() {
  server = start_server(small_table, "100M")
  server.expect_reply("ROUTE first 44 {noon}", "TRY a")

  is_loaded = server.load(small_table + route_lines(500_000, "c", first: 10_000_000))
  if is_loaded or not server.read_log().contains("its load was stopped") {
    panic("a table that doesn't fit wasn't stopped as it was read")
  }

  server.expect_reply("NEXT first", "TRY b")

  replies = server.ask_all(route_each(List.filled_by(300_000, call => call.zero_pad(256))))
  if replies.first() != "TRY a" or replies.last() != congestion {
    panic("calls weren't routed until memory was full, and then rejected")
  }

  server.expect_reply("NEXT first", "TRY c")
  server.stop()
}

fn fail_a_short_list() {
  server = start_server(small_table, "100M")
  var east = server.sign_in("east"), west = server.sign_in("west")
  west.expect_replies(route_each(["w"]), "TRY a")
  ids = east.fill()
  if ids.size < 150_000 { panic("only {ids.size} calls fit") }
  for reply in ["TRY b", "TRY c", "REJECT 34 exhausted"] {
    east.expect_replies(next_each(ids), reply)
  }

  west.expect_replies(next_each(["w"]), "TRY b")
  server.stop()
}

// Its first group is a.
fn list_of(size: Size) -> List<Text> { [Text("a")] + group_names(size - 1, first: 1) }

// Sends NEXT for every call. Each must get the next group of its route's list, unless it's
// congested. Returns how many were.
fn fail_calls(edit client: Client, edit calls: List<Call>, lists: [List<Text>]) -> Int {
  var congested = 0
  for at, reply in client.ask_all(next_each(calls.map(call => call.id))) {
    edit call = calls[at]
    if reply == congestion {
      congested += 1
    } else if lists[call.route].get(call.offers) is some(group) and reply == "TRY {group}" {
      call.offers += 1
    } else {
      panic("after {call.offers} offers, a call got {reply}")
    }
  }

  congested
}

// The calls all fail eight times, and then go on failing until some have no room to go further.
fn fail_a_long_list() {
  list = list_of(64)
  lists = [list]
  server =
    start_server("{group_lines(list)}route default daily@00:00-24:00 {list.join(" ")}", "100M")
  var east = server.sign_in("east")
  ids = east.fill()
  var calls = ids.map(id => Call { id })
  for _ in 0..8 { _ = fail_calls(edit east, edit calls, lists) }
  while fail_calls(edit east, edit calls, lists) == 0 {}
  east.end_each(ids)
  server.stop()
}

// Calls with a long list take all the room that they can, and those with eight groups still get
// all.
fn fail_the_longest_short_list() {
  list = list_of(64)
  lists = [list]
  routes = "{group_lines(list)}route 44 daily@00:00-24:00 {list[..8].join(" ")}\n"
    + "route 33 daily@00:00-24:00 {list.join(" ")}"
  server = start_server(routes, "32M")
  var east = server.sign_in("east"), west = server.sign_in("west")
  long = List.filled_by(35_000, call => "c{call}")
  west.expect_replies(long.map(id => "ROUTE {id} 33 {noon}"), "TRY a")
  short = east.fill()

  var calls = long.map(id => Call { id })
  while fail_calls(edit west, edit calls, lists) == 0 {}
  for group in list[1..8] { east.expect_replies(next_each(short), "TRY {group}") }
  east.expect_replies(next_each(short), "REJECT 34 exhausted")
  server.stop()
}

// Each route has groups of its own, whose counts grow with every wave of calls, and so do the
// calls' steps. Whichever fills the memory, each request gets one of the replies that README.md
// allows.
fn wear_out(size: Size, routes: Size, waves: Size) {
  lists = List.filled_by(routes, route => List.filled_by(size, at => "g{route}-{at}"))
  var text = ""
  for route, list in lists {
    text.add("{group_lines(list)}route {10_000 + route} daily@00:00-24:00 {list.join(" ")}\n")
  }

  server = start_server(text, "16M")
  var east = server.sign_in("east"), ann = server.sign_in("ann")
  for _ in 0..waves {
    var calls = List<Call>()
    replies =
      east.ask_all(List.filled_by(24_000, call => "ROUTE c{call} {10_000 + call % routes} {noon}"))
    for call, reply in replies {
      if reply == "TRY {lists[call % routes][0]}" {
        calls.push(Call { id: "c{call}", route: call % routes })
      } else if reply != congestion {
        panic("a new call got {reply}")
      }
    }

    for _ in 1..size { _ = fail_calls(edit east, edit calls, lists) }
    if calls.first() is some(call) and not ann.ask("WHY east {call.id}").starts_with("OK ") {
      panic("staff couldn't read an open call")
    }

    east.end_each(calls.map(call => call.id))
  }

  server.stop()
}
