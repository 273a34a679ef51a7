// Tries the built server with what a simulation can't show: real sockets, signals and size.
import codec
import sha256
import tasks
import ./driver { group_lines, group_names, noon, route_lines, start_server }

const groups = """
  group direct 5000 per 24h
  group cheap 20000 per 24h
  group backup 1000000000 per 1s
  group fiber 1000000000 per 1s

  """

fn table_of(prefixes: Size, list: Str) -> Text {
  groups + route_lines(prefixes, list, first: 10_000_000)
}

fn main() {
  route_through_a_large_table()
  lengthen_a_busy_period()
  load_a_table_while_starting()
  suspend_a_dead_group()
  list_a_million_groups()
  go_through_every_shorter_prefix()
}

// A hundred connections open 200,000 calls on a million prefixes, and then the table is replaced.
fn route_through_a_large_table() {
  server = start_server(table_of(1_000_000, "direct cheap backup"), "4G")
  parts = tasks.map_index(100, client => {
    requests =
      List.filled_by(2000, call => "ROUTE {client}-{call} {10_000_000 + call * 499}5 {noon}")
    server.ask_all(requests)
  })

  replies = parts.flat_map(part => part)
  for (group, expected) in [("direct", 5000), ("cheap", 20_000), ("backup", 175_000)] {
    if replies.count(reply => reply == "TRY {group}") != expected {
      panic("{group}'s count is wrong")
    }
  }

  // This call is the last, so it has overflowed to the end of its list.
  server.expect_reply("ROUTE old 100000005 {noon}", "TRY backup")
  server.expect_load(table_of(1_000_000, "fiber"))
  server.expect_reply("ROUTE new 100000005 {noon}", "TRY fiber")
  server.expect_reply("NEXT old", "REJECT 34 exhausted")
  server.stop()
}

// 300,000 attempts have each left their period of a millisecond, and then count again.
fn lengthen_a_busy_period() {
  route = "route default daily@00:00-24:00 busy\n"
  server = start_server("group busy 1000000000 per 1ms\n{route}", "1G")
  before = server.ask_all(List.filled_by(300_000, call => "ROUTE a{call} 44 {noon}"))

  server.expect_load("group busy 300100 per 24h\n{route}")
  after = server.ask_all(List.filled_by(200, call => "ROUTE b{call} 44 {noon}"))
  if (before + after).count(reply => reply == "TRY busy") != 300_100 {
    panic("a longer period didn't count every attempt")
  }

  server.stop()
}

// The first table comes through a pipe, so the server is still reading it when staff load another.
fn load_a_table_while_starting() {
  staff = "mv routes.txt next.txt; mkfifo routes.txt; "
    + "(mv next.txt routes.txt; kill -HUP $$; echo '# no routes') >routes.txt & "
  server = start_server(table_of(1, "fiber"), "100M", staff)
  if not server.await_load() { panic("the second table was refused") }
  server.expect_reply("ROUTE first 100000005 {noon}", "TRY fiber")
  server.stop()
}

// The most failures that a rule can ask for suspend a group, and the calls after them pass it by.
fn suspend_a_dead_group() {
  rules = "group dead 5000 per 1h suspend 1000 for 24h\nroute default daily@00:00-24:00 dead fiber"
  server = start_server("{groups}{rules}", "100M")
  replies = server.ask_all(
    List
      .filled_by(10_000, call => ["ROUTE {call} 44 {noon}", "END {call} 41"])
      .flat_map(pair => pair)
  )
  if replies.count(reply => reply == "TRY dead") != 1000 { panic("a dead group wasn't suspended") }
  server.expect_staff_reply(
    "STATUS dead",
    "OK group=dead state=suspended used=1000 limit=5000 failures=1000",
  )
  server.stop()
}

fn list_a_million_groups() {
  names = group_names(1_000_000)
  server = start_server(group_lines(names, "0 per 1h"), "1G")
  server.expect_staff_reply(
    "STATUS",
    "OK out={names.sorted().map(name => "{name}:closed").join(",")}",
  )
  server.stop()
}

// The longest number has 65 entries, each with 64 groups of its own that take one attempt.
fn go_through_every_shorter_prefix() {
  digits = "1".repeat(64)
  names = List.filled_by(65 * 64, number => number.zero_pad(32))
  var text = group_lines(names, "1 per 24h"), entries = List<Text>()
  for at, list in names.chunks(64) {
    prefix = if at == 64 { "default" } else { digits[at..] }
    text.add("route {prefix} daily@00:00-24:00 {list.join(" ")} +shorter\n")
    entries.push(
      "line={names.size + 1 + at} prefix={prefix} rule=daily@00:00-24:00 groups={list.join(",")}"
    )
  }

  server = start_server(text, "100M")
  replies = server.ask_all(["ROUTE a {digits} {noon}"] + List.filled(names.size, Text("NEXT a 41")))
  if replies != names.map(name => "TRY {name}") + ["REJECT 34 exhausted"] {
    panic("a call wasn't offered every entry's groups in order")
  }

  server.expect_reply("ROUTE b {digits} {noon}", "REJECT 34 exhausted")
  found = "OK table={codec.hex(sha256.sha256(text)).first_bytes(8)} {entries.join(" then ")}"
  server.expect_staff_reply("LOOKUP {digits} {noon}", found)
  for (id, verdict) in [("a", "offered:41"), ("b", "window_spent")] {
    steps = names.map(name => "{name}:{verdict}").join(",")
    server.expect_staff_reply("WHY east {id}", "{found} local_time=fri@12:00 steps={steps}")
  }

  server.stop()
}
