// Call storms, as the far networks see them.
import sim
import tasks
import ./selector { Selector }
import ./table_file

const storm_table = """
  group direct 3 per 1s
  group cheap 5 per 2500ms
  group backup 1 per 300ms
  route 44 daily@00:00-24:00 direct cheap backup
  route 33 daily@00:00-24:00 backup direct
  """

data Attempt { group: Text, call: Text, at: MonotonicTime }

// A group's limit from the time when `first_attempt` attempts had been made to any group.
data Lease { group: Text, n: Int, per: Duration, first_attempt: Size }
type Attempts { received: List<Attempt> = [], leases: List<Lease> = [] }

fn Attempts.receive(edit self, take attempt: Attempt) { @received.push(attempt) }
fn Attempts.all(self) -> List<Attempt> { @received }

// The most attempts that the group has received in any period of this length.
fn Attempts.busiest(self, group: Str, period: Duration) -> Int {
  times = @received.filter(attempt => attempt.group == group).map(attempt => attempt.at)
  times.map(start => times.count(at => start <= at < start + period)).max() else 0
}

fn Attempts.agree(edit self, group: Str, n: Int, per: Duration) {
  @leases.push(Lease { group, n, per, first_attempt: @received.size })
}

// How many more attempts the lease in force had room for, just after this one.
fn Attempts.room_after(self, index: Size) -> Int {
  attempt = @received[index]
  lease = @leases.last_where(each => each.group == attempt.group and each.first_attempt <= index)
    else panic("a group has no lease")
  lease.n - @received[..index + 1].count(earlier => {
    earlier.group == attempt.group and attempt.at - earlier.at < lease.per
  })
}

fn Attempts.least_room(self) -> Int {
  List.filled_by(@received.size, index => @room_after(index)).min() else 0
}

shared port FarNetworks = Attempts { receive, all, busiest, agree, least_room }

with Shared = Selector.new(
  table_file.parse_and_measure(storm_table),
  max_calls: 100,
  counted_since: MonotonicTime.distant_past(),
),
  FarNetworks = Attempts {}

fn no_group_is_flooded() -> Bool {
  FarNetworks.busiest("direct", 1s) <= 3
    and FarNetworks.busiest("cheap", 2500ms) <= 5
    and FarNetworks.busiest("backup", 300ms) <= 1
}

// Carries out requests with no network. Ann is staff, and everyone else is a controller.
pub fn run_lines(name: Str, lines: Str) -> Text {
  caller = Caller { role: if name == "ann" { :staff } else { :controller }, name }
  lines.lines()
    .map(line => run(caller, protocol.parse(line) catch _ { panic("a bad request") }))
    .join("\n")
}

fn ask(line: Str) -> Text { run_lines("east", line) }
fn ask_staff(line: Str) -> Text { run_lines("ann", line) }

// Every group fails the call, so it goes on until it's rejected.
fn place_call(id: Str) {
  var reply = ask("ROUTE {id} {sim.one_of(["44", "33"])}1 2027-01-08T12:00:00Z")
  while reply.strip_prefix("TRY ") is some(group) {
    FarNetworks.receive(Attempt { group, call: id, at: Clock.monotonic() })
    _ = tasks.sleep(50ms * Sim.below(8))
    reply = ask("NEXT {id}")
  }

  expect reply == "REJECT 34 exhausted"
}

// Staff swap the two lists, let both go on to one that repeats their groups, and swap them back.
fn load_tables() {
  swapped = storm_table.replace("44", "x").replace("33", "44").replace("x", "33")
  chained = storm_table
      .replace("cheap backup", "+shorter")
      .replace("backup direct", "backup +shorter")
    + "\nroute default daily@00:00-24:00 backup cheap direct"
  for text in [swapped, chained, storm_table, chained, swapped] {
    _ = tasks.sleep(250ms * Sim.below(8))
    _ = Shared.load(table_file.parse_and_measure(text))
  }
}

fn place_calls() {
  _ = tasks.map_index(6, controller => {
    for number in 0..6 {
      place_call("c{controller}-{number}")
      _ = tasks.sleep(100ms * Sim.below(8))
    }
  })
}

test "in a call storm, no group is flooded, and no call reaches a group twice" {
  _ = always(
    no_group_is_flooded,
    () => simulate(only: [], () => tasks.all(place_calls, load_tables)),
  )

  attempts = FarNetworks.all()
  expect Set.of(attempts.map(attempt => (attempt.call, attempt.group))).size == attempts.size

  // The storm did reach the limits.
  expect FarNetworks.busiest("direct", 1s) == 3
  expect FarNetworks.busiest("backup", 300ms) == 1
}

// Staff give every group a new limit and period, which may be lower than what it has just taken.
fn change_limits() {
  var text = ""
  for group in ["direct", "cheap", "backup"] {
    (n, per) = (Sim.below(6), 400ms * (1 + Sim.below(6)))
    text.add("group {group} {n} per {per.ms()}ms\n")
    FarNetworks.agree(group, n, per)
  }

  for line in storm_table.lines()[3..] { text.add("{line}\n") }
  _ = Shared.load(table_file.parse_and_measure(text))
}

fn keep_changing_limits() {
  for _ in 0..8 {
    _ = tasks.sleep(150ms * (1 + Sim.below(8)))
    change_limits()
  }
}

test "in a call storm, no group is flooded while loads change its limit and period" {
  for (group, n, per) in [("direct", 3, 1s), ("cheap", 5, 2500ms), ("backup", 1, 300ms)] {
    FarNetworks.agree(group, n, per)
  }

  _ = always(
    () => FarNetworks.least_room() >= 0,
    () => simulate(only: [], () => tasks.all(place_calls, keep_changing_limits)),
  )

  attempts = FarNetworks.all()
  expect Set.of(attempts.map(attempt => (attempt.call, attempt.group))).size == attempts.size

  // The storm did reach a limit.
  expect attempts.size > 0 and FarNetworks.least_room() == 0
}

fn new_call(id: Str) -> Text { ask("ROUTE {id} 44 2027-01-08T12:00:00Z") }

// A scene's replies take 100 ms each, so this asks the commands directly.
test "a suspended group gets one trial in each pause, to the millisecond" {
  sim.set_max_delay(0ms)
  _ = Shared.load(table_file.parse_and_measure("""
    group direct 100 per 1h suspend 3 for 2s
    group backup 100 per 1h
    route default daily@00:00-24:00 direct backup
    """))
  for id in ["a", "b", "c"] { expect new_call(id) == "TRY direct" }
  for id in ["a", "b", "c"] {
    _ = tasks.sleep(300ms)
    expect ask("END {id} 41") == "OK"
  }

  zero = Clock.monotonic()
  sleep_until(zero + 1999ms)
  expect new_call("d") == "TRY backup"
  sleep_until(zero + 2000ms)
  expect new_call("t") == "TRY direct"
  for id in ["e", "f", "g", "h"] { expect new_call(id) == "TRY backup" }

  sleep_until(zero + 3000ms)
  expect ask("NEXT t 41") == "TRY backup"
  expect ask_staff("STATUS direct").ends_with(" state=suspended used=4 limit=100 failures=4")
  sleep_until(zero + 3999ms)
  expect new_call("i") == "TRY backup"
  sleep_until(zero + 4000ms)
  expect new_call("u") == "TRY direct"

  expect ask("END u 17") == "OK"
  expect ask_staff("STATUS direct").ends_with(" state=open used=5 limit=100 failures=0")
  for id in ["j", "k"] { expect new_call(id) == "TRY direct" }
}

fn sleep_until(time: MonotonicTime) {
  _ = tasks.sleep(time - Clock.monotonic())
  expect Clock.monotonic() == time
}

// The call fails after a while, and two connections each report that.
fn fail_call(id: Str) {
  if new_call(id) == "TRY direct" {
    FarNetworks.receive(Attempt { group: "direct", call: id, at: Clock.monotonic() })
  }

  _ = tasks.map(["NEXT", "END"], command => {
    _ = tasks.sleep(200ms * Sim.below(8))
    ask("{command} {id} 41")
  })
}

fn load_dead_group(failures: Int) {
  text = "group direct 100 per 1h suspend {failures} for 1s\nroute 44 daily@00:00-24:00 direct"
  _ = Shared.load(table_file.parse_and_measure(text))
}

test "in a call storm, a dead group gets one trial in each pause, and each counts once" {
  load_dead_group(1)
  expect new_call("first") == "TRY direct" and ask("END first 41") == "OK"
  _ = always(
    () => FarNetworks.busiest("direct", 1s) <= 1,
    () => simulate(only: [], () => tasks.map_index(6, controller => {
      for number in 0..6 {
        fail_call("c{controller}-{number}")
        load_dead_group(1 + Sim.below(9))
        _ = tasks.sleep(400ms)
      }
    })),
  )

  offers = 1 + FarNetworks.all().size
  expect offers > 2
  expect ask_staff("STATUS direct")
    .ends_with(" state=suspended used={offers} limit=100 failures={offers}")
}
