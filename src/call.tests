import ./group_settings { GroupSettings }
import ./routing { Entry }
import ./time_rule { TimeRule }
import ./window_limit { WindowLimit }

fn new_call() -> Call {
  rule = TimeRule { days: [:mon], start: 0, end: 60 }
  entry = Entry {
    prefix: "44",
    rule,
    groups: ["direct", "cheap", "backup"],
    goes_on: false,
    table_id: 0,
    line: 1,
  }

  Call.new([Frozen.of(entry)], LocalTime { day: :mon, minute: 0 })
}

fn groups_of_one_attempt() -> Groups {
  var all = Groups.new(MonotonicTime.distant_past())
  settings = GroupSettings { limit: WindowLimit { n: 1, per: 1s } }
  for name in ["direct", "cheap", "backup"] { _ = all.set(name, settings) }
  all
}

test "a call is offered each group once, even after its window has refilled" {
  now = Clock.monotonic()
  var all = groups_of_one_attempt(), call = new_call()
  expect call.next_group(edit all, now) == "direct"
  expect call.next_group(edit all, now + 1m) == "cheap"
  expect call.next_group(edit all, now + 2m) == "backup"
  expect call.next_group(edit all, now + 3m) is none
  expect call.next_group(edit all, now + 4m) is none
}

test "a call overflows past a spent group, and doesn't go back to it" {
  now = Clock.monotonic()
  var all = groups_of_one_attempt(), first = new_call(), second = new_call()
  expect first.next_group(edit all, now) == "direct"
  expect second.next_group(edit all, now) == "cheap"
  expect second.next_group(edit all, now + 1m) == "backup"
  expect second.next_group(edit all, now + 1m) is none
  expect second.steps.map(step => step.verdict) == [:window_spent, :offered, :offered]
}

test "an offer is reported once, and a rejected call has none to report" {
  now = Clock.monotonic()
  var all = groups_of_one_attempt(), call = new_call()
  expect call.next_group(edit all, now) == "direct"
  expect call.report(41)?.group == "direct"
  expect call.report(38) is none
  expect call.next_group(edit all, now) == "cheap"
  expect call.next_group(edit all, now) == "backup"
  expect call.next_group(edit all, now) is none
  expect call.report(42) is none
  expect call.steps.map(step => step.cause) == [41, none, none]
}
