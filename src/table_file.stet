// Reads the file in which staff write the routing table. README.md gives its format.
must only panic explicitly

import cores
import error
import io
import settings
import sha256
import tasks
import time
import ./group_settings { GroupSettings, SuspendRule, max_failures }
import ./routing { Entry, GroupList, MeasuredTable, Table, max_groups_per_entry }
import ./time_rule { TimeRule }
import ./window_limit { WindowLimit, max_attempts, max_period }

const max_file_size = 256 << 20
const max_name_size = 32
const shorter_word = "+shorter"

const name_bytes = ascii_set_where(c => c is 'a'..='z' | 'A'..='Z' | '0'..='9' | '-' | '_' | '.')

table Problem      | explanation: Literal {
  unknown_line     | "expected `group NAME ATTEMPTS per PERIOD` or `route PREFIX DAYS@START-END GROUP...`"
  bad_line_ending  | "a line ends with LF or CR LF, and not with CR alone"
  bad_name         | "a group's name is up to 32 letters, digits, dashes, underscores and dots"
  bad_attempts     | "a group's attempts are a whole number from 0 to a billion"
  bad_period       | "a period is from 1ms to 24h, as in `10s`"
  bad_suspend      | "expected `suspend FAILS for PAUSE`, with FAILS from 1 to 1000 and PAUSE from 1ms to 24h"
  declared_twice   | "this group is already declared"
  bad_prefix       | "a prefix is `default`, or up to 64 of 0-9 * # with an optional + first"
  bad_rule         | "a time rule is like `mon-fri,sun@22:00-06:00`, and its two times differ"
  undeclared_group | "a group has to be declared above the routes that list it"
  listed_twice     | "a route can't list a group twice"
  bad_shorter      | "`+shorter` has to be a route's last word, and follow at least one group"
  too_many_groups  | "a route can list up to 64 groups"
}

data BadLine { number: Int, problem: Problem }

// The load is isolated, so that a table that doesn't fit in memory can't end the server.
pub fn load(path: Path, max_memory: Int = Size.max_items()) -> MeasuredTable {
  limits = tasks.Limits { memory: max_memory }
  tasks.isolated(limits, () => read_and_parse(path)) catch tasks.StopReport(stop) {
    fail settings.invalid("--table", "its load was stopped: {stop}")
  }
}

// A large table is parsed and measured on another thread, so that calls are routed meanwhile.
fn read_and_parse(path: Path) -> MeasuredTable {
  text = io.read_text(path, max_file_size)
  measured = cores.compute(() => parse_and_measure(text)) catch e {
    fail settings.invalid("--table", "line {e.number}: {e.problem.explanation}")
  }

  measured else fail error.other("the table's load was canceled")
}

pub fn parse_and_measure(text: Str) -> MeasuredTable {
  parse(text).measure() else panic("a table holds only what can be measured")
}

pub fn parse(text: Str) -> Table {
  table_id = sha256.sha256(text).be32(0) else panic("a hash has 32 bytes")
  var routes = Table.new()
  for index, line in text.lines() {
    number = index + 1
    if line.trim().has('\r') { fail BadLine { number, problem: :bad_line_ending } }
    if line.is_blank() or line.trim_start().starts_with("#") { continue }
    add_line(edit routes, line.words().list(), table_id, number) catch problem {
      fail BadLine { number, problem }
    }
  }

  routes
}

fn add_line(edit routes: Table, words: [Str], table_id: u32, line: Int) {
  match words {
    ["group", name, attempts, "per", period, ..] if words.size == 5 or words[5] == "suspend" => {
      if name.size > max_name_size or not name.bytes.all(byte => name_bytes.has(byte)) {
        fail Problem.bad_name
      }

      if routes.groups.has(name) { fail Problem.declared_twice }
      limit = parse_limit(attempts, period)
      routes.add_group(name, GroupSettings { limit, suspend: parse_suspend(words[5..]) })
    }
    ["route", prefix, rule, _, ..] => {
      goes_on = words.size > 4 and words.last() == shorter_word
      entry = Entry {
        prefix: routing.parse_prefix(prefix) else fail Problem.bad_prefix,
        rule: TimeRule.parse(rule) else fail Problem.bad_rule,
        groups: parse_groups(routes, if goes_on { words[3..words.size - 1] } else { words[3..] }),
        goes_on,
        table_id,
        line,
      }

      routes.add_entry(entry)
    }
    else => fail Problem.unknown_line
  }
}

fn parse_limit(attempts: Str, period: Str) -> WindowLimit {
  n = attempts.to_int() else fail Problem.bad_attempts
  if not 0 <= n <= max_attempts { fail Problem.bad_attempts }
  per = parse_period(period) else fail Problem.bad_period
  WindowLimit { n, per }
}

fn parse_suspend(words: [Str]) -> SuspendRule? {
  if words.is_empty() { return none }
  ["suspend", count, "for", period] = words else fail Problem.bad_suspend
  failures = count.to_int() else fail Problem.bad_suspend
  if not 1 <= failures <= max_failures { fail Problem.bad_suspend }
  pause = parse_period(period) else fail Problem.bad_suspend
  SuspendRule { failures, pause }
}

fn parse_period(word: Str) -> Duration? {
  period = try time.parse_duration(word)
  if 1ms <= period <= max_period { period } else { none }
}

fn parse_groups(routes: Table, names: [Str]) -> GroupList {
  if names.has(shorter_word) { fail Problem.bad_shorter }
  if names.size > max_groups_per_entry { fail Problem.too_many_groups }
  if not names.all(name => routes.groups.has(name)) { fail Problem.undeclared_group }
  GroupList.of(names.map(name => Text(name))) else fail Problem.listed_twice
}
