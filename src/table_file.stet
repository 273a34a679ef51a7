// Reads the file in which staff write the routing table. README.md gives its format.
import io
import settings
import ./routing { Entry, Table }
import ./time_rule { TimeRule }

const max_file_size = 256 << 20

table Problem  | explanation: Literal {
  unknown_line | "expected `route PREFIX DAYS@START-END GROUP...`"
  bad_prefix   | "a prefix is `default`, or up to 64 of 0-9 * # with an optional + first"
  bad_rule     | "a time rule is like `mon-fri,sun@22:00-06:00`, and its two times differ"
}

data BadLine { number: Int, problem: Problem }

pub fn load(path: Path) -> Table {
  text = io.read_text(path, max_file_size)
  parse(text) catch e {
    fail settings.invalid("--table", "line {e.number}: {e.problem.explanation}")
  }
}

pub fn parse(text: Str) -> Table {
  var routes = Table.new()
  for index, line in text.lines() {
    number = index + 1
    if line.is_blank() or line.trim_start().starts_with("#") { continue }
    routes.add(parse_entry(line.words().list(), number) catch problem {
      fail BadLine { number, problem }
    })
  }

  routes
}

fn parse_entry(words: [Str], line: Int) -> Entry {
  ["route", prefix, rule, _, ..] = words else fail Problem.unknown_line
  Entry {
    prefix: parse_prefix(prefix),
    rule: TimeRule.parse(rule) else fail Problem.bad_rule,
    groups: words[3..].map(name => Text(name)),
    line,
  }
}

fn parse_prefix(word: Str) -> routing.Digits {
  if word == "default" { return "" }
  routing.parse_digits(word) else fail Problem.bad_prefix
}
