fn problem_with(line: Str) -> Problem? {
  _ = parse("# Leased lines\r\n\r\ngroup direct 30 per 1s\r\n{line}") catch e {
    expect e.number == 4
    return e.problem
  }

  none
}

expect problem_with("  route\t+44  sat,sun@00:00-24:00  direct ") is none
expect problem_with(each("group cheap 0 per 1ms", "group cheap 1000000000 per 24h")) is none

expect problem_with(each("hello", "group cheap 5", "route 44 daily@00:00-24:00")) == :unknown_line
expect problem_with("group {each("a,b", "é", "a".repeat(33))} 1 per 1s") == :bad_name
expect problem_with("group cheap {each("-1", "1.5", "1000000001")} per 1s") == :bad_attempts
expect problem_with("group cheap 1 per {each("0s", "-1s", "25h", "10")}") == :bad_period
expect problem_with("group cheap 1 per 1s {each("#", "pause 3 for 2s")}") == :unknown_line
expect problem_with("group cheap 1 per 1s suspend {each("0", "1001", "x")} for 2s") == :bad_suspend
expect problem_with("group cheap 1 per 1s suspend 3 for {each("0s", "25h", "2")}") == :bad_suspend
expect problem_with("group cheap 1 per 1s suspend {each("", "3", "3 for 2s x")}") == :bad_suspend
expect problem_with("group direct 1 per 1s") == :declared_twice
expect problem_with("route 4x daily@00:00-24:00 direct") == :bad_prefix
expect problem_with("route 44 daily@08:00-08:00 direct") == :bad_rule
expect problem_with("route 44 daily@00:00-24:00 direct cheap") == :undeclared_group
expect problem_with("route 44 daily@00:00-24:00 direct direct") == :listed_twice
expect problem_with("route 44 daily@00:00-24:00{" direct".repeat(65)}") == :too_many_groups

expect problem_with("route 44 daily@00:00-24:00 direct\t+shorter ") is none
expect problem_with("route 44 daily@00:00-24:00 direct +Shorter") == :undeclared_group
expect problem_with("group cheap 1 per 1s +shorter") == :unknown_line
expect problem_with("route 44 daily@00:00-24:00 +shorter {each("", "+shorter")}") == :bad_shorter

test "`+shorter` doesn't count toward a line's 64 groups" {
  names = List.filled_by(65, number => "g{number}")
  start = names.map(name => "group {name} 1 per 1s\n").join("") + "route 44 daily@00:00-24:00"
  _ = parse("{start} {names[..64].join(" ")} +shorter")
  expect parse("{start} {names.join(" ")} +shorter") fails BadLine {
    number: 66,
    problem: :too_many_groups,
  }
}

expect problem_with("# London\rroute 4420 daily@00:00-24:00 direct") == :bad_line_ending

test "a group's limit is read" {
  routes = parse("group direct 30 per 1m30s")
  expect routes.groups.get("direct")?.limit is some(WindowLimit { n: 30, per, .. }) and per == 90s
  expect routes.groups["direct"].suspend is none
}

test "a group's line may end with a rule for suspending it" {
  (failures, pause) = each((1, 1ms), (1000, 24h))
  routes = parse("group direct 30 per 1s suspend {failures} for {pause.ms()}ms")
  expect routes.groups["direct"].suspend == SuspendRule { failures, pause }
}

table Ending | bytes: Str {
  lf         | "\n"
  crlf       | "\r\n"
  cr         | "\r"
}

data DrawnLine { is_comment: Bool, ending: Ending }

test "a table is read whole or refused, however its lines end" (lines: List<DrawnLine>) {
  var text = ""
  for at, line in lines {
    text.add(if line.is_comment { "# a comment" } else { "group g{at} 1 per 1s" })
    text.add(line.ending.bytes)
  }

  routes = parse(text) catch _ {
    expect lines.any(line => line.ending is :cr)
    return
  }

  expect routes.groups.size == lines.count(line => not line.is_comment)
}

test "no line makes the reader panic" (first: Text, second: Text, third: Text) {
  _ = parse("group {first} {second} per {third}") catch _ { Table.new() }
  _ = parse("group a 1 per 1s suspend {first} {second} {third}") catch _ { Table.new() }
  _ = parse("group direct 1 per 1s\nroute {first} {second} {third}") catch _ { Table.new() }
}
