import ./table_file

// With two keys and a few hours, generated entries often overlap.
type Hour = Int where 0 <= it <= 3
type Keys = List<Bool> where it.size <= 3
data Row { prefix: Keys, is_weekend: Bool, start: Hour, end: Hour, goes_on: Bool }

fn dialed(keys: [Bool]) -> Text {
  keys.map(is_one => if is_one { "1" } else { "2" }).join("")
}

// Walks the clock from the rule's start to its end.
fn model_covers(row: Row, is_weekend: Bool, hour: Hour) -> Bool {
  var walked = Int(row.start)
  while walked != row.end {
    if walked == hour { return row.is_weekend == is_weekend }
    walked = (walked + 1) % 24
  }

  false
}

test "a table's file chooses as a scan of every line does" (
  drawn: List<Row>,
  number: Keys,
  hour: Hour,
) {
  is_weekend = each(false, true)
  rows = drawn.filter(row => row.start != row.end)
  var text = "group direct 1 per 1s\n"
  for row in rows {
    prefix = if row.prefix.is_empty() { "default" } else { dialed(row.prefix) }
    days = if row.is_weekend { "sat,sun" } else { "mon-fri" }
    ending = if row.goes_on { " +shorter" } else { "" }
    text.add("route {prefix} {days}@0{row.start}:00-0{row.end}:00 direct{ending}\n")
  }

  var lines = List<Int>(), too_long = number.size + 1
  loop {
    var best: Int? = none, best_size = -1
    for index, row in rows {
      is_match = number.first_items(row.prefix.size) == row.prefix[..]
      if is_match
          and model_covers(row, is_weekend, hour)
          and best_size < row.prefix.size < too_long {
        best = index
        best_size = row.prefix.size
      }
    }

    chosen = best else break
    lines.push(chosen + 2)
    if not rows[chosen].goes_on { break }
    too_long = best_size
  }

  at = LocalTime { day: if is_weekend { :sun } else { :tue }, minute: hour * 60 }
  chain = table_file.parse(text).choose(dialed(number), at)
  expect (chain?.map(entry => entry.line) else []) == lines
}

expect parse_digits(each("0", "+4420", "*21#", "9".repeat(64))) is not none
expect parse_digits(each("", "+", "default", "4+4", "++4", "44a", "٤٤", "9".repeat(65))) is none

expect parse_prefix(each("0", "+", "+4420", "*21#", "9".repeat(64))) is not none
expect parse_prefix(each("", "4+4", "++4", "44a", "٤٤", "9".repeat(65))) is none
expect parse_prefix("default") == ""
