import ./table_file

// With two keys and a few hours, generated entries often overlap.
type Hour = Int where 0 <= it <= 3
type Keys = List<Bool> where it.size <= 3
data Row { prefix: Keys, is_weekend: Bool, start: Hour, end: Hour }

fn dialed(keys: [Bool]) -> Text {
  keys.map(is_one => if is_one { "1" } else { "2" }).join("")
}

// Walks the clock from the rule's start to its end.
fn model_covers(row: Row, is_weekend: Bool, hour: Hour) -> Bool {
  var walked = Int(row.start)
  while walked != row.end {
    if walked == hour { return row.is_weekend == is_weekend }
    walked = (walked + 1) % 24
  }

  false
}

test "a table's file chooses as a scan of every line does" (
  drawn: List<Row>,
  number: Keys,
  hour: Hour,
) {
  is_weekend = each(false, true)
  rows = drawn.filter(row => row.start != row.end)
  var text = "group direct 1 per 1s\n", best_line: Int? = none, best_size = -1
  for index, row in rows {
    prefix = if row.prefix.is_empty() { "default" } else { dialed(row.prefix) }
    days = if row.is_weekend { "sat,sun" } else { "mon-fri" }
    text.add("route {prefix} {days}@0{row.start}:00-0{row.end}:00 direct\n")

    is_match = number.first_items(row.prefix.size) == row.prefix[..]
    if is_match and model_covers(row, is_weekend, hour) and row.prefix.size > best_size {
      best_line = index + 2
      best_size = row.prefix.size
    }
  }

  at = LocalTime { day: if is_weekend { :sun } else { :tue }, minute: hour * 60 }
  expect table_file.parse(text).choose(dialed(number), at)?.line == best_line
}

expect parse_digits(each("0", "+4420", "*21#", "9".repeat(64))) is not none
expect parse_digits(each("", "4+4", "++4", "44a", "٤٤", "9".repeat(65))) is none
