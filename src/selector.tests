import ./table_file

const noon = LocalTime { day: :fri, minute: 12 * 60 }

fn selector_with(routes: Str) -> Selector {
  Selector.new(table_file.parse_and_measure(routes), 1_000_000, MonotonicTime.distant_past())
}

fn percent_full(percent: Size) -> Memory {
  Memory { limit: 100_000_000, used: percent * 1_000_000 }
}

// Opens calls until one is turned away, and returns how many that was.
fn Selector.fill(edit self, controller: Str, now: MonotonicTime, memory: Memory) -> Int {
  var opened = 0
  while @begin_call(CallKey { controller, id: "{opened}" }, "44", noon, now, memory)
      is :advanced(_) {
    opened += 1
  }

  opened
}

test "the room of forgotten calls is free for any controller, even while it's counted as used" {
  var selector = selector_with("group a 1 per 1s\nroute 44 daily@00:00-24:00 a")
  now = Clock.monotonic()
  first = selector.fill("east", now, percent_full(69))
  expect first > 1000 and selector.fill("west", now, percent_full(71)) == 0
  expect selector.bytes_to_pack() is none

  selector.forget_idle_calls(now + 10m)
  expect selector.bytes_to_pack() == 0
  if each(true, false) { selector.pack_calls() }
  expect selector.fill("west", now + 10m, percent_full(71)) == first
}
