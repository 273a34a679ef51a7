// These attempts are close enough together to fill every slot, and go on for two days.
test "the busiest day fits in 60,000 runs, which is about a megabyte" {
  end = Clock.monotonic() + 1ms * each(0, 12_345_678)
  var attempts = List<MonotonicTime>(), age = 48h
  while age >= 0s {
    attempts.push(end - age)
    age -= age / 10_000 + 200us
  }

  var archive = Archive.new()
  for batch in attempts.chunks(4096) {
    archive.add(batch, batch[batch.size - 1])
    expect archive.runs.size < 60_000
  }

  expect archive.runs.size > 58_000
}

test "a day later, the archive only holds what's new" {
  start = Clock.monotonic()
  var archive = Archive.new()
  archive.add([start, start + 1h], start + 1h)
  archive.add([start + 24h], start + 24h)
  expect archive.nth_latest(1) == start + 24h
  expect archive.nth_latest(2) == start + 1h
  expect archive.nth_latest(3) is none
  expect archive.runs.size == 2
}

test "the largest limit is counted in full" {
  start = Clock.monotonic()
  var archive = Archive { runs: [Run { latest: start, through: max_attempts - 2 }] }
  archive.add([start + 1s], start + 1s)
  expect archive.nth_latest(max_attempts) is none
  archive.add([start + 2s], start + 2s)
  expect archive.nth_latest(max_attempts) == start
  archive.add([start + 3s], start + 3s)
  expect archive.nth_latest(max_attempts) == start
}
