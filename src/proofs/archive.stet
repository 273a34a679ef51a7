// What an archive's runs say about its attempts, and the lemmas that keep that true.
part of archive

// How many attempts the first `count` runs hold.
spec fn held_by(runs: [Run], count: Int) -> Int {
  if 0 < count <= runs.size { runs[count - 1].through } else { 0 }
}

// Whether the run's attempts, which follow the `held` latest, lie between its slot's start and its
// time. A run that's further back than any limit looks is empty.
spec fn is_true(run: Run, held: Int, times: [MonotonicTime], now: MonotonicTime) -> Bool {
  is_empty = held == max_attempts
  run.through <= times.size
    and (if is_empty {
      run.through == held
    } else {
      0 <= held < run.through and times[times.size - 1 - held] <= run.latest
    })
    and slot_of(run.latest, now) <= times[times.size - run.through]
}

spec fn are_true(runs: [Run], times: [MonotonicTime], now: MonotonicTime) -> Bool {
  every at in 0..runs.size { is_true(runs[at], held_by(runs, at), times, now) }
}

// Whether the runs are true, and hold every attempt that a limit could count.
spec fn stand_for(runs: [Run], times: [MonotonicTime], now: MonotonicTime) -> Bool {
  held = held_by(runs, runs.size)
  are_true(runs, times, now)
    and (held >= min(times.size, max_attempts) or now - times[times.size - 1 - held] >= max_period)
}

spec fn has_added(all: [Run], runs: [Run], attempts: [MonotonicTime]) -> Bool {
  count = attempts.size
  all.size == count + runs.size and every at in 0..all.size {
    if at < count {
      all[at].latest == attempts[count - 1 - at] and all[at].through == at + 1
    } else {
      all[at].latest == runs[at - count].latest
        and all[at].through == min(runs[at - count].through + count, max_attempts)
    }
  }
}

proof fn wider_is_lower(micros: Int, most: Int, wider: Int) {
  require 0 <= micros <= 1 << 60 and 0 < most <= wider <= 1 << 60
  claim aligned(micros, wider) <= aligned(micros, most)

  prove most.bit_width() <= wider.bit_width()
}

proof fn slot_only_widens(at: MonotonicTime, earlier: MonotonicTime, now: MonotonicTime) {
  require earlier <= now
  claim slot_of(at, now) <= slot_of(at, earlier)

  micros = (at - MonotonicTime.distant_past()).micros()
  wider_is_lower(micros, leeway_at(earlier - at).micros(), leeway_at(now - at).micros())
}

proof fn attempts_are_held(
  runs: [Run],
  all: [Run],
  times: [MonotonicTime],
  attempts: [MonotonicTime],
  earlier: MonotonicTime,
  now: MonotonicTime,
) {
  require stand_for(runs, times, earlier) and has_added(all, runs, attempts)
  require is_in_order(times + attempts) and earlier <= now and attempts.size <= max_attempts
  claim stand_for(all, times + attempts, now)

  prove every at in 0..all.size { is_true(all[at], held_by(all, at), times + attempts, now) } by {
    slot_only_widens(all[at].latest, earlier, now)
  }
}
