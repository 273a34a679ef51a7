// The lemmas behind a group's claims. They rest on what rate_limit claims of a Window.
part of group

// A take adds one to the count until it's a period old, if it's allowed, and never lowers it.
proof fn take_is_counted(before: Window, after: Window, limit: WindowLimit, now: MonotonicTime) {
  require before.is_well_formed(limit) and after.is_after_take(before, limit, now, 1)

  spec time = max(micros_of(now), before.last_seen_micros())
  spec is_allowed = before.used_at(limit, micros_of(now)) < limit.n

  claim after.is_well_formed(limit) and after.last_seen_micros() == time
  claim every later: Int {
    if later >= time {
      after.used_at(limit, later)
        >= before.used_at(limit, later) + Int(is_allowed and later - time < limit.per.micros())
    }
  } by {
    rate_limit.take_counts_once(before, after, limit, now, 1, later)
  }

  rate_limit.take_keeps_well_formed(before, after, limit, now, 1)
}

proof fn count_is_held(window: Window, limit: WindowLimit, now: MonotonicTime) {
  require window.is_well_formed(limit)
  claim window.used_at(limit, micros_of(now)) <= limit.n

  rate_limit.used_never_grows(window, limit, 0, micros_of(now))
}

// Only `fits_lower_limit` calls this.
fn after_taking(before: Window, limit: WindowLimit, now: MonotonicTime, n: Int) -> Window {
  claim if before.is_well_formed(limit) { result.is_after_take(before, limit, now, n) }
  claim never panics
  claim terminates

  var after = copy before
  _ = after.try_take_many(limit, now, n) catch _ { :allowed }
  after
}

// A take that the lower limit had room for leaves the window within that limit. No lemma of
// rate_limit says so, so this imagines a take just large enough that the roomy limit only allows it
// if the lower one has room, and has the library say that it's counted.
proof fn fits_lower_limit(
  before: Window,
  after: Window,
  roomy: WindowLimit,
  limit: WindowLimit,
  now: MonotonicTime,
) {
  require before.is_well_formed(roomy) and after.is_after_take(before, roomy, now, 1)
  require roomy.per == limit.per and before.used_at(roomy, micros_of(now)) < limit.n <= roomy.n
  claim after.is_well_formed(limit)

  rate_limit.take_keeps_well_formed(before, after, roomy, now, 1)
  if limit.n < roomy.n {
    room = roomy.n - limit.n + 1
    filled = after_taking(before, roomy, now, room)

    // The take is counted.
    rate_limit.take_counts_once(before, filled, roomy, now, room, micros_of(now))

    // Had it been refused, the window would be just as a larger refusal leaves it.
    rate_limit.take_counts_once(before, filled, roomy, now, roomy.n, micros_of(now))
  }
}

// If the last period has room for an attempt, no period is overfilled by it.
proof fn attempt_fits(history: History, limit: WindowLimit, time: Int) {
  require history.is_within(limit) and history.in_last_period(limit.per, time) < limit.n
  claim history.plus(time).is_within(limit)

  times = history.times[history.limit_from..]
  prove history.times[history.period_from..]
    == history.times[history.period_from..history.limit_from] + times
}

spec fn counts_no_more(window: Window, history: History, limit: WindowLimit) -> Bool {
  window.has_short_groups(limit) and every span: Int {
    every time: Int {
      window.taken_in_recent_groups(span, time) <= history.younger_than(span, time)
    }
  }
}

proof fn take_counts_no_more(
  before: Window,
  after: Window,
  history: History,
  limit: WindowLimit,
  now: MonotonicTime,
) {
  require before.is_well_formed(limit) and after.is_after_take(before, limit, now, 1)

  spec taken_at = max(micros_of(now), before.last_seen_micros())
  spec later = if before.used_at(limit, micros_of(now)) < limit.n {
    history.plus(taken_at)
  } else {
    history
  }

  claim if counts_no_more(before, history, limit) { counts_no_more(after, later, limit) }

  if counts_no_more(before, history, limit) {
    rate_limit.take_merges_only_nearby(before, after, limit, now, 1, 0, 0)
    prove every span: Int {
      every time: Int {
        after.taken_in_recent_groups(span, time) <= later.younger_than(span, time)
      }
    } by {
      rate_limit.take_merges_only_nearby(before, after, limit, now, 1, span, time)
    }
  }
}

proof fn full_window_is_spent(
  window: Window,
  history: History,
  limit: WindowLimit,
  now: MonotonicTime,
) {
  spec time = max(micros_of(now), window.last_seen_micros())
  claim if counts_no_more(window, history, limit)
      and window.used_at(limit, micros_of(now)) >= limit.n {
    history.has_spent(limit, time)
  }

  rate_limit.used_within_recent_groups(window, limit, micros_of(now))
  longer_span_holds_more(
    history,
    limit.per.micros() + rate_limit.merge_interval(limit),
    limit.per.micros() + limit.per.micros() / limit.exact + 1000,
    time,
  )
}

proof fn longer_span_holds_more(history: History, span: Int, longer: Int, time: Int) {
  require span <= longer
  claim history.younger_than(span, time) <= history.younger_than(longer, time)
}

// A window that holds anything refuses a take of its whole limit, and then counts what it did.
proof fn refusal_keeps_count(
  before: Window,
  after: Window,
  history: History,
  limit: WindowLimit,
  now: MonotonicTime,
) {
  require before.is_well_formed(limit) and after.is_after_take(before, limit, now, limit.n)
  require before.used_at(limit, micros_of(now)) > 0

  spec taken_at = max(micros_of(now), before.last_seen_micros())

  claim after.is_well_formed(limit) and after.last_seen_micros() == taken_at
  claim every later: Int {
    if later >= taken_at { after.used_at(limit, later) == before.used_at(limit, later) }
  } by {
    rate_limit.take_counts_once(before, after, limit, now, limit.n, later)
  }

  claim if counts_no_more(before, history, limit) { counts_no_more(after, history, limit) }

  rate_limit.take_keeps_well_formed(before, after, limit, now, limit.n)
  if counts_no_more(before, history, limit) {
    rate_limit.take_merges_only_nearby(before, after, limit, now, limit.n, 0, 0)
    prove every span: Int {
      every time: Int {
        after.taken_in_recent_groups(span, time) <= history.younger_than(span, time)
      }
    } by {
      rate_limit.take_merges_only_nearby(before, after, limit, now, limit.n, span, time)
    }
  }
}

// Whether `recent` is the latest attempts, and as many of them as it has room for.
spec fn ends_with(history: History, recent: Deque<MonotonicTime>) -> Bool {
  dropped = history.times.size - recent.size
  recent.size == min(history.times.size, exact_attempts)
    and every at in 0..recent.size { micros_of(recent[at]) == history.times[dropped + at] }
}

// A span holds `n` attempts exactly when it holds the nth from the end.
proof fn nth_latest_decides(history: History, n: Int, span: Int, time: Int) {
  require n > 0 and history.is_in_order_until(time)

  spec times = history.times
  spec nth = times.size - n

  claim (history.younger_than(span, time) >= n) == (nth >= 0 and time - times[nth] < span)

  // If that one has left the span, so have all the earlier ones.
  if nth >= 0 and time - times[nth] >= span { prove times == times[..nth + 1] + times[nth + 1..] }
}
