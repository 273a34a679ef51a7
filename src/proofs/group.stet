// The lemmas behind a group's claims.
part of group

// If the last period has room for an attempt, no period is overfilled by it.
proof fn attempt_fits(history: History, limit: WindowLimit, time: MonotonicTime) {
  require history.is_within(limit) and history.younger_than(limit.per, time) < limit.n
  claim history.plus(time).is_within(limit)

  prove history.times == history.times[..history.limit_from] + history.times[history.limit_from..]
}

// A span holds `n` attempts exactly when it holds the nth from the end.
proof fn nth_latest_decides(history: History, n: Int, span: Duration, time: MonotonicTime) {
  require n > 0 and history.is_in_order_until(time)

  spec times = history.times
  spec nth = times.size - n

  claim (history.younger_than(span, time) >= n) == (nth >= 0 and time - times[nth] < span)

  // If that one has left the span, so have all the earlier ones.
  if nth >= 0 and time - times[nth] >= span { prove times == times[..nth + 1] + times[nth + 1..] }
}
