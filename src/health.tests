const start = MonotonicTime.distant_past() + 1h
const rule = SuspendRule { failures: 2, pause: 2s }

// Takes a report on an offer that was made when the group was as in `offered`.
fn Health.told_of(self, offered: Health, cause: CauseCode) -> Health {
  @after_report(Report { group: "direct", era: offered.era, cause }, start)
}

fn Health.told(self, cause: CauseCode) -> Health { @told_of(self, cause) }

fn suspended() -> Health { Health.new(rule).told(41).told(41) }

test "four causes add a failure, and every other zeroes the failures" {
  cause = each(1..128)
  expected = if [38, 41, 42, 102].has(cause) { 2 } else { 0 }
  expect Health.new(none).told(41).told(u8(cause)).failures == expected
}

test "unblocking zeroes the failures, and voids the reports on earlier offers" {
  offered = Health.new(none).told(41)
  later = offered.after_unblock().told(41)
  expect later.failures == 1
  expect later.told_of(offered, each(16, 41)) == later
}

test "a trial that works restores the group, even once it's blocked or on its next trial" {
  first_trial = suspended().after_offer(start + 2s)
  later = first_trial.after_offer(start + 4s).after_block().told_of(first_trial, 16)
  expect not later.is_suspended() and later.failures == 0 and later.is_blocked
}

test "a trial from an earlier suspension counts for nothing" {
  trial = suspended().after_offer(start + 2s)
  again = trial.told(16).told(41).told(41)
  expect again.is_suspended() and again.told_of(trial, each(16, 41)) == again
}

test "a new pause runs from when the current one began" {
  pause = each(1ms, 24h)
  loaded = suspended().after_load(SuspendRule { failures: 1000, pause })
  expect loaded.is_pausing(start + pause - 1us) and not loaded.is_pausing(start + pause)
  expect loaded.is_suspended() and loaded.failures == 2
}

test "dropping the rule only zeroes the failures of a suspended group" {
  expect Health.new(rule).told(41).after_load(none).failures == 1
  trial = suspended().after_offer(start + 2s)
  dropped = trial.after_load(none).after_load(rule).told_of(trial, 41)
  expect not dropped.is_suspended() and dropped.failures == 0
}
