import random
import ./table_file
import ./window_limit { WindowLimit }

type Small = Int where 0 <= it <= 4
type Seconds = Int where 1 <= it <= 4
type Step = attempt | pass(quarter_seconds: Small) | set_limit(attempts: Small, per: Seconds)

fn Groups.set_limit(edit self, name: Str, limit: WindowLimit) {
  _ = @set(name, GroupSettings { limit })
}

fn direct_with(limit: WindowLimit) -> Groups {
  var groups = Groups.new(MonotonicTime.distant_past())
  groups.set_limit("direct", limit)
  groups
}

test "a group takes an attempt exactly when its last period has room" (steps: List<Step>) {
  var limit = WindowLimit { n: 2, per: 1s }, now = Clock.monotonic()
  var groups = direct_with(limit), taken = List<MonotonicTime>()
  for step in steps {
    match step {
      :attempt => {
        used = taken.count(at => now - at < limit.per)
        expect groups.status("direct", now)?.used == used
        has_room = used < limit.n
        expect (groups.admit("direct", now) is :offered) == has_room
        if has_room { taken.push(now) }
      }
      :pass(quarter_seconds) => now += 250ms * quarter_seconds
      :set_limit(n, per) => {
        limit = WindowLimit { n, per: 1s * per }
        groups.set_limit("direct", limit)
      }
    }
  }
}

// Attempts from before a restart are unknown, so only a period that's no longer than the one at
// the restart can allow for them.
test "a restart floods no group, whatever is loaded after it" (runs: List<List<Step>>) {
  var limit = WindowLimit { n: 1, per: 2s }, now = Clock.monotonic()
  var taken: List<MonotonicTime> = [now]
  for steps in runs {
    (started, first_period) = (now, limit.per)
    var groups = Groups.new(started)
    groups.set_limit("direct", limit)
    for step in steps {
      match step {
        :attempt => {
          has_room = taken.count(at => now - at < limit.per) < limit.n
          verdict = groups.admit("direct", now)
          if verdict is :starting { expect now - started < min(first_period, limit.per) }
          if verdict is :offered {
            expect has_room or limit.per > first_period
            taken.push(now)
          }
        }
        :pass(quarter_seconds) => now += 250ms * quarter_seconds
        :set_limit(n, per) => {
          limit = WindowLimit { n, per: 1s * per }
          groups.set_limit("direct", limit)
        }
      }
    }
  }
}

test "groups are counted apart, and say why they refuse" {
  now = Clock.monotonic()
  var groups = direct_with(WindowLimit { n: 1, per: 1s })
  groups.set_limit("cheap", WindowLimit { n: 1, per: 1s })
  groups.set_limit("backup", WindowLimit { n: 0, per: 1s })
  expect groups.admit("direct", now) == :offered
  expect groups.admit("direct", now + 999ms) == :window_spent
  expect groups.admit("cheap", now + 999ms) == :offered
  expect groups.admit("direct", now + 1s) == :offered
  expect groups.admit("backup", now + 1s) == :closed
}

test "a group opens one period after the count began, and stays open" {
  start = Clock.monotonic()
  var groups = Groups.new(start)
  groups.set_limit("direct", WindowLimit { n: 9, per: 1m })
  expect groups.admit("direct", start + 59s) == :starting
  groups.set_limit("direct", WindowLimit { n: 9, per: 10s })
  expect groups.admit("direct", start + 59s) == :offered
  groups.set_limit("direct", WindowLimit { n: 9, per: 1h })
  expect groups.admit("direct", start + 1m) == :offered
}

fn read_limit(words: Str) -> WindowLimit {
  table_file.parse("group direct {words}").groups.get("direct")?.limit else panic("a bad limit")
}

// Asks the group, and checks its verdict against `taken`, which is every attempt that it has taken.
fn ask_and_check(
  edit groups: Groups,
  edit taken: List<MonotonicTime>,
  limit: WindowLimit,
  now: MonotonicTime,
) {
  if groups.admit("direct", now) is :offered {
    taken.push(now)
    expect taken.size - taken.partition_point(at => now - at >= limit.per) <= limit.n
  } else {
    leeway = if limit.n > 4096 { limit.per / 4096 + 1ms } else { 0s }
    expect taken.size - taken.partition_point(at => now - at >= limit.per + leeway) >= limit.n
  }
}

// Up to 4,096 attempts are counted exactly, and more may have a large limit's leeway.
fn check_used(groups: Groups, taken: [MonotonicTime], per: Duration, now: MonotonicTime) {
  used = groups.status("direct", now)?.used else panic("direct is declared")
  exact = taken.size - taken.partition_point(at => now - at >= per)
  leeway = if exact > 4096 { per / 4096 + 1ms } else { 0s }
  expect exact <= used <= taken.size - taken.partition_point(at => now - at >= per + leeway)
}

// Tries a group at about twice its limit, for five periods under each of these limits in turn. The
// attempts come in bursts, at uneven times.
fn follow_through_periods(limits: [Str], seed: u64) {
  var groups = direct_with(read_limit(limits[0])), rng = random.new(seed), now = Clock.monotonic()
  var taken = List<MonotonicTime>()
  for words in limits {
    limit = read_limit(words)
    groups.set_limit("direct", limit)
    (end, taken_before) = (now + limit.per * 5, taken.size)
    while now < end {
      for _ in 0..=rng.below(7) { ask_and_check(edit groups, edit taken, limit, now) }
      now += limit.per * rng.below(400) / (limit.n * 100)
      check_used(groups, taken, limit.per, now)
    }

    expect taken.size - taken_before >= 3 * limit.n
  }
}

const drawn_limits = [0, 10, 2000, 4096, 4097, 5000, 9000, 20_000, 1_000_000_000]
const drawn_spans = [1ms, 300ms, 1s, 5s, 1m, 1h, 23h, 24h]

// Each load is followed by a pause, and then by up to 12,000 calls over some span of time.
test "every attempt counts, whatever the limit's size and whatever is loaded" (seed: u64) {
  var groups = Groups.new(MonotonicTime.distant_past()), rng = random.new(seed)
  var taken = List<MonotonicTime>(), now = Clock.monotonic()
  for _ in 0..8 {
    (n, per) =
      (drawn_limits[rng.below(drawn_limits.size)], drawn_spans[rng.below(drawn_spans.size)])
    limit = read_limit("{n} per {per.ms()}ms")
    groups.set_limit("direct", limit)
    now += drawn_spans[rng.below(drawn_spans.size)] * rng.below(3) / 2
    span = drawn_spans[rng.below(drawn_spans.size)]
    for _ in 0..rng.below(12_000) {
      ask_and_check(edit groups, edit taken, limit, now)
      now += span * rng.below(200) / 1_200_000
    }

    check_used(groups, taken, limit.per, now)
  }
}

test "a large limit holds, and refills, through several periods" {
  limit = "{each(300, 4096, 4097, 20_000)} per {each("1s", "90s", "24h")}"
  follow_through_periods([limit], seed: 1)
}

test "a large limit holds while loads raise it, lower it and change its period" {
  follow_through_periods(
    each(
      ["900 per 10s", "200 per 10s", "4096 per 10s", "300 per 10s"][..],
      ["9000 per 10s", "5000 per 10s", "300 per 10s", "4097 per 10s"][..],
      ["500 per 1m", "500 per 1s", "700 per 1h", "200 per 2h"][..],
      ["9000 per 1s", "4096 per 1m", "10 per 1s", "4096 per 1m"][..],
      ["6000 per 1m", "6000 per 1s", "5000 per 1h", "400 per 1m"][..],
    ),
    seed: each(1, 2),
  )
}

test "a large limit that's spent at once comes back after exactly one period" {
  limit = read_limit("{each(300, 4096, 4097, 20_000)} per 10s")
  var groups = direct_with(limit), now = Clock.monotonic()
  for _ in 0..3 {
    for _ in 0..limit.n { expect groups.admit("direct", now) == :offered }
    expect groups.admit("direct", now + 10s - 1us) == :window_spent
    now += 10s
  }
}

test "a limit that's lowered below the count refuses until enough attempts have aged" {
  start = Clock.monotonic()
  var groups = direct_with(WindowLimit { n: 4, per: 10s })
  for second in 0..4 {
    expect groups.admit("direct", start + 1s * second) == :offered
  }

  groups.set_limit("direct", WindowLimit { n: 2, per: 10s })
  expect groups.admit("direct", start + 11s) == :window_spent
  expect groups.admit("direct", start + 12s) == :offered
  expect groups.admit("direct", start + 12s) == :window_spent
  expect groups.admit("direct", start + 13s) == :offered
}

test "exactly 4,096 attempts are shown as used, though the one before them has only just aged" {
  start = Clock.monotonic()
  var groups = direct_with(WindowLimit { n: 10_000, per: 1h })
  for number in 0..8192 {
    expect groups.admit("direct", start + 1us * number) == :offered
  }

  expect groups.status("direct", start + 1h + 4095us)?.used == 4096
  expect groups.status("direct", start + 1h + 4096us)?.used == 4095
}
