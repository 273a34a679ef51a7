type Small = Int where 0 <= it <= 4
type Seconds = Int where 1 <= it <= 4
type Step = attempt | pass(quarter_seconds: Small) | set_limit(attempts: Small, per: Seconds)

fn direct_with(limit: WindowLimit) -> Groups {
  var groups = Groups.new(MonotonicTime.distant_past())
  groups.set_limit("direct", limit)
  groups
}

// The two expectations are each other's converse, except just after a period is made longer. Then
// an attempt that had already left the old period may count again, but doesn't have to.
test "a group takes an attempt exactly when its last period has room" (steps: List<Step>) {
  var limit = WindowLimit { n: 2, per: 1s }, now = Clock.monotonic()
  var groups = direct_with(limit), taken = List<MonotonicTime>(), unexpired = List<MonotonicTime>()
  for step in steps {
    match step {
      :attempt => {
        if groups.admit("direct", now) is :offered {
          expect unexpired.size < limit.n
          taken.push(now)
          unexpired.push(now)
        } else {
          expect taken.count(at => now - at < limit.per) >= limit.n
        }
      }
      :pass(quarter_seconds) => now += 250ms * quarter_seconds
      :set_limit(n, per) => {
        limit = WindowLimit { n, per: 1s * per }
        groups.set_limit("direct", limit)
      }
    }

    unexpired.retain(at => now - at < limit.per)
  }
}

test "groups are counted apart, and say why they refuse" {
  now = Clock.monotonic()
  var groups = direct_with(WindowLimit { n: 1, per: 1s })
  groups.set_limit("cheap", WindowLimit { n: 1, per: 1s })
  groups.set_limit("backup", WindowLimit { n: 0, per: 1s })
  expect groups.admit("direct", now) == :offered
  expect groups.admit("direct", now + 999ms) == :window_spent
  expect groups.admit("cheap", now + 999ms) == :offered
  expect groups.admit("direct", now + 1s) == :offered
  expect groups.admit("backup", now + 1s) == :closed
}

test "a group opens one period after the count began, and stays open" {
  start = Clock.monotonic()
  var groups = Groups.new(start)
  groups.set_limit("direct", WindowLimit { n: 9, per: 1m })
  expect groups.admit("direct", start + 59s) == :starting
  groups.set_limit("direct", WindowLimit { n: 9, per: 10s })
  expect groups.admit("direct", start + 59s) == :offered
  groups.set_limit("direct", WindowLimit { n: 9, per: 1h })
  expect groups.admit("direct", start + 1m) == :offered
}
