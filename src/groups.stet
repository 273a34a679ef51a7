// Counts each trunk group's call attempts against its limit.
must not panic

import rate_limit { WindowLimit }
import ./group { Group, Verdict }

// A group is never removed. Calls in progress may still need one that a new table leaves out, and
// its attempts have to count if a later table brings it back.
pub type Groups { counted_since: MonotonicTime, by_name: Map<Text, Group> = Map() }

// Attempts from before `counted_since` are unknown, so each group takes none for one period after
// it.
pub fn Groups.new(counted_since: MonotonicTime) -> Groups { Groups { counted_since } }

pub fn Groups.has(self, name: Str) -> Bool { @by_name.has(name) }

// Adds a group, or changes its limit and keeps its count.
pub fn Groups.set_limit(edit self, name: Str, limit: WindowLimit) {
  claim every other: Text { @has(other) == (other == name or (old self).has(other)) }

  opens_at = @counted_since + limit.per
  @by_name.get_or_insert(name, Group.new(limit, opens_at)).set_limit(limit, opens_at)
}

pub fn Groups.set_limits(edit self, limits: Map<Text, WindowLimit>) {
  claim every name: Text { @has(name) == (limits.has(name) or (old self).has(name)) }

  for name, limit in limits { @set_limit(name, limit) }
}

// Counts an attempt if the verdict is `offered`.
pub fn Groups.admit(edit self, name: Str, now: MonotonicTime) -> Verdict {
  proved require @has(name)
  claim every other: Text { @has(other) == (old self).has(other) }

  @by_name[name].admit(now)
}
