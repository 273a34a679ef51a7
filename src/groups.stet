// Counts each trunk group's call attempts against its limit.
must only panic explicitly

import rate_limit { Window, WindowLimit }

// What a group says to one call. Every case but `offered` is a reason to overflow.
pub type Verdict =
  | offered
  | window_spent
  | starting  // An earlier run may have spent its window.
  | closed    // Its limit is 0.

type Group { limit: WindowLimit, opens_at: MonotonicTime, window: Window = Window.new() }

// A group is never removed. Calls in progress may still need one that a new table leaves out, and
// its attempts have to count if a later table brings it back.
pub type Groups { counted_since: MonotonicTime, by_name: Map<Text, Group> = Map() }

// Attempts from before `counted_since` are unknown, so each group takes none for one period after
// it.
pub fn Groups.new(counted_since: MonotonicTime) -> Groups { Groups { counted_since } }

// Adds a group, or changes its limit and keeps its count.
pub fn Groups.set_limit(edit self, name: Str, limit: WindowLimit) {
  opens_at = @counted_since + limit.per
  edit group = @by_name.get_or_insert(name, Group { limit, opens_at })
  group.limit = limit

  // A longer period doesn't shut a group that is already carrying calls.
  if opens_at < group.opens_at { group.opens_at = opens_at }
}

// Counts an attempt if the verdict is `offered`.
pub fn Groups.admit(edit self, name: Str, now: MonotonicTime) -> Verdict {
  edit group = @by_name.get(name) else panic("a table gives each of its groups a limit")
  if group.limit.n == 0 { return :closed }
  if now < group.opens_at { return :starting }
  if group.window.try_take(group.limit, now) is :allowed { :offered } else { :window_spent }
}
