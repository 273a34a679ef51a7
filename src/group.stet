// One trunk group's limit, and its count of call attempts.
must not panic

import rate_limit { Window, WindowLimit }

// What a group says to one call. Every case but `offered` is a reason to overflow.
pub type Verdict =
  | offered
  | window_spent
  | starting  // An earlier run may have spent its window.
  | closed    // Its limit is 0.

pub type Group {
  pub readonly limit: WindowLimit,
  pub readonly opens_at: MonotonicTime,
  window: Window = Window.new(),

  // The limit at the latest attempt. Once a load has lowered it, the window may hold more than
  // `limit.n`, but never more than this.
  most_held: Int = 0,
} where 0 <= most_held <= 0x7fff_ffff

pub fn Group.new(limit: WindowLimit, opens_at: MonotonicTime) -> Group { Group { limit, opens_at } }

// Changes the limit, and keeps the count.
pub fn Group.set_limit(edit self, limit: WindowLimit, opens_at: MonotonicTime) {
  @limit = limit

  // A longer period doesn't shut a group that is already carrying calls.
  if opens_at < @opens_at { @opens_at = opens_at }
}

// Counts an attempt if the verdict is `offered`.
pub fn Group.admit(edit self, now: MonotonicTime) -> Verdict {
  if @limit.n == 0 { return :closed }
  if now < @opens_at { return :starting }

  // A Window promises nothing under a limit that's below what it holds. So it's given one that has
  // room for it all, and the excess over the real limit has to be unused.
  roomy = WindowLimit { ..@limit, n: max(@limit.n, @most_held) }
  excess = roomy.n - @limit.n
  if excess > 0 and @window.remaining(roomy, now) <= excess { return :window_spent }
  if @window.try_take(roomy, now) is not :allowed { return :window_spent }
  @most_held = @limit.n
  :offered
}
