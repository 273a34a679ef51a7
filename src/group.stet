// One trunk group's limit, and its count of call attempts.
must not panic

part proofs/group

import rate_limit { Window, WindowLimit, micros_of }
import ./history { History }

// The most attempts that a group times one by one. Past that, it errs toward refusing.
pub const exact_attempts = 4096

// What a group says to one call. Every case but `offered` is a reason to overflow.
pub type Verdict =
  | offered
  | window_spent
  | starting  // An earlier run may have spent its window.
  | closed    // Its limit is 0.

pub type Group {
  pub readonly limit: WindowLimit,
  pub readonly counted_since: MonotonicTime,  // attempts from before this are unknown
  pub readonly first_period: Duration,
  pub readonly history: ProofOnly<History> = proof_only(History.empty()),
  window: Window = Window.new(),
  last_asked: MonotonicTime = MonotonicTime.distant_past(),

  // The latest attempts, oldest first. The window drops an attempt once it's a period old, but it
  // counts again if a load makes the period longer.
  recent: Deque<MonotonicTime> = Deque.of([]),

  // The limit at the latest attempt. Once a load has lowered it, the window may hold more than
  // `limit.n`, but never more than this.
  most_held: Int = 0,
} where 0 <= most_held <= 0x7fff_ffff
  // **No flood.** No period, wherever it begins, holds more attempts than the limit.
  claim @history.is_within(@limit)

  // The window counts every attempt since the period last changed, until it's a period old.
  claim every time: Int {
    if time >= @latest() {
      @history.in_last_period(@limit.per, time) <= @window.used_at(@limit, time)
    }
  }
  claim @window.is_well_formed(WindowLimit { ..@limit, n: @most_held })
  claim @window.last_seen_micros() <= @latest()
  claim @history.is_in_order_until(@latest()) and ends_with(@history, @recent)

  // The window counts nothing that wasn't an attempt, and no attempt for too long.
  claim if not @history.has_left_large_limit {
    counts_no_more(@window, @history, @limit) and @most_held <= max(@limit.n, @limit.exact)
  }

pub fn Group.new(limit: WindowLimit, counted_since: MonotonicTime) -> Group {
  claim result.is_new(limit, counted_since)
  claim result.latest() == micros_of(MonotonicTime.distant_past())

  Group { limit, counted_since, first_period: limit.per }
}

pub spec fn Group.is_new(self, limit: WindowLimit, counted_since: MonotonicTime) -> Bool {
  @limit == limit
    and @history == History.empty()
    and @counted_since == counted_since
    and @first_period == limit.per
}

// The group waits until the unknown attempts have left its period. A load can't make that wait
// longer than it first was, or a period of hours would shut a group that is carrying calls.
fn Group.opens_at(self) -> MonotonicTime { @counted_since + min(@limit.per, @first_period) }

pub spec fn Group.keeps_wait_of(self, earlier: Group) -> Bool {
  @counted_since == earlier.counted_since and @first_period == earlier.first_period
}

pub spec fn Group.latest(self) -> Int { micros_of(@last_asked) }

// When an attempt counts from. That's `now`, unless the steady clock has run backward.
pub spec fn Group.time_of(self, now: MonotonicTime) -> Int { max(micros_of(now), @latest()) }

pub spec fn Group.verdict(self, now: MonotonicTime) -> Verdict {
  if @limit.n == 0 { return :closed }
  if now < @opens_at() { return :starting }
  if @has_spent_recently(max(now, @last_asked)) { return :window_spent }
  if @window.used_at(@limit, @time_of(now)) < @limit.n { :offered } else { :window_spent }
}

// Whether `recent` shows a whole allowance in the last period. It's too short for a large limit.
fn Group.has_spent_recently(self, now: MonotonicTime) -> Bool {
  @recent.get(@recent.size - @limit.n) is some(attempt) and now - attempt < @limit.per
}

// Whether this is `earlier` with the same count, though perhaps under another limit.
pub spec fn Group.keeps_count_of(self, earlier: Group) -> Bool {
  identical(@window, earlier.window)
    and @history == earlier.history.after_load(earlier.limit, @limit)
}

pub fn Group.set_limit(edit self, limit: WindowLimit) {
  claim @limit == limit and @keeps_count_of(old self) and @keeps_wait_of(old self)

  @history = proof_only(@history.after_load(@limit, limit))
  @limit = limit
}

// Whether this is `earlier` after it was asked at `now`, with one more attempt if it was offered.
pub spec fn Group.has_counted(self, earlier: Group, is_offered: Bool, now: MonotonicTime) -> Bool {
  time = earlier.time_of(now)
  @history == (if is_offered { earlier.history.plus(time) } else { earlier.history })
    and @limit == earlier.limit
    and @keeps_wait_of(earlier)
    and @latest() <= time
}

// Counts an attempt if the verdict is `offered`.
pub fn Group.admit(edit self, now: MonotonicTime) -> Verdict {
  spec time = (old self).time_of(now)

  claim result == (old self).verdict(now) and @has_counted(old self, result is :offered, now)

  // **The window.** The last period, with this attempt in it, is within the limit in force. That
  // includes every attempt, whatever the limit and the period were at the time.
  claim if result is :offered { @history.younger_than(@limit.per.micros(), time) <= @limit.n }

  // **No needless overflow.** A group only says that its window is spent if it is.
  claim if result is :window_spent { @history.has_spent(@limit, time) }

  if @limit.n == 0 { return :closed }
  if now < @opens_at() { return :starting }
  at = max(now, @last_asked)
  @last_asked = at
  proof nth_latest_decides(@history, @limit.n, @limit.per.micros(), time)
  if @has_spent_recently(at) { return :window_spent }
  proof full_window_is_spent(@window, @history, @limit, at)

  // A Window promises nothing under a limit that's below what it holds. So it's given one that has
  // room for it all, and the excess over the real limit has to be unused.
  roomy = WindowLimit { ..@limit, n: max(@limit.n, @most_held) }
  excess = roomy.n - @limit.n
  spec before = @window
  if excess > 0 and @window.remaining(roomy, at) <= excess {
    // This is always refused, but drops the expired attempts, which `remaining` would read again.
    _ = @window.try_take_many(roomy, at, roomy.n) catch _ { return :window_spent }
    proof refusal_keeps_count(before, @window, @history, roomy, at)
    return :window_spent
  }

  is_allowed = @window.try_take(roomy, at) is :allowed
  proof take_is_counted(before, @window, roomy, at)
  proof take_counts_no_more(before, @window, @history, roomy, at)
  proof count_is_held(before, WindowLimit { ..@limit, n: @most_held }, at)
  if not is_allowed { return :window_spent }

  proof fits_lower_limit(before, @window, roomy, @limit, at)
  proof attempt_fits(@history, @limit, time)
  @most_held = @limit.n
  @history = proof_only(@history.plus(time))
  @recent.push_back(at)
  if @recent.size > exact_attempts { @recent.pop_front() }
  :offered
}
