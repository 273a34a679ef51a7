// One trunk group's limit, its count of call attempts, and its health.
must not panic

part proofs/group

import ./archive { Archive }
import ./group_settings { GroupSettings }
import ./health { Health, Report }
import ./history { History }
import ./window_limit { WindowLimit }

// A limit up to this is counted exactly. Past that, a group errs toward refusing.
const exact_attempts = 4096

// What a group says to one call. Every case but `offered` is a reason to overflow.
pub type Verdict =
  | offered
  | window_spent
  | suspended  // It has been failing, and no trial is due.
  | starting   // An earlier run may have spent its window.
  | closed     // Its limit is 0.
  | blocked    // by staff

// What staff see of a group. One that's `open` may still have spent its window.
pub type State = blocked | closed | starting | suspended | open

pub data Status { state: State, used: Int, limit: Int, failures: Int }

pub type Group {
  pub readonly limit: WindowLimit,
  pub readonly counted_since: MonotonicTime,  // attempts from before this are unknown
  pub readonly first_period: Duration,
  pub readonly health: Health,
  pub readonly history: ProofOnly<History> = proof_only(History.empty()),
  last_asked: MonotonicTime = MonotonicTime.distant_past(),

  // The latest attempts, oldest first, and those before them. What they keep doesn't depend on the
  // limit, since a load can change that to any other.
  recent: List<MonotonicTime> = [],
  older: Archive = Archive.new(),
}
  // **No flood.** No period, wherever it begins, holds more attempts than the limit.
  claim @history.is_within(@limit)

  claim @history.times == @older.times + @recent and @history.is_in_order_until(@last_asked)
  claim min(@history.times.size, exact_attempts) <= @recent.size < 2 * exact_attempts
  claim @older.merged_at <= @last_asked
  claim if @health.paused_at is some(start) {
    every at in @history.times { at <= start }
  }

pub fn Group.new(settings: GroupSettings, counted_since: MonotonicTime) -> Group {
  claim result.is_new(settings, counted_since)
  claim result.latest() == MonotonicTime.distant_past()

  limit = settings.limit
  Group { limit, counted_since, first_period: limit.per, health: Health.new(settings.suspend) }
}

pub spec fn Group.is_new(self, settings: GroupSettings, counted_since: MonotonicTime) -> Bool {
  @limit == settings.limit
    and @history == History.empty()
    and @health == Health.new(settings.suspend)
    and @counted_since == counted_since
    and @first_period == settings.limit.per
}

// The group waits until the unknown attempts have left its period. A load can't make that wait
// longer than it first was, or a period of hours would shut a group that is carrying calls.
fn Group.opens_at(self) -> MonotonicTime { @counted_since + min(@limit.per, @first_period) }

pub spec fn Group.keeps_wait_of(self, earlier: Group) -> Bool {
  @counted_since == earlier.counted_since and @first_period == earlier.first_period
}

pub spec fn Group.latest(self) -> MonotonicTime { @last_asked }

// When an attempt counts from. That's `now`, unless the steady clock has run backward.
pub spec fn Group.time_of(self, now: MonotonicTime) -> MonotonicTime { max(now, @latest()) }

pub spec fn Group.verdict(self, now: MonotonicTime) -> Verdict {
  if @health.is_blocked { return :blocked }
  if @limit.n == 0 { return :closed }
  if now < @opens_at() { return :starting }
  if @health.is_pausing(@time_of(now)) { return :suspended }
  if @is_spent(@time_of(now)) { :window_spent } else { :offered }
}

// The last period holds a whole allowance of `n` attempts if it holds the nth from the end.
fn Group.is_spent(self, now: MonotonicTime) -> Bool {
  n = @limit.n
  nth = if n <= @recent.size {
    @recent.get(@recent.size - n)
  } else {
    @older.nth_latest(n - @recent.size)
  }

  nth is some(attempt) and now - attempt < @limit.per
}

pub fn Group.state(self, now: MonotonicTime) -> State {
  // The first that applies. A suspended group stays so while its trial is due.
  spec is_waiting = now < @counted_since + @limit.per and now < @counted_since + @first_period

  claim match result {
    :blocked => @health.is_blocked
    :closed => not @health.is_blocked and @limit.n == 0
    :starting => not @health.is_blocked and @limit.n > 0 and is_waiting
    :suspended | :open => not @health.is_blocked
      and @limit.n > 0
      and not is_waiting
      and (result is :open) == (@health.paused_at is none)
  }

  if @health.is_blocked { return :blocked }
  if @limit.n == 0 { return :closed }
  if now < @opens_at() { return :starting }
  if @health.is_suspended() { :suspended } else { :open }
}

pub fn Group.status(self, now: MonotonicTime) -> Status {
  claim result.state == @state(now) and result.used == @used(now)
  claim result.limit == @limit.n and result.failures == @health.failures

  Status { state: @state(now), used: @used(now), limit: @limit.n, failures: @health.failures }
}

// The attempts in the last period.
fn Group.used(self, now: MonotonicTime) -> Int {
  spec exact = @history.younger_than(@limit.per, @time_of(now))
  spec with_leeway = @limit.per + @limit.per / 4096 + 1ms

  claim if result <= 4096 { result == exact }
  claim min(exact, 1_000_000_000) <= result <= @history.younger_than(with_leeway, @time_of(now))

  at = max(now, @last_asked)
  aged = @recent.partition_point(attempt => at - attempt >= @limit.per)
  used = if aged > 0 {
    @recent.size - aged
  } else {
    @recent.size + @older.younger_than(@limit.per, at)
  }

  if used > 0 {
    proof nth_latest_decides(@history, used, @limit.per, at)
    proof nth_latest_decides(@history, used, with_leeway, at)
  }

  proof nth_latest_decides(@history, used + 1, @limit.per, at)
  used
}

// Whether this is `earlier` with the same count, though perhaps under another limit.
pub spec fn Group.keeps_count_of(self, earlier: Group) -> Bool {
  identical(@recent, earlier.recent)
    and identical(@older, earlier.older)
    and @history == earlier.history.after_load(earlier.limit, @limit)
}

// Whether this is `earlier` under these settings, with its count and its wait.
pub spec fn Group.has_loaded(self, earlier: Group, settings: GroupSettings) -> Bool {
  @limit == settings.limit
    and @keeps_count_of(earlier)
    and @keeps_wait_of(earlier)
    and @health == earlier.health.after_load(settings.suspend)
}

pub fn Group.load(edit self, settings: GroupSettings) {
  claim @has_loaded(old self, settings)

  @history = proof_only(@history.after_load(@limit, settings.limit))
  @limit = settings.limit
  @health = @health.after_load(settings.suspend)
}

// Whether this is `earlier` after it was asked at `now`, with one more attempt if it was offered.
pub spec fn Group.has_counted(self, earlier: Group, is_offered: Bool, now: MonotonicTime) -> Bool {
  time = earlier.time_of(now)
  @history == (if is_offered { earlier.history.plus(time) } else { earlier.history })
    and @health == (if is_offered { earlier.health.after_offer(time) } else { earlier.health })
    and @limit == earlier.limit
    and @keeps_wait_of(earlier)
    and @latest() <= time
}

// Counts an attempt if the verdict is `offered`.
pub fn Group.admit(edit self, now: MonotonicTime) -> Verdict {
  spec time = (old self).time_of(now)

  claim result == (old self).verdict(now) and @has_counted(old self, result is :offered, now)

  // **The window.** The last period, with this attempt in it, is within the limit in force. That
  // includes every attempt, whatever the limit and the period were at the time.
  claim if result is :offered { @history.younger_than(@limit.per, time) <= @limit.n }

  // **No needless overflow.** A group only says that its window is spent if it is.
  claim if result is :window_spent { @history.has_spent(@limit, time) }

  // **The wait.** A group that isn't blocked or closed is `starting` until the period in force or
  // its first period has passed, and no longer. This leaves out `opens_at`, or it would share a
  // slip there.
  claim (result is :starting)
    == (not @health.is_blocked
      and @limit.n > 0
      and now < @counted_since + @limit.per
      and now < @counted_since + @first_period)

  // **The block.** Nothing gets past it, not even a trial.
  claim (result is :blocked) == (old @health).is_blocked

  // **One trial in a pause.** A suspended group is only offered if it has had no attempt for a
  // whole pause, as long as that now is.
  claim if result is :offered and (old @health).paused_at is not none {
    @health.rule is some(rule) and every at in (old @history).times { time - at >= rule.pause }
  }

  // Once its pause has passed, only its window can refuse the trial.
  claim if result is :suspended | :window_spent | :offered {
    (result is :suspended)
      == ((old @health).paused_at is some(start)
        and @health.rule is some(rule)
        and time - start < rule.pause)
  }

  match @state(now) {
    :blocked => return :blocked
    :closed => return :closed
    :starting => return :starting
    :suspended | :open => {}
  }

  at = max(now, @last_asked)
  @last_asked = at
  if @health.is_pausing(at) { return :suspended }
  proof nth_latest_decides(@history, @limit.n, @limit.per, at)
  proof nth_latest_decides(@history, @limit.n, @limit.per + @limit.per / 4096 + 1ms, at)
  if @is_spent(at) { return :window_spent }

  proof attempt_fits(@history, @limit, at)
  @history = proof_only(@history.plus(at))
  @health = @health.after_offer(at)
  @recent.push(at)

  // Each addition goes through the whole archive, so attempts move there in batches.
  if @recent.size == 2 * exact_attempts {
    @older.add(@recent[..exact_attempts], at)
    @recent.remove_range(0, exact_attempts)
  }

  :offered
}

// Whether this is `earlier` with this health, and with the same limit, count and wait.
pub spec fn Group.has_set_health(self, earlier: Group, health: Health) -> Bool {
  @health == health
    and @limit == earlier.limit
    and @keeps_count_of(earlier)
    and @keeps_wait_of(earlier)
    and @latest() == earlier.latest()
}

pub spec fn Group.has_set_blocked(self, earlier: Group, is_blocked: Bool) -> Bool {
  was = earlier.health
  @has_set_health(earlier, if is_blocked { was.after_block() } else { was.after_unblock() })
}

pub fn Group.set_blocked(edit self, is_blocked: Bool) {
  claim @has_set_blocked(old self, is_blocked)

  @health = if is_blocked { @health.after_block() } else { @health.after_unblock() }
}

pub spec fn Group.has_heard(self, earlier: Group, report: Report, now: MonotonicTime) -> Bool {
  @has_set_health(earlier, earlier.health.after_report(report, earlier.time_of(now)))
}

pub fn Group.report(edit self, report: Report, now: MonotonicTime) {
  claim @has_heard(old self, report, now)

  @health = @health.after_report(report, max(now, @last_asked))
}
