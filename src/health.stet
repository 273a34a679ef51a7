// Whether a trunk group is in service, going by what staff and its calls have said.
must not panic

import ./group_settings { SuspendRule }

// How an offer went, as ITU-T Q.850 numbers it.
pub type CauseCode = u8 where 1 <= it <= 127

// Network out of order, temporary failure, switch congestion and an expired timer.
fn is_failure(cause: CauseCode) -> Bool { cause is 38 | 41 | 42 | 102 }

// A group begins a new era whenever it's suspended, restored or unblocked. A time wouldn't do,
// since an offer can share its instant with any of those. Eras are only compared, so they can wrap.
pub data Era { number: u64 }

fn Era.next(self) -> Era { Era { number: @number +% 1 } }

// What a call says about an offer that it was given in `era`.
pub data Report { group: Text, era: Era, cause: CauseCode }

pub type Change = suspended | restored

pub type Health {
  pub readonly rule: SuspendRule?,
  pub readonly is_blocked: Bool = false,
  pub readonly failures: Int = 0,                 // in a row
  pub readonly paused_at: MonotonicTime? = none,  // when a suspended group's current pause began
  pub readonly era: Era = Era { number: 0 },
}
  claim @failures >= 0 and if @paused_at is not none { @rule is not none }

pub fn Health.new(rule: SuspendRule?) -> Health {
  claim result.rule == rule and result.is_clear() and not result.is_blocked

  Health { rule }
}

spec fn Health.is_clear(self) -> Bool { @failures == 0 and @paused_at is none }

spec fn Health.is_in_era_after(self, earlier: Health) -> Bool {
  @era.number == earlier.era.number +% 1
}

pub fn Health.is_suspended(self) -> Bool { @paused_at is not none }

// Whether the group is suspended, and no trial is due.
pub fn Health.is_pausing(self, now: MonotonicTime) -> Bool {
  @paused_at is some(start) and @rule is some(rule) and now - start < rule.pause
}

pub fn Health.change_since(self, earlier: Health) -> Change? {
  if @is_suspended() == earlier.is_suspended() { return none }
  if @is_suspended() { :suspended } else { :restored }
}

fn Health.restored(self) -> Health {
  Health { ..self, failures: 0, paused_at: none, era: @era.next() }
}

pub fn Health.after_load(self, rule: SuspendRule?) -> Health {
  // A load changes only the rule, except that dropping it restores a suspended group.
  claim result.rule == rule and result.is_blocked == @is_blocked
  claim if rule is none and @paused_at is not none {
    result.is_clear() and result.is_in_era_after(self)
  } else {
    result.failures == @failures and result.paused_at == @paused_at and result.era == @era
  }

  if rule is none and @is_suspended() {
    Health { ..@restored(), rule }
  } else {
    Health { ..self, rule }
  }
}

pub fn Health.after_block(self) -> Health {
  claim result.is_blocked and result.rule == @rule
  claim result.failures == @failures and result.paused_at == @paused_at and result.era == @era

  Health { ..self, is_blocked: true }
}

pub fn Health.after_unblock(self) -> Health {
  claim not result.is_blocked and result.rule == @rule
  claim result.is_clear() and result.is_in_era_after(self)

  Health { ..@restored(), is_blocked: false }
}

// An offer of a suspended group is a trial, and begins its pause again.
pub fn Health.after_offer(self, now: MonotonicTime) -> Health {
  claim result.paused_at == (if @paused_at is none { none } else { some(now) })
  claim result.is_blocked == @is_blocked and result.rule == @rule
  claim result.failures == @failures and result.era == @era

  if @is_suspended() { Health { ..self, paused_at: now } } else { self }
}

// While a group is suspended, the only offers of its era are trials.
pub fn Health.after_report(self, report: Report, now: MonotonicTime) -> Health {
  spec has_failed =
    report.cause == 38 or report.cause == 41 or report.cause == 42 or report.cause == 102

  claim result.is_blocked == @is_blocked and result.rule == @rule
  claim if report.era != @era {
    result == self
  } else if has_failed {
    result.failures == min(@failures + 1, Int.max_value())
      and (result.paused_at is not none)
        == (@paused_at is not none or (@rule is some(rule) and result.failures >= rule.failures))
  } else {
    result.is_clear()
  }

  // **No needless suspension.** It takes a failure that counts, with the rest of FAILS before it.
  claim if @paused_at is none and result.paused_at is some(start) {
    report.era == @era
      and has_failed
      and @rule is some(rule)
      and @failures + 1 >= rule.failures
      and start == now
  }

  // No report moves a pause that has begun. A suspension or a restoration voids earlier offers.
  claim if @paused_at is not none and result.paused_at is not none {
    result.paused_at == @paused_at
  }

  claim if (result.paused_at is none) == (@paused_at is none) {
    result.era == @era
  } else {
    result.is_in_era_after(self)
  }

  if report.era != @era { return self }
  if not is_failure(report.cause) {
    return if @is_suspended() { @restored() } else { Health { ..self, failures: 0 } }
  }

  failures = @failures.saturating_add(1)
  if not @is_suspended() and @rule is some(rule) and failures >= rule.failures {
    Health { ..self, failures, paused_at: now, era: @era.next() }
  } else {
    Health { ..self, failures }
  }
}
