// Whether a trunk group is in service, going by what staff and its calls have said.
must not panic

import ./group_settings { SuspendRule }

// How an offer went, as ITU-T Q.850 numbers it.
pub type CauseCode = Int where 1 <= it <= 127

// Network out of order, temporary failure, switch congestion and an expired timer.
fn is_failure(cause: CauseCode) -> Bool { cause is 38 | 41 | 42 | 102 }

// A group begins a new era whenever it's suspended, restored or unblocked. A time wouldn't do,
// since an offer can share its instant with any of those. Eras are only compared, so they can wrap.
pub data Era { number: u64 }

fn Era.next(self) -> Era { Era { number: @number +% 1 } }

// What a call says about an offer that it was given in `era`.
pub data Report { group: Text, era: Era, cause: CauseCode }

pub type Change = suspended | restored

pub type Health {
  pub readonly rule: SuspendRule?,
  pub readonly is_blocked: Bool = false,
  pub readonly failures: Int = 0,                 // in a row
  pub readonly paused_at: MonotonicTime? = none,  // when a suspended group's current pause began
  pub readonly era: Era = Era { number: 0 },
}
  claim if @paused_at is not none { @rule is not none }

pub fn Health.new(rule: SuspendRule?) -> Health { Health { rule } }

pub fn Health.is_suspended(self) -> Bool { @paused_at is not none }

// Whether the group is suspended, and no trial is due.
pub fn Health.is_pausing(self, now: MonotonicTime) -> Bool {
  @paused_at is some(start) and @rule is some(rule) and now - start < rule.pause
}

pub fn Health.change_since(self, earlier: Health) -> Change? {
  if @is_suspended() == earlier.is_suspended() { return none }
  if @is_suspended() { :suspended } else { :restored }
}

fn Health.restored(self) -> Health {
  Health { ..self, failures: 0, paused_at: none, era: @era.next() }
}

pub fn Health.after_load(self, rule: SuspendRule?) -> Health {
  if rule is none and @is_suspended() {
    Health { ..@restored(), rule }
  } else {
    Health { ..self, rule }
  }
}

pub fn Health.after_block(self) -> Health { Health { ..self, is_blocked: true } }

pub fn Health.after_unblock(self) -> Health { Health { ..@restored(), is_blocked: false } }

// An offer of a suspended group is a trial, and begins its pause again.
pub fn Health.after_offer(self, now: MonotonicTime) -> Health {
  if @is_suspended() { Health { ..self, paused_at: now } } else { self }
}

// While a group is suspended, the only offers of its era are trials.
pub fn Health.after_report(self, report: Report, now: MonotonicTime) -> Health {
  if report.era != @era { return self }
  if not is_failure(report.cause) {
    return if @is_suspended() { @restored() } else { Health { ..self, failures: 0 } }
  }

  failures = @failures.saturating_add(1)
  if not @is_suspended() and @rule is some(rule) and failures >= rule.failures {
    Health { ..self, failures, paused_at: now, era: @era.next() }
  } else {
    Health { ..self, failures }
  }
}
