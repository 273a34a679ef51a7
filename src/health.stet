// Whether a trunk group is in service, going by what staff and its calls have said.
must not panic

import ./group_settings { SuspendRule }

// How an offer went, as ITU-T Q.850 numbers it.
pub type CauseCode = Int where 1 <= it <= 127

// Network out of order, temporary failure, switch congestion and an expired timer.
fn is_failure(cause: CauseCode) -> Bool { cause is 38 | 41 | 42 | 102 }

// A group begins a new era whenever it's unblocked. Eras are only compared, so they can wrap.
pub data Era { number: u64 }

fn Era.next(self) -> Era { Era { number: @number +% 1 } }

// What a call says about an offer that it was given in `era`.
pub data Report { group: Text, era: Era, cause: CauseCode }

pub type Health {
  pub readonly rule: SuspendRule?,
  pub readonly is_blocked: Bool = false,
  pub readonly failures: Int = 0,  // in a row
  pub readonly era: Era = Era { number: 0 },
}

pub fn Health.new(rule: SuspendRule?) -> Health { Health { rule } }

pub fn Health.after_load(self, rule: SuspendRule?) -> Health { Health { ..self, rule } }

pub fn Health.after_block(self) -> Health { Health { ..self, is_blocked: true } }

pub fn Health.after_unblock(self) -> Health {
  Health { ..self, is_blocked: false, failures: 0, era: @era.next() }
}

pub fn Health.after_report(self, report: Report) -> Health {
  if report.era != @era { return self }
  Health {
    ..self,
    failures: if is_failure(report.cause) { @failures.saturating_add(1) } else { 0 },
  }
}
