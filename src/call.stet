// One call's way down its list of trunk groups.
must not panic

import ./group { Verdict }
import ./groups { Groups }
import ./health { CauseCode, Era, Report }
import ./routing { Entry }
import ./time_rule { LocalTime }

pub type Call {
  // The call keeps the entry that it began with, whatever tables are loaded later.
  pub readonly entry: Frozen<Entry>,
  pub readonly time: LocalTime,

  // One for each of the entry's groups that the call has reached, in the same order.
  pub readonly verdicts: List<Verdict> = [],

  // What was reported of each of those steps. It stops at the last step that has a cause.
  causes: List<CauseCode?> = [],

  // Its group's era when the latest offer was made. It's none once there's no offer to report on.
  pub readonly offer_era: Era? = none,
}
  claim @causes.size <= @verdicts.size <= @entry.groups.size
  claim if @offer_era is not none {
    @causes.size < @verdicts.size and @verdicts.last() == :offered
  }

pub fn Call.new(take entry: Frozen<Entry>, time: LocalTime) -> Call { Call { entry, time } }

pub fn Call.cause_at(self, step: Int) -> CauseCode? { try @causes.get(step) }

pub spec fn Call.was_offered(self, group: Str) -> Bool {
  any at in 0..min(@verdicts.size, @entry.groups.size) {
    @entry.groups[at] == group and @verdicts[at] is :offered
  }
}

// Whether this is `earlier`, and has forgotten nothing that it was told.
pub spec fn Call.follows(self, earlier: Call) -> Bool {
  @entry == earlier.entry
    and @time == earlier.time
    and earlier.verdicts.is_prefix_of(@verdicts)
    and earlier.causes.is_prefix_of(@causes)
}

// Whether the verdicts from `first_step` on are what `groups` say at `now`. They stop at the first
// offer, which is `offered`, or else at the end of the list.
pub spec fn Call.has_asked(
  self,
  groups: Groups,
  first_step: Int,
  offered: Text?,
  now: MonotonicTime,
) -> Bool {
  reached = min(@verdicts.size, @entry.groups.size)
  if not 0 <= first_step <= reached { return false }
  are_true = every at in first_step..reached {
    groups.verdict(@entry.groups[at], now) == @verdicts[at]
      and (@verdicts[at] is :offered) == (offered == @entry.groups[at])
  }

  are_true
    and if offered is some(group) {
      first_step < reached and @entry.groups[reached - 1] == group
    } else {
      reached == @entry.groups.size
    }
}

// Whether the offer that the call can report on is `offered`, in that group's present era.
pub spec fn Call.awaits_report_on(self, groups: Groups, offered: Text?) -> Bool {
  group = offered else return @offer_era is none
  @offer_era is some(era) and groups.get(group)?.health.era == era
}

// Returns the next group that takes an attempt, or none once the list is exhausted.
pub fn Call.next_group(edit self, edit groups: Groups, now: MonotonicTime) -> Text? {
  proved require every name in @entry.groups { groups.has(name) }
  claim every name: Text { groups.has(name) == (old groups).has(name) }

  // **Counted.** The offer is counted against its group, and nothing else is.
  claim groups.has_counted(old groups, result, now)

  // The steps that it records are what the groups said.
  claim @has_asked(old groups, old @verdicts.size, result, now)

  // A new offer can be reported, and a rejection leaves none that can.
  claim @awaits_report_on(groups, result)
  claim every step: Int { @cause_at(step) == (old self).cause_at(step) }

  // **No second offer.** The group is new to this call, and the call never forgets an offer.
  claim if result is some(group) { not (old self).was_offered(group) and @was_offered(group) }
  claim every group: Text {
    if (old self).was_offered(group) { @was_offered(group) }
  }

  // **In order.** It asks the groups that the call hasn't reached, one after another. It stops at
  // the first that takes the attempt, and gives up only when all have refused.
  spec reached = old @verdicts.size

  claim @follows(old self)
  claim before Groups.admit(_, group, _) {
    group == (old @entry).groups[reached + Groups.admit.calls.size]
  }

  claim @verdicts.size == reached + Groups.admit.calls.size
  claim every Groups.admit(_, group, _) returned verdict {
    (verdict is :offered) == (result == group)
  }

  claim if result is some(group) { last Groups.admit(name: group) returned :offered }
  claim if result is none { @verdicts.size == @entry.groups.size }

  @offer_era = none
  while @entry.groups.get(@verdicts.size) is some(group) {
    invariant every Groups.admit(_, asked, _) returned said {
      said is not :offered and @entry.groups[..@verdicts.size].has(asked)
    }

    invariant every at in @verdicts.size..@entry.groups.size {
      identical(groups.get(@entry.groups[at]), (old groups).get(@entry.groups[at]))
    }

    verdict = groups.admit(group, now)
    @verdicts.push(verdict)
    if verdict is :offered {
      @offer_era = groups.era(group)
      return group
    }
  }

  none
}

// What `cause` would tell the group of the latest offer, if there's an offer to report on.
pub spec fn Call.report_of(self, cause: CauseCode?) -> Report? {
  Report { group: try @entry.groups.get(@verdicts.size - 1), era: try @offer_era, cause: try cause }
}

// Whether this has the causes of `earlier`, and also `cause` if it had an offer to report on.
pub spec fn Call.has_recorded(self, earlier: Call, cause: CauseCode?) -> Bool {
  every step: Int {
    is_reported = earlier.offer_era is not none and step == earlier.verdicts.size - 1
    @cause_at(step) == (if is_reported { cause } else { earlier.cause_at(step) })
  }
}

// Records how the latest offer went, and returns what to tell its group.
pub fn Call.report(edit self, cause: CauseCode) -> Report? {
  // **Counted once.** The report is about the latest offer, which can't be reported again.
  claim result == (old self).report_of(cause) and @offer_era is none
  claim @has_recorded(old self, cause) and @follows(old self) and @verdicts == old @verdicts

  era = try @offer_era.take()
  step = @verdicts.size - 1
  @causes.grow_to(step, none)
  @causes.push(cause)
  Report { group: @entry.groups[step], era, cause }
}
