// One call's way down its entries' lists of trunk groups.
must not panic

import ./group { Verdict }
import ./groups { Groups }
import ./health { CauseCode, Era, Report }
import ./routing { Chain }
import ./time_rule { LocalTime }

// Where a chain lists a group: in which entry, and where in that entry's list.
pub data Place { entry: u8, choice: u8 }

spec fn Place.is_before(self, other: Place) -> Bool {
  @entry < other.entry or (@entry == other.entry and @choice < other.choice)
}

// A step has room for its cause from the start, so a report needs no memory.
pub data Step { place: Place, verdict: Verdict, cause: CauseCode? = none }

pub type Call {
  // The call keeps the entries that it began with, whatever tables are loaded later.
  pub readonly chain: Chain,
  pub readonly time: LocalTime,

  // One for each group that the call has reached, in order.
  pub readonly steps: List<Step> = [],

  // Its group's era when the latest offer was made. It's none once there's no offer to report on.
  pub readonly offer_era: Era? = none,
}
  claim if @offer_era is not none {
    @steps.last() is some(last) and last.verdict is :offered and last.cause is none
  }
  claim every step in @steps {
    step.place.entry < @chain.size and step.place.choice < @chain[step.place.entry].groups.size
  }

  // **No revisit.** A group is asked once, however many of the call's entries list it.
  claim every later in 0..@steps.size {
    every earlier in 0..later {
      @group_at(@steps[earlier].place) != @group_at(@steps[later].place)
        and @steps[earlier].place.is_before(@steps[later].place)
    }
  }

  // **In order.** Before each step, the call has asked every group of the entries before that one,
  // and every group that its own entry prefers.
  claim every at, step in @steps { @has_been_through(step.place, at) }

pub fn Call.new(take chain: Chain, time: LocalTime) -> Call { Call { chain, time } }

pub fn Call.listed(self) -> Int { @chain.sum(entry => entry.groups.size) }

pub fn Call.group_at(self, place: Place) -> Str {
  proved require place.entry < @chain.size and place.choice < @chain[place.entry].groups.size

  @chain[place.entry].groups[place.choice]
}

// Whether one of the first `count` steps asked the group.
spec fn Call.has_reached(self, group: Str, count: Int) -> Bool {
  any at in 0..min(count, @steps.size) { @group_at(@steps[at].place) == group }
}

// Whether the first `count` steps have asked every group that's listed before `place`.
spec fn Call.has_been_through(self, place: Place, count: Int) -> Bool {
  every entry, listing in @chain {
    every choice, group in listing.groups {
      if entry < place.entry or (entry == place.entry and choice < place.choice) {
        @has_reached(group, count)
      }
    }
  }
}

pub spec fn Call.was_offered(self, group: Str) -> Bool {
  any step in @steps { @group_at(step.place) == group and step.verdict is :offered }
}

pub spec fn Call.is_exhausted(self) -> Bool {
  every entry in @chain {
    every group in entry.groups { @has_reached(group, @steps.size) }
  }
}

// Whether this is `earlier`, and has forgotten nothing that it was told.
pub spec fn Call.follows(self, earlier: Call) -> Bool {
  @chain == earlier.chain
    and @time == earlier.time
    and earlier.steps.size <= @steps.size
    and every at, was in earlier.steps {
      may_be_reported = at == earlier.steps.size - 1 and was.cause is none
      @steps[at].place == was.place
        and @steps[at].verdict == was.verdict
        and (may_be_reported or @steps[at].cause == was.cause)
    }
}

// Whether the verdicts from `first_step` on are what `groups` say at `now`. They stop at the first
// offer, which is `offered`, or else when no group is left.
pub spec fn Call.has_asked(
  self,
  groups: Groups,
  first_step: Int,
  offered: Text?,
  now: MonotonicTime,
) -> Bool {
  reached = @steps.size
  if not 0 <= first_step <= reached { return false }
  are_true = every at in first_step..reached {
    groups.verdict(@group_at(@steps[at].place), now) == @steps[at].verdict
      and (@steps[at].verdict is :offered) == (offered == @group_at(@steps[at].place))
  }

  are_true
    and if offered is some(group) {
      first_step < reached and @group_at(@steps[reached - 1].place) == group
    } else {
      @is_exhausted()
    }
}

// Whether the offer that the call can report on is `offered`, in that group's present era.
pub spec fn Call.awaits_report_on(self, groups: Groups, offered: Text?) -> Bool {
  group = offered else return @offer_era is none
  @offer_era is some(era) and groups.get(group)?.health.era == era
}

fn Call.is_new(self, group: Str) -> Bool {
  claim result == not @has_reached(group, @steps.size)

  for step in @steps {
    if @group_at(step.place) == group { return false }
  }

  true
}

// The first place whose group the call hasn't reached.
fn Call.next_place(self) -> Place? {
  claim if result is some(place) {
    place.entry < @chain.size
      and place.choice < @chain[place.entry].groups.size
      and not @has_reached(@group_at(place), @steps.size)
      and @has_been_through(place, @steps.size)
      and every step in @steps { step.place.is_before(place) }
  } else {
    @is_exhausted()
  }

  var entry = 0, choice = 0
  if @steps.last() is some(last) {
    entry = last.place.entry
    choice = last.place.choice + 1
  }

  while @chain.get(entry) is some(listing) {
    while listing.groups.get(choice) is some(group) {
      invariant @has_been_through(Place { entry: u8(entry), choice: u8(choice) }, @steps.size)

      prove if entry == 0 {
        every at in 0..@steps.size {
          @steps[at].place.entry == 0
            and @steps[at].place.choice < choice
            and @group_at(@steps[at].place) == listing.groups[@steps[at].place.choice]
        }
      }

      // A line lists a group once, so only a later entry can repeat one.
      if entry == 0 or @is_new(group) { return Place { entry: u8(entry), choice: u8(choice) } }

      choice += 1
    }

    entry += 1
    choice = 0
  }

  none
}

pub fn Call.has_groups_left(self) -> Bool {
  claim result == not @is_exhausted()

  @next_place() is not none
}

// After a rejection, a cause is about no offer.
pub fn Call.reject(edit self) { @offer_era = none }

// Returns the next group that takes an attempt, or none once every entry is exhausted.
pub fn Call.next_group(edit self, edit groups: Groups, now: MonotonicTime) -> Text? {
  proved require every entry in @chain {
    every name in entry.groups { groups.has(name) }
  }

  // **Counted.** The offer is counted against its group, and nothing else is.
  claim groups.has_counted(old groups, result, now)

  // **In order.** It asks the groups that the call hasn't reached, once each, and records what they
  // said. It stops at the first that takes the attempt, and gives up only when all have refused.
  claim @has_asked(old groups, old @steps.size, result, now)
  claim @steps.size == old @steps.size + Groups.admit.calls.size

  // The call forgets nothing, and gains no cause.
  claim @follows(old self)
  claim every at, step in @steps { step.cause == (old @steps).get(at)?.cause }

  // A new offer can be reported, and a rejection leaves none that can.
  claim @awaits_report_on(groups, result)

  // **No second offer.** The group is new to this call.
  claim if result is some(group) { not (old self).was_offered(group) and @was_offered(group) }

  @offer_era = none
  while @next_place() is some(place) {
    invariant every name: Text {
      @has_reached(name, @steps.size) or identical(groups.get(name), (old groups).get(name))
    }

    group = @chain[place.entry].groups[place.choice]
    verdict = groups.admit(group, now)
    @steps.push(Step { place, verdict })
    if verdict is :offered {
      @offer_era = groups.era(group)
      return group
    }
  }

  none
}

// What `cause` would tell the group of the latest offer, if there's an offer to report on.
pub spec fn Call.report_of(self, cause: CauseCode?) -> Report? {
  Report { group: @group_at((try @steps.last()).place), era: try @offer_era, cause: try cause }
}

// Whether this has the causes of `earlier`, and also `cause` if it had an offer to report on.
pub spec fn Call.has_recorded(self, earlier: Call, cause: CauseCode?) -> Bool {
  every at, step in @steps {
    is_reported = earlier.offer_era is not none and at == earlier.steps.size - 1
    step.cause == (if is_reported { cause } else { earlier.steps.get(at)?.cause })
  }
}

// Records how the latest offer went, and returns what to tell its group.
pub fn Call.report(edit self, cause: CauseCode) -> Report? {
  // **Counted once.** The report is about the latest offer, which can't be reported again.
  claim result == (old self).report_of(cause) and @offer_era is none
  claim @has_recorded(old self, cause) and @follows(old self) and @steps.size == old @steps.size

  era = try @offer_era.take()
  step = @steps.size - 1
  @steps[step].cause = cause
  Report { group: @group_at(@steps[step].place), era, cause }
}
