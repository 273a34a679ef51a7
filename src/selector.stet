// The state that all connections share: the table, the groups' counts and the calls in progress.
// Each request is one method, so no other request comes between a check and its change.
must not panic

import ./call { Call }
import ./group { State, Status }
import ./groups { GroupChange, Groups }
import ./health { CauseCode }
import ./memory { Memory }
import ./open_calls { CallKey, OpenCall, OpenCalls }
import ./protocol { Rejection }
import ./routing { Chain, Digits, MeasuredTable }
import ./time_rule { LocalTime }

pub shared port Shared = Selector {
  has_room_for,
  load,
  look_up,
  find_call,
  begin_call,
  continue_call,
  end_call,
  forget_idle_calls,
  bytes_to_pack,
  pack_calls,
  set_blocked,
  status,
  out_of_service,
}

pub type Selector { table: MeasuredTable, groups: Groups, calls: OpenCalls }
  // Room that calls have had stays theirs, however they end, until a load takes it.
  claim every method except [load] { @calls.granted_bytes >= old @calls.granted_bytes }

  // Every group that a call can reach has a limit, even if a later table has left it out.
  claim every name, _ in @table.routes.groups { @groups.has(name) }
  claim every _, open in @calls.by_key {
    every entry in open.call.chain {
      every name in entry.groups { @groups.has(name) }
    }
  }

  // The settings in force are the table's, and only a load changes the table.
  claim every name, settings in @table.routes.groups {
    @groups.get(name) is some(group)
      and group.limit == settings.limit
      and group.health.rule == settings.suspend
  }
  claim every method except [load] { identical(@table, old @table) }
  claim every method except [load, begin_call, continue_call, end_call, report, set_blocked] {
    identical(@groups, old @groups)
  }

  // **Blocks.** Whatever else happens, a blocked group stays blocked and takes no attempt.
  claim every method except [set_blocked] {
    every name: Text {
      if (old @groups).get(name) is some(was) and was.health.is_blocked {
        @groups.get(name) is some(group)
          and group.health.is_blocked
          and group.history.times == was.history.times
      }
    }
  }

  // While a call is open, it keeps its entries and remembers every offer.
  claim every method except [end_call, forget_idle_calls] {
    every key: CallKey {
      if (old self).find_call(key) is some(earlier) {
        @find_call(key) is some(call) and call.follows(earlier)
      }
    }
  }

// What one request did to a call.
pub data Progress {
  group: Text?,  // the group to try, or none if the entries are exhausted
  call: Call,
  first_step: Size,               // where this request's steps begin
  reported: GroupChange? = none,  // what its cause did to the group of the offer before
}

pub type Decision =
  | advanced(Progress)
  | held_back(call: Call, reported: GroupChange?)  // There's no room for it to ask more groups.
  | no_route
  | no_room  // for a new call, because memory is short or its controller has too many
  | duplicate_call
  | unknown_call

pub fn Decision.rejection(self) -> Rejection? {
  match self {
    :advanced(progress) => if progress.group is none { :exhausted } else { none }
    :held_back(_, _) | :no_room => :congestion
    :no_route => :no_route
    :duplicate_call | :unknown_call => none
  }
}

// Whether the decision's steps are what the `earlier` groups said, and its offer is the only
// attempt that has been counted since, and the only one that the call can report on.
spec fn Selector.has_asked_groups(
  self,
  earlier: Groups,
  decision: Decision,
  now: MonotonicTime,
) -> Bool {
  :advanced(progress) = decision else return identical(@groups, earlier)
  progress.call.has_asked(earlier, progress.first_step, progress.group, now)
    and @groups.has_counted(earlier, progress.group, now)
    and progress.call.awaits_report_on(@groups, progress.group)
}

// Whether `later` are these groups once they've heard of `cause`. Only the group of the call's
// latest offer does, and only if that hasn't been reported.
spec fn Selector.reports_to(
  self,
  later: Groups,
  key: CallKey,
  cause: CauseCode?,
  now: MonotonicTime,
) -> Bool {
  if @find_call(key) is some(call) and call.report_of(cause) is some(report) {
    later.has_heard(@groups, report, now)
  } else {
    identical(later, @groups)
  }
}

spec fn Selector.open_call(self, key: CallKey) -> OpenCall? { @calls.get(key) }

// Whether every call but this one is as it was in `earlier`, and none has been opened.
spec fn Selector.keeps_other_calls(self, earlier: Selector, key: CallKey) -> Bool {
  every other: CallKey {
    other == key or @open_call(other) == earlier.open_call(other)
  }
}

pub fn Selector.new(
  take table: MeasuredTable,
  max_calls: Size,
  counted_since: MonotonicTime,
) -> Selector {
  claim identical(result.table, table)
    and result.calls.by_key.is_empty()
    and result.calls.max_calls == max_calls
  claim result.groups.has_loaded(Groups.new(counted_since), table.routes.groups)

  var groups = Groups.new(counted_since)
  _ = groups.load(table.routes.groups)
  Selector { table, groups, calls: OpenCalls.new(max_calls) }
}

// Whether loading this table would leave a working server. `memory` already counts the table
// itself.
pub fn Selector.has_room_for(self, table: MeasuredTable, memory: Memory) -> Bool {
  // Staff can always change settings, or go back to a smaller table.
  claim if table.bytes <= @table.bytes and table.routes.groups.all((name, _) => @groups.has(name)) {
    result
  }

  new_groups = @groups.count_new(table.routes.groups)
  (new_groups == 0 and table.bytes <= @table.bytes)
    or memory.lets_table_in(new_groups, @groups.count(), freed: @table.bytes)
}

// New calls use the new entries. The new limits apply to every call.
pub fn Selector.load(edit self, take table: MeasuredTable) -> List<GroupChange> {
  // **Loading.** No call in progress is dropped or changed.
  claim identical(@calls.by_key, old @calls.by_key) and @calls.max_calls == old @calls.max_calls

  // The new entries and limits are in force, and every group keeps its count.
  claim identical(@table, table) and @groups.has_loaded(old @groups, table.routes.groups)

  added = memory.bytes_to_add_groups(@groups.count_new(table.routes.groups), @groups.count())
  @calls.give_up_room(added + table.bytes - @table.bytes)
  changes = @groups.load(table.routes.groups)
  @table = table
  changes
}

pub fn Selector.look_up(self, digits: Digits, at: LocalTime) -> Chain? {
  claim result == @table.routes.choose(digits, at)

  @table.routes.choose(digits, at)
}

pub fn Selector.find_call(self, key: CallKey) -> Call? {
  claim result == @open_call(key)?.call

  (try @calls.get(key)).call
}

pub fn Selector.begin_call(
  edit self,
  key: CallKey,
  digits: Digits,
  at: LocalTime,
  now: MonotonicTime,
  memory: Memory,
) -> Decision {
  // A repeated request can't take a call back to the top of its list.
  claim if (old self).find_call(key) is not none {
    result is :duplicate_call and identical(self, old self)
  }

  // A new call starts at the top of the entries that the table chooses, which a lookup shows.
  spec chosen = (old self).look_up(digits, at)

  claim (result is :no_route) == ((old self).find_call(key) is none and chosen is none)
  claim if result is :advanced(progress) {
    chosen == progress.call.chain and progress.first_step == 0
  }

  // A new call that has an entry is opened, unless memory is short or its controller has too many.
  spec earlier = old @calls
  spec needed = earlier.bytes() + key.call_bytes()
  spec count = earlier.count_of(key.controller)
  spec has_memory = memory.lets_calls_grow_to(needed)
    or (needed <= earlier.granted_bytes and memory.lets_calls_reuse_room())

  claim if (old self).find_call(key) is none and chosen is not none {
    (result is :advanced(_)) == (has_memory and count < @calls.max_calls)
  }

  // The room that other calls have left is enough, until memory is 75% full.
  claim if result is :no_room and needed <= earlier.granted_bytes {
    count >= @calls.max_calls or memory.used >= memory.limit / 100 * 75
  }

  // The call is kept, and its first offer is remembered. One that's turned away isn't kept.
  claim if result is :advanced(progress) {
    @open_call(key) == OpenCall { call: progress.call, last_asked: now }
      and progress.call.time == at
      and if progress.group is some(group) { progress.call.was_offered(group) }
  } else {
    @open_call(key) == (old self).open_call(key)
  }

  claim @keeps_other_calls(old self, key) and @has_asked_groups(old @groups, result, now)
  claim if result is :advanced(progress) {
    every step in progress.call.steps { step.cause is none }
  }

  if @calls.by_key.has(key) { return :duplicate_call }
  chain = @table.routes.choose(digits, at) else return :no_route
  if not @calls.can_open(key, memory) { return :no_room }

  var call = Call.new(chain, at)
  group = call.next_group(edit @groups, now)
  @calls.add(key, OpenCall { call, last_asked: now })
  :advanced(Progress { group, call, first_step: 0 })
}

// Tells the group of the call's latest offer how that went.
fn Selector.report(edit self, key: CallKey, cause: CauseCode?, now: MonotonicTime) -> GroupChange? {
  claim (old self).reports_to(@groups, key, cause, now) and @keeps_other_calls(old self, key)
  claim if (old self).find_call(key) is some(earlier) {
    @find_call(key) is some(call)
      and call.has_recorded(earlier, cause)
      and call.steps.size == earlier.steps.size
  } else {
    @open_call(key) is none
  }

  code = try cause
  edit open = @calls.get(key) else return none
  @groups.report(try open.call.report(code), now)
}

pub fn Selector.continue_call(
  edit self,
  key: CallKey,
  cause: CauseCode?,
  now: MonotonicTime,
  memory: Memory,
) -> Decision {
  // An open call is only held back if it has groups left and no room to ask them. It then stays
  // open where it was, and keeps the cause.
  claim (result is :held_back(_, _))
    == ((old self).find_call(key) is some(earlier)
      and not earlier.is_exhausted()
      and not memory.lets_call_go_on(earlier.listed()))
  claim if result is :held_back(call, _) {
    (old self).find_call(key) is some(earlier)
      and @open_call(key) == OpenCall { call, last_asked: now }
      and call.follows(earlier)
      and call.has_recorded(earlier, cause)
      and call.steps.size == earlier.steps.size
      and call.offer_era is none
  }

  // A call with up to eight groups is never held back until memory is 80% full.
  claim if result is :held_back(call, _) and call.listed() <= 8 {
    memory.used >= memory.limit / 100 * 80
  }

  // Any other gets a group or is exhausted. The group is new to it, and is remembered.
  claim if (old self).find_call(key) is some(earlier) {
    result is :held_back(_, _)
      or (result is :advanced(progress)
        and @open_call(key) == OpenCall { call: progress.call, last_asked: now }
        and progress.call.follows(earlier)
        and progress.call.has_recorded(earlier, cause)
        and progress.first_step == earlier.steps.size
        and if progress.group is some(group) {
          not earlier.was_offered(group) and progress.call.was_offered(group)
        })
  } else {
    result is :unknown_call and @open_call(key) is none
  }

  // The cause is reported, and then the groups are asked.
  claim @keeps_other_calls(old self, key)
  claim any told: Groups {
    (old self).reports_to(told, key, cause, now) and @has_asked_groups(told, result, now)
  }

  reported = @report(key, cause, now)
  edit open = @calls.get(key) else return :unknown_call
  open.last_asked = now

  // A report moves no call down its list.
  prove (old self).find_call(key) is some(earlier)
    and open.call.is_exhausted() == earlier.is_exhausted()
    and open.call.listed() == earlier.listed()

  if not memory.lets_call_go_on(open.call.listed()) and open.call.has_groups_left() {
    open.call.reject()
    return :held_back(open.call, reported)
  }

  first_step = open.call.steps.size
  group = open.call.next_group(edit @groups, now)
  :advanced(Progress { group, call: open.call, first_step, reported })
}

pub fn Selector.end_call(
  edit self,
  key: CallKey,
  cause: CauseCode?,
  now: MonotonicTime,
) -> GroupChange? {
  claim @open_call(key) is none and @keeps_other_calls(old self, key)
  claim (old self).reports_to(@groups, key, cause, now)

  reported = @report(key, cause, now)
  @calls.remove(key)
  reported
}

// Forgets the calls that a controller has left without an END.
pub fn Selector.forget_idle_calls(edit self, now: MonotonicTime) {
  // A call is forgotten exactly when it has been idle for ten minutes. The rest are as they were.
  claim every key: CallKey {
    if (old self).open_call(key) is some(open) and now - open.last_asked < 10m {
      @open_call(key) == open
    } else {
      @open_call(key) is none
    }
  }

  @calls.forget_idle(now)
}

pub fn Selector.bytes_to_pack(self) -> Size? { @calls.bytes_to_pack() }

pub fn Selector.pack_calls(edit self) {
  claim @calls.by_key == old @calls.by_key

  @calls.pack()
}

// Blocks or unblocks a group. Returns false if no table has declared it.
pub fn Selector.set_blocked(edit self, name: Str, is_blocked: Bool) -> Bool {
  claim result == @groups.has(name) and @groups.has_set_blocked(old @groups, name, is_blocked)
  claim identical(@calls, old @calls)

  @groups.set_blocked(name, is_blocked)
}

pub fn Selector.status(self, name: Str, now: MonotonicTime) -> Status? {
  claim result == @groups.get(name)?.status(now)

  @groups.status(name, now)
}

pub fn Selector.out_of_service(self, now: MonotonicTime) -> List<(Text, State)> {
  claim result == @groups.out_of_service(now)

  @groups.out_of_service(now)
}
