// The state that all connections share: the table, the groups' counts and the calls in progress.
// Each request is one method, so no other request comes between a check and its change.
must not panic

import ./call { Call }
import ./group { State, Status }
import ./groups { GroupChange, Groups }
import ./health { CauseCode }
import ./memory { Memory }
import ./routing { Chain, Digits, Table }
import ./time_rule { LocalTime }

// It's well over the three minutes that a group may ring before it fails.
const call_lifetime = 10m

pub shared port Shared = Selector {
  has_room_for,
  load,
  look_up,
  find_call,
  begin_call,
  continue_call,
  end_call,
  forget_idle_calls,
  bytes_to_pack,
  pack_calls,
  set_blocked,
  status,
  out_of_service,
}

// Each controller chooses its own ids.
pub data CallKey { controller: Text, id: Text }

// About what an open call takes, with a short list. It's the same for every controller.
fn CallKey.call_bytes(self) -> Int { 192 + @id.size.round_up(16) }

type OpenCall { call: Call, last_asked: MonotonicTime }

pub type Selector {
  routes: Frozen<Table>,
  groups: Groups,
  max_calls: Size,  // for each controller

  // All controllers share one map, since a map keeps the room of the calls that leave it.
  calls: Map<CallKey, OpenCall> = Map(),
  call_counts: Map<Text, Int> = Map(),  // by controller
  call_bytes: Int = 0,
  granted_bytes: Int = 0,  // the most that `call_bytes` has been, less what loads have taken
  most_calls: Size = 0,    // since the calls were last packed
}
  // **Only open calls count,** toward a controller's limit and toward the room for new calls.
  claim every controller: Text {
    @calls_of(controller) == @calls.keys().count(key => key.controller == controller)
  }
  claim @call_bytes == @calls.keys().sum(key => key.call_bytes())
  claim 0 <= @call_bytes <= @granted_bytes <= 1 << 60

  // Room that calls have had stays theirs, however they end, until a load takes it.
  claim every method except [load] { @granted_bytes >= old @granted_bytes }

  // Every group that a call can reach has a limit, even if a later table has left it out.
  claim every name, _ in @routes.groups { @groups.has(name) }
  claim every _, open in @calls {
    every entry in open.call.chain {
      every name in entry.groups { @groups.has(name) }
    }
  }

  // The settings in force are the table's, and only a load changes the table.
  claim every name, settings in @routes.groups {
    @groups.get(name) is some(group)
      and group.limit == settings.limit
      and group.health.rule == settings.suspend
  }
  claim every method except [load] { identical(@routes, old @routes) }
  claim every method except [load, begin_call, continue_call, end_call, report, set_blocked] {
    identical(@groups, old @groups)
  }

  // **Blocks.** Whatever else happens, a blocked group stays blocked and takes no attempt.
  claim every method except [set_blocked] {
    every name: Text {
      if (old @groups).get(name) is some(was) and was.health.is_blocked {
        @groups.get(name) is some(group)
          and group.health.is_blocked
          and group.history.times == was.history.times
      }
    }
  }

  // While a call is open, it keeps its entries and remembers every offer.
  claim every method except [end_call, forget_idle_calls] {
    every key: CallKey {
      if (old self).find_call(key) is some(earlier) {
        @find_call(key) is some(call) and call.follows(earlier)
      }
    }
  }

// What one request did to a call.
pub data Progress {
  group: Text?,  // the group to try, or none if the entries are exhausted
  call: Call,
  first_step: Size,               // where this request's steps begin
  reported: GroupChange? = none,  // what its cause did to the group of the offer before
}

pub type Decision =
  | advanced(Progress)
  | held_back(call: Call, reported: GroupChange?)  // There's no room for it to ask more groups.
  | no_route
  | too_many_calls
  | duplicate_call
  | unknown_call

// Whether the decision's steps are what the `earlier` groups said, and its offer is the only
// attempt that has been counted since, and the only one that the call can report on.
spec fn Selector.has_asked_groups(
  self,
  earlier: Groups,
  decision: Decision,
  now: MonotonicTime,
) -> Bool {
  :advanced(progress) = decision else return identical(@groups, earlier)
  progress.call.has_asked(earlier, progress.first_step, progress.group, now)
    and @groups.has_counted(earlier, progress.group, now)
    and progress.call.awaits_report_on(@groups, progress.group)
}

// Whether `later` are these groups once they've heard of `cause`. Only the group of the call's
// latest offer does, and only if that hasn't been reported.
spec fn Selector.reports_to(
  self,
  later: Groups,
  key: CallKey,
  cause: CauseCode?,
  now: MonotonicTime,
) -> Bool {
  if @find_call(key) is some(call) and call.report_of(cause) is some(report) {
    later.has_heard(@groups, report, now)
  } else {
    identical(later, @groups)
  }
}

spec fn Selector.open_call(self, key: CallKey) -> OpenCall? { @calls.get(key) }

fn Selector.calls_of(self, controller: Str) -> Int { @call_counts.get(controller) else 0 }

// Whether every call but this one is as it was in `earlier`, and none has been opened.
spec fn Selector.keeps_other_calls(self, earlier: Selector, key: CallKey) -> Bool {
  every other: CallKey {
    other == key or @open_call(other) == earlier.open_call(other)
  }
}

pub fn Selector.new(
  take routes: Frozen<Table>,
  max_calls: Size,
  counted_since: MonotonicTime,
) -> Selector {
  claim identical(result.routes, routes)
    and result.calls.is_empty()
    and result.max_calls == max_calls
  claim result.groups.has_loaded(Groups.new(counted_since), routes.groups)

  var groups = Groups.new(counted_since)
  _ = groups.load(routes.groups)
  Selector { routes, groups, max_calls }
}

// Whether loading this table would leave a working server. `memory` already counts the table
// itself.
pub fn Selector.has_room_for(self, routes: Frozen<Table>, memory: Memory) -> Bool {
  // Staff can always change settings, or go back to a smaller table.
  claim if routes.bytes <= @routes.bytes and routes.groups.all((name, _) => @groups.has(name)) {
    result
  }

  added = @groups.bytes_to_load(routes.groups)
  (added == 0 and routes.bytes <= @routes.bytes) or memory.lets_table_in(added, @routes.bytes)
}

// New calls use the new entries. The new limits apply to every call.
pub fn Selector.load(edit self, take routes: Frozen<Table>) -> List<GroupChange> {
  // **Loading.** No call in progress is dropped or changed.
  claim identical(@calls, old @calls) and @max_calls == old @max_calls

  // The new entries and limits are in force, and every group keeps its count.
  claim identical(@routes, routes) and @groups.has_loaded(old @groups, routes.groups)

  growth = @groups.bytes_to_load(routes.groups) + routes.bytes - @routes.bytes
  if growth > 0 { @granted_bytes = max(@call_bytes, @granted_bytes - growth) }
  changes = @groups.load(routes.groups)
  @routes = routes
  changes
}

pub fn Selector.look_up(self, digits: Digits, at: LocalTime) -> Chain? {
  claim result == @routes.choose(digits, at)

  @routes.choose(digits, at)
}

pub fn Selector.find_call(self, key: CallKey) -> Call? {
  claim result == @open_call(key)?.call

  (try @calls.get(key)).call
}

pub fn Selector.begin_call(
  edit self,
  key: CallKey,
  digits: Digits,
  at: LocalTime,
  now: MonotonicTime,
  memory: Memory,
) -> Decision {
  // A repeated request can't take a call back to the top of its list.
  claim if (old self).find_call(key) is not none {
    result is :duplicate_call and identical(self, old self)
  }

  // A new call starts at the top of the entries that the table chooses, which a lookup shows.
  spec chosen = (old self).look_up(digits, at)

  claim (result is :no_route) == ((old self).find_call(key) is none and chosen is none)
  claim if result is :advanced(progress) {
    chosen == progress.call.chain and progress.first_step == 0
  }

  // A new call that has an entry is opened, unless memory is short or its controller has too many.
  spec needed = old @call_bytes + key.call_bytes()
  spec has_memory = memory.lets_calls_grow_to(needed)
    or (needed <= old @granted_bytes and memory.lets_calls_reuse_room())

  claim if (old self).find_call(key) is none and chosen is not none {
    (result is :advanced(_)) == (has_memory and (old self).calls_of(key.controller) < @max_calls)
  }

  // The room that other calls have left is enough, until memory is 75% full.
  claim if result is :too_many_calls and needed <= old @granted_bytes {
    (old self).calls_of(key.controller) >= @max_calls or memory.used >= memory.limit / 100 * 75
  }

  // The call is kept, and its first offer is remembered. One that's turned away isn't kept.
  claim if result is :advanced(progress) {
    @open_call(key) == OpenCall { call: progress.call, last_asked: now }
      and progress.call.time == at
      and if progress.group is some(group) { progress.call.was_offered(group) }
  } else {
    @open_call(key) == (old self).open_call(key)
  }

  claim @keeps_other_calls(old self, key) and @has_asked_groups(old @groups, result, now)
  claim if result is :advanced(progress) {
    every step: Int { progress.call.cause_at(step) is none }
  }

  if @calls.has(key) { return :duplicate_call }
  chain = @routes.choose(digits, at) else return :no_route
  count = @calls_of(key.controller)
  bytes = @call_bytes + key.call_bytes()
  fits = if bytes <= @granted_bytes {
    memory.lets_calls_reuse_room()
  } else {
    memory.lets_calls_grow_to(bytes)
  }

  if not fits or count >= @max_calls { return :too_many_calls }

  var call = Call.new(chain, at)
  group = call.next_group(edit @groups, now)
  @calls[key] = OpenCall { call, last_asked: now }
  @call_counts[key.controller] = count + 1
  @call_bytes = bytes
  @granted_bytes = max(@granted_bytes, bytes)
  @most_calls = max(@most_calls, @calls.size)
  :advanced(Progress { group, call, first_step: 0 })
}

// Tells the group of the call's latest offer how that went.
fn Selector.report(edit self, key: CallKey, cause: CauseCode?, now: MonotonicTime) -> GroupChange? {
  claim (old self).reports_to(@groups, key, cause, now) and @keeps_other_calls(old self, key)
  claim if (old self).find_call(key) is some(earlier) {
    @find_call(key) is some(call)
      and call.has_recorded(earlier, cause)
      and call.steps.size == earlier.steps.size
  } else {
    @open_call(key) is none
  }

  code = try cause
  edit open = @calls.get(key) else return none
  @groups.report(try open.call.report(code), now)
}

pub fn Selector.continue_call(
  edit self,
  key: CallKey,
  cause: CauseCode?,
  now: MonotonicTime,
  memory: Memory,
) -> Decision {
  // An open call is only held back if it has groups left and no room to ask them. It then stays
  // open where it was, and keeps the cause.
  claim (result is :held_back(_, _))
    == ((old self).find_call(key) is some(earlier)
      and not earlier.is_exhausted()
      and not memory.lets_call_go_on(earlier.listed()))
  claim if result is :held_back(call, _) {
    (old self).find_call(key) is some(earlier)
      and @open_call(key) == OpenCall { call, last_asked: now }
      and call.follows(earlier)
      and call.has_recorded(earlier, cause)
      and call.steps.size == earlier.steps.size
      and call.offer_era is none
  }

  // A call with up to eight groups is never held back until memory is 80% full.
  claim if result is :held_back(call, _) and call.listed() <= 8 {
    memory.used >= memory.limit / 100 * 80
  }

  // Any other gets a group or is exhausted. The group is new to it, and is remembered.
  claim if (old self).find_call(key) is some(earlier) {
    result is :held_back(_, _)
      or (result is :advanced(progress)
        and @open_call(key) == OpenCall { call: progress.call, last_asked: now }
        and progress.call.follows(earlier)
        and progress.call.has_recorded(earlier, cause)
        and progress.first_step == earlier.steps.size
        and if progress.group is some(group) {
          not earlier.was_offered(group) and progress.call.was_offered(group)
        })
  } else {
    result is :unknown_call and @open_call(key) is none
  }

  // The cause is reported, and then the groups are asked.
  claim @keeps_other_calls(old self, key)
  claim any told: Groups {
    (old self).reports_to(told, key, cause, now) and @has_asked_groups(told, result, now)
  }

  reported = @report(key, cause, now)
  edit open = @calls.get(key) else return :unknown_call
  open.last_asked = now
  if not memory.lets_call_go_on(open.call.listed()) and open.call.has_groups_left() {
    open.call.reject()
    return :held_back(open.call, reported)
  }

  first_step = open.call.steps.size
  group = open.call.next_group(edit @groups, now)
  :advanced(Progress { group, call: open.call, first_step, reported })
}

pub fn Selector.end_call(
  edit self,
  key: CallKey,
  cause: CauseCode?,
  now: MonotonicTime,
) -> GroupChange? {
  claim @open_call(key) is none and @keeps_other_calls(old self, key)
  claim (old self).reports_to(@groups, key, cause, now)

  reported = @report(key, cause, now)
  if @calls.swap_remove(key) is not none {
    @call_counts[key.controller] -= 1
    @call_bytes -= key.call_bytes()
  }

  reported
}

// Forgets the calls that a controller has left without an END.
pub fn Selector.forget_idle_calls(edit self, now: MonotonicTime) {
  // A call is forgotten exactly when it has been idle for ten minutes. The rest are as they were.
  claim every key: CallKey {
    if (old self).open_call(key) is some(open) and now - open.last_asked < 10m {
      @open_call(key) == open
    } else {
      @open_call(key) is none
    }
  }

  spec all = @calls.entry_list()

  for at in 0..@calls.size {
    spec kept = all[..at].filter(each => now - each.value.last_asked < call_lifetime)

    invariant @call_bytes
      == kept.sum(each => each.key.call_bytes()) + all[at..].sum(each => each.key.call_bytes())
    invariant every name: Text {
      (@call_counts.get(name) else 0)
        == kept.count(each => each.key.controller == name)
          + all[at..].count(each => each.key.controller == name)
    }

    key = @calls.key_at(at)
    if now - @calls.value_at(at).last_asked >= call_lifetime {
      @call_counts[key.controller] -= 1
      @call_bytes -= key.call_bytes()
    }
  }

  @calls.retain((_, open) => now - open.last_asked < call_lifetime)
}

// The memory that `pack_calls` needs while it runs. It's none until a quarter of the calls are
// gone.
pub fn Selector.bytes_to_pack(self) -> Size? {
  if 4 * @calls.size >= 3 * @most_calls { return none }
  var bytes: Size = 0
  for key, open in @calls {
    lists = 8 * open.call.chain.size + 5 * open.call.steps.size
    bytes = bytes.plus_capped(key.call_bytes() + lists)
  }

  bytes
}

// Gives the room of calls that are over back to the process, so that a load can use it.
pub fn Selector.pack_calls(edit self) {
  claim @calls == old @calls

  @calls.shrink_to_fit()

  // Each call that's left holds on to the pages that its parts are in. Copies lie close together.
  @calls = copy @calls
  @most_calls = @calls.size
}

// Blocks or unblocks a group. Returns false if no table has declared it.
pub fn Selector.set_blocked(edit self, name: Str, is_blocked: Bool) -> Bool {
  claim result == @groups.has(name) and @groups.has_set_blocked(old @groups, name, is_blocked)
  claim identical(@calls, old @calls)

  @groups.set_blocked(name, is_blocked)
}

pub fn Selector.status(self, name: Str, now: MonotonicTime) -> Status? {
  claim result == @groups.get(name)?.status(now)

  @groups.status(name, now)
}

pub fn Selector.out_of_service(self, now: MonotonicTime) -> List<(Text, State)> {
  claim result == @groups.out_of_service(now)

  @groups.out_of_service(now)
}
