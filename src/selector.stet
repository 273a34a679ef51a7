// The state that all connections share: the table, the groups' counts and the calls in progress.
// Each request is one method, so no other request comes between a check and its change.
must only panic explicitly

import ./call { Call }
import ./groups { Groups }
import ./routing { Digits, Entry, Table }
import ./time_rule { LocalTime }

pub shared port Shared = Selector { look_up, begin_call, continue_call, end_call }

// Each controller chooses its own ids.
pub data CallKey { controller: Text, id: Text }

pub type Selector { routes: Frozen<Table>, groups: Groups, calls: Map<CallKey, Call> = Map() }

pub type Decision = offer(group: Text) | exhausted | no_route | duplicate_call | unknown_call

pub fn Selector.new(take routes: Frozen<Table>) -> Selector {
  var groups = Groups.new()
  for name, limit in routes.limits { groups.set_limit(name, limit) }
  Selector { routes, groups }
}

pub fn Selector.look_up(self, digits: Digits, at: LocalTime) -> Frozen<Entry>? {
  @routes.choose(digits, at)
}

pub fn Selector.begin_call(
  edit self,
  key: CallKey,
  digits: Digits,
  at: LocalTime,
  now: MonotonicTime,
) -> Decision {
  // A repeated request can't take a call back to the top of its list.
  claim if (old @calls).has(key) { result is :duplicate_call and identical(self, old self) }

  if @calls.has(key) { return :duplicate_call }
  entry = @routes.choose(digits, at) else return :no_route
  @calls[key] = Call.new(entry)
  @continue_call(key, now)
}

pub fn Selector.continue_call(edit self, key: CallKey, now: MonotonicTime) -> Decision {
  edit call = @calls.get(key) else return :unknown_call
  :offer(call.next_group(edit @groups, now) else return :exhausted)
}

pub fn Selector.end_call(edit self, key: CallKey) { @calls.swap_remove(key) }
