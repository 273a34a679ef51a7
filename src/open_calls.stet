// The calls in progress, and the accounts that say whether there's room for another.
must not panic

import ./call { Call }
import ./memory { Memory }

// It's well over the three minutes that a group may ring before it fails.
const call_lifetime = 10m

// Each controller chooses its own ids.
pub data CallKey { controller: Text, id: Text }

pub fn CallKey.call_bytes(self) -> Int { memory.call_bytes(@id.size) }

pub data OpenCall { call: Call, last_asked: MonotonicTime }

// How many calls each controller has, and what they all take.
type Totals { counts: Map<Text, Int> = Map(), bytes: Int = 0 }

fn Totals.of(calls: Map<CallKey, OpenCall>) -> Totals {
  claim result.bytes == calls.keys().sum(key => key.call_bytes())
  claim every controller: Text {
    result.count(controller) == calls.keys().count(key => key.controller == controller)
  }

  proved require calls.keys().sum(key => key.call_bytes()) <= 1 << 60

  var totals = Totals {}
  for at in 0..calls.size {
    spec counted = calls.keys()[..at]

    invariant totals.bytes == counted.sum(key => key.call_bytes())
    invariant every name: Text {
      totals.count(name) == counted.count(key => key.controller == name)
    }

    totals.add(calls.key_at(at))
  }

  totals
}

fn Totals.count(self, controller: Str) -> Int { @counts.get(controller) else 0 }

fn Totals.add(edit self, key: CallKey) {
  proved require @count(key.controller) < Size.largest() and @bytes <= 1 << 60

  @counts.get_or_insert(key.controller, 0) += 1
  @bytes += key.call_bytes()
}

fn Totals.remove(edit self, key: CallKey) {
  proved require @count(key.controller) > 0 and @bytes >= 0

  @counts[key.controller] -= 1
  @bytes -= key.call_bytes()
}

pub type OpenCalls {
  pub readonly max_calls: Size,  // for each controller

  // All controllers share one map, since a map keeps the room of the calls that leave it.
  pub readonly by_key: Map<CallKey, OpenCall> = Map(),
  totals: Totals = Totals {},
  pub readonly granted_bytes: Int = 0,  // the peak of `bytes`, less what loads have taken
  most_calls: Size = 0,                 // since the calls were last packed
}
  // **Only open calls count,** toward a controller's limit and toward the room for new calls.
  claim every controller: Text {
    @count_of(controller) == @by_key.keys().count(key => key.controller == controller)
  }
  claim @bytes() == @by_key.keys().sum(key => key.call_bytes())
  claim 0 <= @bytes() <= @granted_bytes <= 1 << 60

pub fn OpenCalls.new(max_calls: Size) -> OpenCalls { OpenCalls { max_calls } }

pub spec fn OpenCalls.count_of(self, controller: Str) -> Int { @totals.count(controller) }

pub spec fn OpenCalls.bytes(self) -> Int { @totals.bytes }

pub fn OpenCalls.get(self, key: CallKey) -> edit OpenCall? { @by_key.get(key) }

// Whether the call's controller may open another, and there's memory for it.
pub fn OpenCalls.can_open(self, key: CallKey, memory: Memory) -> Bool {
  bytes = @totals.bytes + key.call_bytes()
  fits = if bytes <= @granted_bytes {
    memory.lets_calls_reuse_room()
  } else {
    memory.lets_calls_grow_to(bytes)
  }

  fits and @totals.count(key.controller) < @max_calls
}

pub fn OpenCalls.add(edit self, key: CallKey, take open: OpenCall) {
  proved require not @by_key.has(key) and @bytes() + key.call_bytes() <= 1 << 60

  @totals.add(key)
  @by_key[key] = open
  @granted_bytes = max(@granted_bytes, @totals.bytes)
  @most_calls = max(@most_calls, @by_key.size)
}

pub fn OpenCalls.remove(edit self, key: CallKey) {
  if @by_key.swap_remove(key) is not none { @totals.remove(key) }
}

pub fn OpenCalls.forget_idle(edit self, now: MonotonicTime) {
  size = @by_key.size
  @by_key.retain((_, open) => now - open.last_asked < call_lifetime)
  if @by_key.size < size { @totals = Totals.of(@by_key) }
}

// A load takes this much of the room that calls have left, or all of it if there's less.
pub fn OpenCalls.give_up_room(edit self, bytes: Int) {
  if bytes > 0 { @granted_bytes = max(@totals.bytes, @granted_bytes - bytes) }
}

// The memory that `pack` needs while it runs. It's none until a quarter of the calls are gone.
pub fn OpenCalls.bytes_to_pack(self) -> Size? {
  if 4 * @by_key.size >= 3 * @most_calls { return none }
  var bytes: Size = 0
  for key, open in @by_key {
    copied = memory.bytes_to_copy_call(key.id.size, open.call.chain.size, open.call.steps.size)
    bytes = bytes.plus_capped(copied)
  }

  bytes
}

// Gives the room of calls that are over back to the process, so that a load can use it.
pub fn OpenCalls.pack(edit self) {
  @by_key.shrink_to_fit()

  // Each call that's left holds on to the pages that its parts are in. Copies lie close together.
  @by_key = copy @by_key
  @most_calls = @by_key.size
}
