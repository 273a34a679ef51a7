// How full the server's memory is, and how full each kind of request may make it.
//
// Past about 84% of the limit, the runtime ends any connection whose request adds data, with no
// reply. So everything here stops short of that.
must not panic

import runtime

// What's kept free for a call is enough for this many groups.
const short_list_size = 8

// `used` is what outlasts a request. The runtime counts it by whole pages and spare capacity, so it
// rises in steps, and may not fall when a call ends.
pub data Memory { limit: Size, used: Size }

pub fn Memory.now() -> Memory {
  limit = runtime.read(:memory_limit) else return Memory { limit: Size.largest(), used: 0 }
  used = runtime.read(:memory_long_lived) else 0
  Memory { limit: Size.of(limit) else Size.largest(), used: Size.of(used) else 0 }
}

fn Memory.left_under(self, percent: u8) -> Int { @limit / 100 * percent - @used }

// Whether the open calls may take more than they ever have. Half as much again is kept free, for
// what they'll need later.
pub fn Memory.lets_calls_grow_to(self, bytes: Int) -> Bool { bytes / 2 < @left_under(70) }

// Whether a new call may have the room that others have left. The extra five percent is for room
// that's free but still counted as used.
pub fn Memory.lets_calls_reuse_room(self) -> Bool { @left_under(75) > 0 }

// Whether a call whose entries list this many groups may ask more of them, which adds to its steps
// and to their counts. Long lists stop first, so that they can't take the room of short ones.
pub fn Memory.lets_call_go_on(self, listed: Int) -> Bool {
  @left_under(if listed <= short_list_size { 80 } else { 70 }) > 0
}

// How much it may take to read a table beside open calls. There's always room for a small one.
pub fn Memory.room_to_read_table(self) -> Int { max(@left_under(77), @limit / 100) }

// Whether a table that has been read may be put in force, which adds some bytes and then frees
// some. It has to leave room for new calls.
pub fn Memory.lets_table_in(self, added: Int, freed: Size) -> Bool {
  added < @left_under(75) and added < @left_under(66) + freed
}
