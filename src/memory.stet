// The plan for memory: what each thing takes, and how full each kind of work may make the server.
must not panic

import runtime

// Each kind of work stops once this much of the limit is used, so it can't take the room of the
// work below it. A larger table goes first, then new calls, and open calls with a short list last.
table Mark       | percent: u8 {
  table_in_force | 66  // A table has to leave room for new calls.
  more_calls     | 70  // The open calls take more than they ever have.
  long_list      | 70  // A call with a long list asks more groups.
  reused_room    | 75  // Room that calls have left is free, but may still be counted as used.
  both_tables    | 75  // A load has added its groups, and hasn't yet freed the old table.
  reading_table  | 77  // A file's text is only needed until it's parsed.
  short_list     | 80  // A call with a short list asks more groups.
}

// The marks are in order. They all stop short of 84%, past which the runtime ends any connection
// whose request adds data, with no reply.
claim every at in 1..Mark.all.size { Mark.all[at - 1].percent <= Mark.all[at].percent }
claim every mark: Mark { mark.percent < 84 }

// What's kept free for a call is enough for this many groups.
const short_list_size = 8

// A busy connection takes about 26 KB. The listener would let them have half of the memory, and
// telling it that each takes this much holds them to the tenth that calls and tables leave.
pub const connection_bytes = 128 << 10

// What a group takes before its first attempt, with the longest name. Its count isn't planned for.
const group_bytes = 216

// A call holds a pointer to each of its entries.
const entry_bytes = 8

// A step has two bytes for its place, one for its verdict and two for its optional cause.
const step_bytes = 5

// About what an open call takes, with a short list. It's the same for every controller.
pub fn call_bytes(id_size: Size) -> Int { 192 + id_size.round_up(16) }

// Enough for a copy of a call, however long its list is.
pub fn bytes_to_copy_call(id_size: Size, entries: Size, steps: Size) -> Int {
  call_bytes(id_size) + entry_bytes * entries + step_bytes * steps
}

// About what it takes to add groups to those that are `known`. A large map grows by at least an
// eighth.
pub fn bytes_to_add_groups(added: Size, known: Size) -> Int {
  proved require added <= Size.max_items()

  if added == 0 { 0 } else { group_bytes * max(added, known / 8) }
}

// `used` is what outlasts a request. The runtime counts it by whole pages and spare capacity, so it
// rises in steps, and may not fall when a call ends.
pub data Memory { limit: Size, used: Size }

pub fn Memory.now() -> Memory {
  limit = runtime.read(:memory_limit) else return Memory { limit: Size.largest(), used: 0 }
  used = runtime.read(:memory_long_lived) else 0
  Memory { limit: Size.of(limit) else Size.largest(), used: Size.of(used) else 0 }
}

fn Memory.left_under(self, mark: Mark) -> Int { @limit / 100 * mark.percent - @used }

// Whether the open calls may take more than they ever have. Half as much again is kept free, for
// what they'll need later.
pub fn Memory.lets_calls_grow_to(self, bytes: Int) -> Bool { bytes / 2 < @left_under(:more_calls) }

// Whether a new call may have the room that others have left.
pub fn Memory.lets_calls_reuse_room(self) -> Bool { @left_under(:reused_room) > 0 }

// Whether a call whose entries list this many groups may ask more of them, which adds to its steps
// and to their counts.
pub fn Memory.lets_call_go_on(self, listed: Int) -> Bool {
  @left_under(if listed <= short_list_size { :short_list } else { :long_list }) > 0
}

// How much it may take to read a table beside open calls. There's always room for a small one.
pub fn Memory.room_to_read_table(self) -> Int { max(@left_under(:reading_table), @limit / 100) }

// Whether a table that has been read may be put in force. That adds its new groups to those that
// are known, and then frees the table before it, if there is one.
pub fn Memory.lets_table_in(
  self,
  new_groups: Size,
  known_groups: Size = 0,
  freed: Size = 0,
) -> Bool {
  proved require new_groups <= Size.max_items()

  added = bytes_to_add_groups(new_groups, known_groups)
  added < @left_under(:both_tables) and added < @left_under(:table_in_force) + freed
}
