// Every attempt that a group has taken. The claims about its limit are stated on this plain list,
// which only proofs see, so it costs nothing at run time.
import ./window_limit { WindowLimit }

pub spec data History {
  times: List<MonotonicTime>,
  limit_from: Int,  // how many came before the limit or the period last changed
} where 0 <= limit_from <= times.size

pub spec fn History.empty() -> History { History { times: [], limit_from: 0 } }

pub spec fn History.plus(self, time: MonotonicTime) -> History {
  History { ..self, times: @times + [time] }
}

pub spec fn is_in_order(times: [MonotonicTime]) -> Bool {
  every later in 0..times.size {
    every earlier in 0..later { times[earlier] <= times[later] }
  }
}

pub spec fn History.is_in_order_until(self, time: MonotonicTime) -> Bool {
  is_in_order(@times) and every at in @times { at <= time }
}

pub spec fn History.after_load(self, earlier: WindowLimit, limit: WindowLimit) -> History {
  if limit == earlier { self } else { History { ..self, limit_from: @times.size } }
}

// Whether no period, wherever it begins, holds too many of the attempts made under this limit.
pub spec fn History.is_within(self, limit: WindowLimit) -> Bool {
  every start: MonotonicTime {
    @times[@limit_from..].count(at => 0s <= at - start < limit.per) <= limit.n
  }
}

// How many of all the attempts were less than `span` old at `time`.
pub spec fn History.younger_than(self, span: Duration, time: MonotonicTime) -> Int {
  @times.count(at => time - at < span)
}

// Whether a whole allowance was taken in the last period. A large limit may look back a little
// further.
pub spec fn History.has_spent(self, limit: WindowLimit, time: MonotonicTime) -> Bool {
  leeway = if limit.n > 4096 { limit.per / 4096 + 1ms } else { 0s }
  @younger_than(limit.per + leeway, time) >= limit.n
}
