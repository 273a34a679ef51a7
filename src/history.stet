// Every attempt that a group has taken. The claims about its limit are stated on this plain list,
// which only proofs see, so it costs nothing at run time.
import rate_limit { WindowLimit }

pub spec data History {
  times: List<Int>,  // in microseconds on the steady clock
  period_from: Int,  // how many came before the period last changed
  limit_from: Int,   // how many came before the limit or the period last changed

  // Whether a load has replaced a limit that was too large to time each attempt by itself.
  has_left_large_limit: Bool,
} where 0 <= period_from <= limit_from <= times.size

pub spec fn History.empty() -> History {
  History { times: [], period_from: 0, limit_from: 0, has_left_large_limit: false }
}

pub spec fn History.plus(self, time: Int) -> History { History { ..self, times: @times + [time] } }

pub spec fn History.is_in_order_until(self, time: Int) -> Bool {
  every later in 0..@times.size {
    @times[later] <= time and every earlier in 0..later { @times[earlier] <= @times[later] }
  }
}

pub spec fn History.after_load(self, earlier: WindowLimit, limit: WindowLimit) -> History {
  if limit == earlier { return self }
  History {
    times: @times,
    period_from: if limit.per == earlier.per { @period_from } else { @times.size },
    limit_from: @times.size,
    has_left_large_limit: @has_left_large_limit
      or earlier.n > earlier.exact
      or limit.exact != earlier.exact,
  }
}

// How many attempts since the period last changed were less than `per` old at `time`.
pub spec fn History.in_last_period(self, per: Duration, time: Int) -> Int {
  @times[@period_from..].count(at => time - at < per.micros())
}

// Whether no period, wherever it begins, holds too many of the attempts made under this limit.
pub spec fn History.is_within(self, limit: WindowLimit) -> Bool {
  every start: Int {
    @times[@limit_from..].count(at => start <= at < start + limit.per.micros()) <= limit.n
  }
}

// How many of all the attempts were less than `span` old at `time`.
pub spec fn History.younger_than(self, span: Int, time: Int) -> Int {
  @times.count(at => time - at < span)
}

// Whether a whole allowance was taken in the last period. A large limit may look back a little
// further.
pub spec fn History.has_spent(self, limit: WindowLimit, time: Int) -> Bool {
  leeway = if limit.n > limit.exact { limit.per.micros() / limit.exact + 1000 } else { 0 }
  @younger_than(limit.per.micros() + leeway, time) >= limit.n
}
