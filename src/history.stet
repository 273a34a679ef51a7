// Every attempt that a group has taken. The claims about its limit are stated on this plain list,
// which only proofs see, so it costs nothing at run time.
import rate_limit { WindowLimit }

pub spec data History {
  times: List<Int>,  // in microseconds on the steady clock
  period_from: Int,  // how many came before the period last changed
  limit_from: Int,   // how many came before the limit or the period last changed
} where 0 <= period_from <= limit_from <= times.size

pub spec fn History.empty() -> History { History { times: [], period_from: 0, limit_from: 0 } }

pub spec fn History.plus(self, time: Int) -> History { History { ..self, times: @times + [time] } }

pub spec fn History.after_load(self, earlier: WindowLimit, limit: WindowLimit) -> History {
  if limit == earlier { return self }
  period_from = if limit.per == earlier.per { @period_from } else { @times.size }
  History { times: @times, period_from, limit_from: @times.size }
}

// How many attempts since the period last changed were less than `per` old at `time`.
pub spec fn History.in_last_period(self, per: Duration, time: Int) -> Int {
  @times[@period_from..].count(at => time - at < per.micros())
}

// Whether no period, wherever it begins, holds too many of the attempts made under this limit.
pub spec fn History.is_within(self, limit: WindowLimit) -> Bool {
  every start: Int {
    @times[@limit_from..].count(at => start <= at < start + limit.per.micros()) <= limit.n
  }
}
