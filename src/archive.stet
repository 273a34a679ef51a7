// A group's older attempts, as far back as any limit that a load could set would look.
//
// Attempts that are close together are merged into a run, which is timed by its latest. An attempt
// can only matter to a period that's longer than its age, and a longer period has more leeway, so
// runs can widen as they age. A day of any traffic then fits in under 60,000 runs.
must not panic

part proofs/archive

import ./history { is_in_order }
import ./window_limit { max_attempts, max_period }

// Counting back from the archive's latest attempt, a run holds those that come after the run before
// it, up to and including number `through`.
data Run { latest: MonotonicTime, through: Int } where 1 <= through <= max_attempts

pub type Archive {
  pub readonly times: ProofOnly<List<MonotonicTime>> = proof_only([]),  // oldest first
  pub readonly merged_at: MonotonicTime = MonotonicTime.distant_past(),
  runs: List<Run> = [],  // newest first
}
  claim is_in_order(@times) and stand_for(@runs, @times, @merged_at)

pub fn Archive.new() -> Archive { Archive {} }

// How much too long an attempt of this age may be counted.
fn leeway_at(age: Duration) -> Duration { max(age, 0s) / 4096 + 1ms }

// The start of the slot that an attempt is in at `now`. Only attempts in one slot are merged.
fn slot_of(at: MonotonicTime, now: MonotonicTime) -> MonotonicTime {
  claim 0s <= at - result < leeway_at(now - at)

  origin = MonotonicTime.distant_past()
  origin + 1us * aligned((at - origin).micros(), leeway_at(now - at).micros())
}

// Rounds down to a multiple of the largest power of two that's no more than `most`. So a slot later
// becomes part of a wider one, and is never split.
fn aligned(micros: Int, most: Int) -> Int {
  proved require micros >= 0 and most > 0
  claim 0 <= result and 0 <= micros - result < most

  shift = most.bit_width() - 1
  (micros >> shift) << shift
}

// When the nth attempt from the end was, or else a little later. It's none if there was no such
// attempt, and may be if no period could hold it.
pub fn Archive.nth_latest(self, n: Int) -> MonotonicTime? {
  proved require 1 <= n <= max_attempts

  spec nth = @times.size - n

  claim if result is some(at) {
    nth >= 0 and 0s <= at - @times[nth] < leeway_at(@merged_at - at)
  } else {
    nth < 0 or @merged_at - @times[nth] >= max_period
  }

  @runs.get(@runs.partition_point(run => run.through < n))?.latest
}

// How many attempts are less than `span` old at `now`. The last run that it counts may hold a few
// that are a little older.
pub fn Archive.younger_than(self, span: Duration, now: MonotonicTime) -> Int {
  proved require 0s < span <= max_period and now >= @merged_at
  claim 0 <= result <= min(@times.size, max_attempts)
  claim if result > 0 { now - @times[@times.size - result] < span + leeway_at(span) }
  claim if result < min(@times.size, max_attempts) {
    now - @times[@times.size - result - 1] >= span
  }

  young = @runs.partition_point(run => now - run.latest < span)
  if young == 0 { 0 } else { @runs[young - 1].through }
}

// Adds attempts, oldest first, that came after all of the archive's.
pub fn Archive.add(edit self, attempts: [MonotonicTime], now: MonotonicTime) {
  proved require attempts.size <= max_attempts and now >= @merged_at
  proved require is_in_order(@times + attempts)
  claim @times == old @times + attempts and @merged_at == now

  runs = with_attempts(@runs, attempts)
  proof attempts_are_held(@runs, runs, @times, attempts, @merged_at, now)
  @times = proof_only(@times + attempts)
  @runs = merged(runs, now, @times)
  @merged_at = now
}

// Puts a run for each attempt in front. No limit looks further back than `max_attempts`.
fn with_attempts(runs: [Run], attempts: [MonotonicTime]) -> List<Run> {
  proved require attempts.size <= max_attempts
  claim has_added(result, runs, attempts)

  var all = List<Run>()
  for back in 1..attempts.size + 1 {
    all.push(Run { latest: attempts[attempts.size - back], through: back })
  }

  for run in runs {
    all.push(Run { ..run, through: min(run.through + attempts.size, max_attempts) })
  }

  all
}

// Joins the runs that share a slot, and leaves out those that no period could hold.
fn merged(runs: [Run], now: MonotonicTime, times: ProofOnly<List<MonotonicTime>>) -> List<Run> {
  proved require stand_for(runs, times, now)
  claim stand_for(result, times, now)

  var kept = List<Run>()
  for at, run in runs {
    invariant are_true(kept, times, now) and held_by(kept, kept.size) == held_by(runs, at)

    if now - run.latest >= max_period { break }
    if edit kept.last() is some(newer) and slot_of(newer.latest, now) == slot_of(run.latest, now) {
      newer.through = run.through
    } else {
      kept.push(run)
    }
  }

  kept
}
