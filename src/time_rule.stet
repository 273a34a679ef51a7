// The days and times when a routing entry applies.
must not panic

import time

const minutes_per_day = 24 * 60

pub type Weekday = mon | tue | wed | thu | fri | sat | sun

// Minutes since midnight.
pub type Minute = Int where 0 <= it < minutes_per_day

// A range stops just before its end, which may be 24:00.
pub type EndMinute = Int where 0 <= it <= minutes_per_day

pub data LocalTime { day: Weekday, minute: Minute }

// Reads an RFC 3339 time. The local time is the clock as it's written, in the text's own offset.
pub fn LocalTime.parse(text: Str) -> LocalTime? {
  _ = time.Timestamp.parse(text) catch _ { return none }

  // These come from the text, since a Timestamp moves a leap second into the next minute.
  date = try time.Date.parse(try text.slice(0, 10))
  minute = try Minute.of(try parse_clock(try text.slice(11, 16)))
  LocalTime { day: Weekday.all[date.weekday() - 1], minute }
}

pub fn LocalTime.text(self) -> Text { "{@day.name}@{clock_text(@minute)}" }

// It spans midnight if `end` is before `start`.
pub data TimeRule { days: List<Weekday>, start: Minute, end: EndMinute } where start != end

pub fn TimeRule.covers(self, at: LocalTime) -> Bool {
  claim if @start < @end { result == (@days.has(at.day) and @start <= at.minute < @end) }

  // **Midnight.** A rule that spans midnight covers exactly the minutes at or after its start, or
  // before its end.
  claim if @end < @start {
    result == (@days.has(at.day) and (at.minute >= @start or at.minute < @end))
  }

  has_started = at.minute >= @start
  has_ended = at.minute >= @end
  is_in_hours = if @start < @end {
    has_started and not has_ended
  } else {
    has_started or not has_ended
  }

  is_in_hours and @days.has(at.day)
}

// A day rule and the night rule with the same two times leave no minute without a route, and no
// minute with both.
pub proof fn day_and_night_share_the_clock(day: TimeRule, night: TimeRule, at: LocalTime) {
  require night.start == day.end and night.end == day.start
  require day.days.has(at.day) and night.days.has(at.day)
  claim day.covers(at) != night.covers(at)
}

pub fn TimeRule.text(self) -> Text {
  days = if @days.size == 7 { "daily" } else { @days.map(day => day.name).join(",") }
  "{days}@{clock_text(@start)}-{clock_text(@end)}"
}

fn clock_text(minute: EndMinute) -> Text {
  "{(minute / 60).zero_pad(2)}:{(minute % 60).zero_pad(2)}"
}

// Reads a rule such as `mon-fri,sun@22:00-06:00`.
pub fn TimeRule.parse(text: Str) -> TimeRule? {
  (days, hours) = text.cut('@')
  (from, until) = (try hours).cut('-')
  start = try Minute.of(try parse_clock(from))
  end = try parse_clock(try until)
  if start == end { return none }  // It could mean all day or never.
  TimeRule { days: try parse_days(days), start, end }
}

fn parse_clock(text: Str) -> EndMinute? {
  if text == "24:00" { return minutes_per_day }
  if text.size != "00:00".size { return none }
  clock = try time.TimeOfDay.parse(text)
  clock.hour * 60 + clock.minute
}

// Returns each day once, from Monday on. A range may run through the weekend, as `fri-mon` does.
fn parse_days(text: Str) -> List<Weekday>? {
  if text == "daily" { return copy Weekday.all[..] }
  var is_named = [false; 7]
  for range in text.split(',') {
    (from, through) = range.cut('-')
    first = Int(try Weekday.from_name(from))
    last = Int(try Weekday.from_name(through else from))
    for later in 0..=(last - first).floor_mod(7) { is_named[(first + later) % 7] = true }
  }

  Weekday.all.filter(day => is_named[Int(day)])
}
