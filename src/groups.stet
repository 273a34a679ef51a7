// Counts each trunk group's call attempts against its limit.
must not panic

import ./group { Group, State, Status, Verdict }
import ./group_settings { GroupSettings }
import ./health { Change, Era, Report }

// A group is never removed. Calls in progress may still need one that a new table leaves out, and
// its attempts have to count if a later table brings it back.
pub type Groups { pub readonly counted_since: MonotonicTime, by_name: Map<Text, Group> = Map() }

pub data GroupChange { group: Text, change: Change }

// Attempts from before `counted_since` are unknown, so each group takes none for one period after
// it.
pub fn Groups.new(counted_since: MonotonicTime) -> Groups { Groups { counted_since } }

pub fn Groups.has(self, name: Str) -> Bool { @by_name.has(name) }

pub spec fn Groups.get(self, name: Str) -> Group? { @by_name.get(name) }

// Whether every group but this one is as it was in `earlier`, and no other has been added.
pub spec fn Groups.keeps_others(self, earlier: Groups, name: Str) -> Bool {
  @counted_since == earlier.counted_since
    and every other: Text { other == name or identical(@get(other), earlier.get(other)) }
}

// Whether the group has these settings now. If it was in `earlier`, it has kept what a load keeps.
pub spec fn Groups.has_set(self, earlier: Groups, name: Str, settings: GroupSettings) -> Bool {
  group = @get(name) else return false
  was = earlier.get(name) else return group.is_new(settings, earlier.counted_since)
  group.has_loaded(was, settings)
}

// Whether this is `earlier` with these groups set, and every other group as it was.
pub spec fn Groups.has_loaded(self, earlier: Groups, declared: Map<Text, GroupSettings>) -> Bool {
  @counted_since == earlier.counted_since and every name: Text {
    if declared.get(name) is some(settings) {
      @has_set(earlier, name, settings)
    } else {
      identical(@get(name), earlier.get(name))
    }
  }
}

// Adds a group, or changes its settings and keeps its count.
pub fn Groups.set(edit self, name: Str, settings: GroupSettings) -> GroupChange? {
  claim @has_set(old self, name, settings) and @keeps_others(old self, name)

  edit group = @by_name.get_or_insert(name, Group.new(settings, @counted_since))
  was = group.health
  group.load(settings)
  GroupChange { group: name, change: try group.health.change_since(was) }
}

pub fn Groups.count(self) -> Size { @by_name.size }

pub fn Groups.count_new(self, declared: Map<Text, GroupSettings>) -> Size {
  declared.count((name, _) => not @has(name))
}

pub fn Groups.load(edit self, declared: Map<Text, GroupSettings>) -> List<GroupChange> {
  claim every name: Text { @has(name) == (declared.has(name) or (old self).has(name)) }
  claim @has_loaded(old self, declared)

  @by_name.reserve(@count_new(declared))
  var changes = List<GroupChange>()
  for name, settings in declared {
    invariant every other: Text {
      if not _rest.has(other) and declared.get(other) is some(set) {
        @has_set(old self, other, set)
      } else {
        identical(@get(other), (old self).get(other))
      }
    }

    if @set(name, settings) is some(change) { changes.push(change) }
  }

  changes
}

// What the group would say to a call at `now`.
pub spec fn Groups.verdict(self, name: Str, now: MonotonicTime) -> Verdict? {
  (try @get(name)).verdict(now)
}

// Whether this is `earlier` with one more attempt at `offered`, and none at any other group.
pub spec fn Groups.has_counted(self, earlier: Groups, offered: Text?, now: MonotonicTime) -> Bool {
  @counted_since == earlier.counted_since and every name: Text {
    if earlier.get(name) is some(was) {
      @get(name) is some(group) and group.has_counted(was, offered == name, now)
    } else {
      @get(name) is none
    }
  }
}

// Counts an attempt if the verdict is `offered`.
pub fn Groups.admit(edit self, name: Str, now: MonotonicTime) -> Verdict {
  proved require @has(name)
  claim @keeps_others(old self, name)
  claim (old self).verdict(name, now) == result
  claim @has_counted(old self, if result is :offered { name } else { none }, now)

  @by_name[name].admit(now)
}

pub spec fn Groups.has_set_blocked(self, earlier: Groups, name: Str, is_blocked: Bool) -> Bool {
  @keeps_others(earlier, name)
    and if earlier.get(name) is some(was) {
      @get(name) is some(group) and group.has_set_blocked(was, is_blocked)
    } else {
      not @has(name)
    }
}

// Returns false if there's no such group.
pub fn Groups.set_blocked(edit self, name: Str, is_blocked: Bool) -> Bool {
  claim result == @has(name) and @has_set_blocked(old self, name, is_blocked)

  edit group = @by_name.get(name) else return false
  group.set_blocked(is_blocked)
  true
}

pub fn Groups.era(self, name: Str) -> Era {
  proved require @has(name)

  @by_name[name].health.era
}

pub spec fn Groups.has_heard(self, earlier: Groups, report: Report, now: MonotonicTime) -> Bool {
  @keeps_others(earlier, report.group)
    and earlier.get(report.group) is some(was)
    and @get(report.group) is some(group)
    and group.has_heard(was, report, now)
}

pub fn Groups.report(edit self, report: Report, now: MonotonicTime) -> GroupChange? {
  proved require @has(report.group)
  claim @has_heard(old self, report, now)

  edit group = @by_name[report.group]
  was = group.health
  group.report(report, now)
  GroupChange { group: report.group, change: try group.health.change_since(was) }
}

pub fn Groups.status(self, name: Str, now: MonotonicTime) -> Status? {
  claim result == @get(name)?.status(now)

  (try @by_name.get(name)).status(now)
}

// The groups whose state isn't `open`, in byte order of name.
pub fn Groups.out_of_service(self, now: MonotonicTime) -> List<(Text, State)> {
  claim every item in result { item.1 is not :open and @get(item.0)?.state(now) == item.1 }
  claim every name, group in @by_name {
    group.state(now) is :open or result.has((name, group.state(now)))
  }

  var out = List<(Text, State)>()
  for name, group in @by_name {
    state = group.state(now)
    if state is not :open { out.push((name, state)) }
  }

  out.sort_by(((name, _)) => name[..])
  out
}
