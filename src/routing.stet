// The routing table, and the choice of entries for a call.
must not panic

import bytes
import ./group_settings { GroupSettings }
import ./time_rule { LocalTime, TimeRule }

pub const max_digits = 64
pub const max_groups_per_entry = 64

// A dialed number.
pub type Digits = Text where it.size <= max_digits

// The start of a number. The empty prefix matches every number, and is written `default`.
pub type Prefix = Text where it.size <= max_digits

const dial_keys = ascii_set("0123456789*#")

fn are_dial_keys(text: Str) -> Bool { text.bytes.all(key => dial_keys.has(key)) }

// A number has at least one key, after an optional plus.
pub fn parse_digits(text: Str) -> Digits? {
  keys = text.trim_prefix("+")
  if keys.is_empty() or not are_dial_keys(keys) { return none }
  Digits.of(text)
}

// A prefix may stop at the plus.
pub fn parse_prefix(text: Str) -> Prefix? {
  if text == "default" { return "" }
  if text.is_empty() or not are_dial_keys(text.trim_prefix("+")) { return none }
  Prefix.of(text)
}

pub type GroupList = List<Text> where it.size <= max_groups_per_entry and has_no_repeats(it)

pub fn has_no_repeats(names: [Text]) -> Bool {
  every later in 0..names.size {
    every earlier in 0..later { names[earlier] != names[later] }
  }
}

pub data Entry {
  prefix: Prefix,
  rule: TimeRule,
  groups: GroupList,  // in order of preference
  goes_on: Bool,      // to a shorter prefix's entry, once a call has been through the groups
  table_id: u32,      // the start of the SHA-256 hash of the file that it came from
  line: Int,          // where it is in that file
}

pub fn Entry.prefix_text(self) -> Str {
  if @prefix.is_empty() { "default" } else { @prefix }
}

pub fn Entry.applies(self, digits: Digits, at: LocalTime) -> Bool {
  digits.starts_with(@prefix) and @rule.covers(at)
}

// The entry that a call begins at, and then each that it could go on to.
pub type Chain = List<Frozen<Entry>> where 1 <= it.size <= max_digits + 1

pub type Table {
  pub readonly groups: Map<Text, GroupSettings> = Map(),  // by name
  by_prefix: Map<Text, List<Frozen<Entry>>> = Map(),      // each list in the order of the file
}
  claim every prefix, entries in @by_prefix {
    every entry in entries { entry.prefix == prefix }
  }
  claim every _, entries in @by_prefix {
    every entry in entries {
      every name in entry.groups { @groups.has(name) }
    }
  }

pub spec fn Table.has(self, entry: Entry) -> Bool {
  @by_prefix.get(entry.prefix) is some(entries) and entries.any(each => each.value == entry)
}

pub fn Table.new() -> Table { Table {} }

pub fn Table.add_group(edit self, name: Str, settings: GroupSettings) { @groups[name] = settings }

pub fn Table.add_entry(edit self, take entry: Entry) {
  require entry.groups.all(name => @groups.has(name))
  claim every other: Entry { @has(other) == (other == entry or (old self).has(other)) }

  @by_prefix.get_or_insert(entry.prefix, []).push(Frozen.of(entry))
}

// Only looks at prefixes of fewer than `shorter_than` digits. If several entries with the longest
// prefix apply, it returns the first that was added.
fn Table.longest(self, digits: Digits, at: LocalTime, shorter_than: Size) -> Frozen<Entry>? {
  claim if result is some(chosen) {
    @has(chosen.value) and chosen.applies(digits, at) and chosen.prefix.size < shorter_than
  }

  // If any entry applies, one is chosen, and none that applies is longer.
  claim every entry: Entry {
    if @has(entry) and entry.applies(digits, at) and entry.prefix.size < shorter_than {
      result is some(chosen) and chosen.prefix.size >= entry.prefix.size
    }
  }

  for size in reverse 0..shorter_than {
    invariant every entry: Entry {
      if @has(entry) and entry.applies(digits, at) { not size <= entry.prefix.size < shorter_than }
    }

    prefix = digits.slice(0, size) else continue
    entries = @by_prefix.get(prefix) else continue
    if entries.first_where(entry => entry.rule.covers(at)) is some(entry) { return entry }
  }

  none
}

spec fn Table.goes_on_to(self, left: Entry, next: Entry, digits: Digits, at: LocalTime) -> Bool {
  left.goes_on and next.prefix.size < left.prefix.size and every other: Entry {
    if @has(other) and other.applies(digits, at) {
      not next.prefix.size < other.prefix.size < left.prefix.size
    }
  }
}

pub fn Table.choose(self, digits: Digits, at: LocalTime) -> Chain? {
  claim if result is some(chain) {
    every entry in chain { @has(entry.value) and entry.applies(digits, at) }
  }

  // **Longest prefix.** If any entry applies, one comes first, and none that applies is longer.
  claim every entry: Entry {
    if @has(entry) and entry.applies(digits, at) {
      result is some(chain) and chain[0].prefix.size >= entry.prefix.size
    }
  }

  // **Going on.** A shorter prefix only follows an entry that goes on, and none is passed over.
  claim if result is some(chain) {
    every next in 1..chain.size {
      @goes_on_to(chain[next - 1].value, chain[next].value, digits, at)
    }
  }

  // It only stops at an entry that doesn't go on, or when no shorter prefix applies.
  claim if result is some(chain) and chain.last() is some(last) and last.goes_on {
    every entry: Entry {
      if @has(entry) and entry.applies(digits, at) { entry.prefix.size >= last.prefix.size }
    }
  }

  var chain: List<Frozen<Entry>> = [try @longest(digits, at, digits.size + 1)]
  while chain.last() is some(last) and last.goes_on {
    chain.push(@longest(digits, at, last.prefix.size) else break)
  }

  chain
}

// A finished table, and about how much memory it takes. The selector only takes a table in this
// form, so it never goes by a size that nobody measured.
pub type MeasuredTable { pub readonly routes: Frozen<Table>, pub readonly bytes: Size }

// This goes through every entry, so it shouldn't be done while calls wait.
pub fn Table.measure(take self) -> MeasuredTable? {
  size = try Size.of(try bytes.memory_size(self))
  MeasuredTable { routes: Frozen.of(self), bytes: size }
}
