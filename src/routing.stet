// The routing table, and the choice of an entry for a call.
must not panic

pub const max_digits = 64

// A dialed number, or the start of one. The empty prefix matches every number.
pub type Digits = Text where it.size <= max_digits

const dial_keys = ascii_set("0123456789*#")

pub fn parse_digits(text: Str) -> Digits? {
  keys = text.trim_prefix("+")
  if text.is_empty() or not keys.bytes.all(key => dial_keys.has(key)) { return none }
  Digits.of(text)
}

pub data Entry {
  prefix: Digits,
  groups: List<Text>,  // in order of preference
  line: Int,           // where it is in the table's file
}

pub fn Entry.prefix_text(self) -> Str {
  if @prefix.is_empty() { "default" } else { @prefix }
}

// Each prefix has its entries in the order that they were added.
pub type Table { by_prefix: Map<Text, List<Entry>> = Map() }

pub fn Table.new() -> Table { Table {} }

pub fn Table.add(edit self, take entry: Entry) {
  @by_prefix.get_or_insert(entry.prefix, []).push(entry)
}

pub fn Table.choose(self, digits: Digits) -> Entry? {
  for size in reverse 0..digits.size + 1 {
    entries = @by_prefix.get(digits.first_bytes(size)) else continue
    if entries.first() is some(entry) { return entry }
  }

  none
}
