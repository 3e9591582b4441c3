// The keys of index entries. They're bytes that sort as the values in them do, and each begins with
// its index's name, so all indexes share one ordered space and any read is an interval of it.
part proofs/keys

import bytes { Bytes }
import cursor
import ./rows { Row, Value }

pub type IndexKey = List<u8>

// Orders a table's rows by some fields, and then by key. With no fields, it's the table itself.
pub data Index { table: Text, fields: List<Text> = [] }

pub Index is Bytes

// A place in an index: that of one entry, or just outside all entries that begin with some values.
pub type Position = before(List<Value>) | at(List<Value>) | after(List<Value>)

// Both ends are included. It's empty if `high` is less than `low`.
pub data Interval { low: IndexKey, high: IndexKey }

pub spec fn Interval.spans(self, key: [u8]) -> Bool { @low <= key <= @high }

pub spec fn any_spans(intervals: [Interval], key: [u8]) -> Bool {
  intervals.any(interval => interval.spans(key))
}

pub fn Interval.contains(self, key: IndexKey) -> Bool { @low <= key and key <= @high }

pub fn Interval.widen_to(edit self, other: Interval) {
  if other.low < @low { @low = other.low }
  if other.high > @high { @high = other.high }
}

// The order of these tags is the order of what they begin.
const before_tag: u8 = 0
const at_tag: u8 = 1
const number_tag: u8 = 2
const text_tag: u8 = 3
const after_tag: u8 = 4

// Flipping this bit puts the negative numbers first.
const sign_bit: u64 = 1 << 63

// What the index orders the row by: its fields, and then its key. It's none if the row lacks one.
pub spec fn Index.values_of(self, row: Row) -> [Value]? {
  opaque

  claim if result is some(values) {
    values.size == @fields.size + 1 and values[@fields.size] == row.key
  }

  if @fields.any(field => row.fields.get(field) is none) { return none }
  @fields.map(field => row.fields.get(field) else row.key) + [row.key]
}

// Says whether `key` is that of the row's entry in this index.
pub spec fn Index.is_key_of(self, row: Row, key: [u8]) -> Bool {
  @values_of(row) is some(values) and key == @place(values, :at)
}

pub type Side = before | at | after

// The key of a position.
pub spec fn Index.place(self, values: [Value], side: Side) -> [u8] {
  opaque
  prefix_bytes(self) + tail_bytes(values, side)
}

// The key of a row's entry in its table.
pub spec fn row_key(table: Text, key: Value) -> [u8] { Index { table }.place([key], :at) }

// Says whether one position goes before another in the same index.
pub spec fn goes_before(a: [Value], a_side: Side, b: [Value], b_side: Side) -> Bool {
  if a.size == 0 and b.size == 0 { return tag_of(a_side) < tag_of(b_side) }
  if a.size == 0 { return a_side is not :after }
  if b.size == 0 { return b_side is :after }
  if a[0] == b[0] { goes_before(a[1..], a_side, b[1..], b_side) } else { a[0].is_less(b[0]) }
}

// Returns the key of the row's entry, or none if the row lacks one of the index's fields.
pub fn Index.key_of(self, row: Row) -> IndexKey? {
  claim (result is none) == (@values_of(row) is none)
  claim if result is some(found) { @is_key_of(row, found) }

  var key = @prefix()
  for at, field in @fields {
    invariant key
      == prefix_bytes(self)
        + values_bytes(@fields[..at].map(name => row.fields.get(name) else row.key))

    add_value(edit key, try row.fields.get(field))
  }

  add_value(edit key, row.key)
  key.push(at_tag)
  key
}

pub fn Index.encode(self, position: Position) -> IndexKey {
  claim match position {
    :before(listed) => result == @place(listed, :before)
    :at(listed) => result == @place(listed, :at)
    :after(listed) => result == @place(listed, :after)
  }

  (values, tag) = match position {
    :before(values) => (values, before_tag)
    :at(values) => (values, at_tag)
    :after(values) => (values, after_tag)
  }

  var key = @prefix()
  for at, value in values {
    invariant key == prefix_bytes(self) + values_bytes(values[..at])

    add_value(edit key, value)
  }

  key.push(tag)
  key
}

// Reverses `encode`, for a key of this index.
pub fn Index.decode(self, key: IndexKey) -> Position {
  read_position(key[@prefix().size..]) catch _ { panic("a key ends with its position's tag") }
}

// Returns the interval that holds all of the index's entries.
pub fn Index.everything(self) -> Interval {
  claim result.low == @place([], :before) and result.high == @place([], :after)

  Interval { low: @encode(:before([])), high: @encode(:after([])) }
}

fn Index.prefix(self) -> IndexKey {
  claim result == prefix_bytes(self)

  var key = IndexKey()
  add_text(edit key, @table)
  for field in @fields { add_text(edit key, field) }

  key.push(0)  // No text begins with this, so no index's prefix is the start of another's.
  key
}

fn add_value(edit key: IndexKey, value: Value) {
  claim key == old key + value_bytes(value)

  match value {
    :number(number) => {
      key.push(number_tag)
      key.put_be64(u64.wrap(number) ^ sign_bit)
    }
    :text(text) => add_text(edit key, text)
  }
}

// UTF-8 has no byte 255, so adding 1 to each byte frees 0 to mark the end, and keeps the order.
fn add_text(edit key: IndexKey, text: Str) {
  claim key == old key + text_bytes(text)

  key.push(text_tag)
  for byte in text.bytes { key.push(byte + 1) }
  key.push(0)
}

fn read_position(encoded: [u8]) -> Position {
  var input = cursor.new(encoded), values = List<Value>()
  loop {
    match input.u8() {
      keys.before_tag => return :before(values)
      keys.at_tag => return :at(values)
      keys.after_tag => return :after(values)
      keys.number_tag => values.push(:number(Int.wrap(input.be64() ^ sign_bit)))
      keys.text_tag => values.push(:text(input.bytes_until(0).map(byte => byte - 1).utf8_lossy()))
      else => panic("a key has only these tags")
    }
  }
}
