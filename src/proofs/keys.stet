// What a key's bytes are, and why they sort as its values do.
part of keys

spec fn tag_of(side: Side) -> u8 {
  match side {
    :before => before_tag
    :at => at_tag
    :after => after_tag
  }
}

spec fn shifted(text: [u8]) -> [u8] { text.map(byte => byte +% 1) + [0] }
spec fn text_bytes(text: [u8]) -> [u8] { [text_tag] + shifted(text) }
spec fn number_bytes(number: Int) -> [u8] { big_endian_bytes(Int(u64.wrap(number) ^ sign_bit), 8) }

spec fn value_bytes(value: Value) -> [u8] {
  opaque

  claim result.size > 0 and result[0] == if value is :number(_) { number_tag } else { text_tag }

  match value {
    :number(number) => [number_tag] + number_bytes(number)
    :text(text) => text_bytes(text)
  }
}

spec fn values_bytes(values: [Value]) -> [u8] { values.flat_map(value => value_bytes(value)) }
spec fn tail_bytes(values: [Value], side: Side) -> [u8] { values_bytes(values) + [tag_of(side)] }
spec fn names_bytes(names: [Text]) -> [u8] { names.flat_map(name => text_bytes(name)) + [0] }
spec fn prefix_bytes(index: Index) -> [u8] { text_bytes(index.table) + names_bytes(index.fields) }

proof fn shared_start(start: [u8], x: [u8], y: [u8]) { claim (start + x < start + y) == (x < y) }

proof fn shifted_order(a: [u8], b: [u8], x: [u8], y: [u8]) {
  require (every byte in a { byte < 255 }), every byte in b { byte < 255 }
  claim (shifted(a) + x < shifted(b) + y) == if a == b { x < y } else { a < b }

  if a.size > 0 and b.size > 0 and a[0] == b[0] {
    shifted_order(a[1..], b[1..], x, y)
    prove shifted(a) + x == [a[0] +% 1] + (shifted(a[1..]) + x)
    prove shifted(b) + y == [a[0] +% 1] + (shifted(b[1..]) + y)
    shared_start([a[0] +% 1], shifted(a[1..]) + x, shifted(b[1..]) + y)
  }
}

proof fn lacks_255(text: [u8]) {
  require is_utf8(text)
  claim every i in 0..text.size { text[i] < 255 }
}

proof fn text_order(a: Str, b: Str, x: [u8], y: [u8]) {
  claim (text_bytes(a) + x < text_bytes(b) + y) == if a == b { x < y } else { a < b }

  lacks_255(a)
  shifted_order(a, b, x, y)
}

proof fn number_order(a: Int, b: Int, x: [u8], y: [u8]) {
  require Int.min_value() <= a <= Int.max_value(), Int.min_value() <= b <= Int.max_value()
  claim (number_bytes(a) + x < number_bytes(b) + y) == if a == b { x < y } else { a < b }

  prove Int(u64.wrap(a) ^ sign_bit) == a + (1 << 63)
  prove Int(u64.wrap(b) ^ sign_bit) == b + (1 << 63)

  big_endian_order(number_bytes(a), number_bytes(b))
}

// Whatever follows two values, it only decides their order if they're the same.
proof fn value_order(a: Value, b: Value, x: [u8], y: [u8]) {
  claim (value_bytes(a) + x < value_bytes(b) + y) == if a == b { x < y } else { a.is_less(b) }

  match (a, b) {
    (:number(m), :number(n)) => number_order(m, n, x, y)
    (:text(s), :text(t)) => text_order(s, t, x, y)
    else => less_past(value_bytes(a) + x, value_bytes(b) + y, 0)
  }
}

proof fn tail_starts(values: [Value], side: Side) {
  claim tail_bytes(values, side)
    == if values.size == 0 {
      [tag_of(side)]
    } else {
      value_bytes(values[0]) + tail_bytes(values[1..], side)
    }
}

proof fn tail_order(a: [Value], a_side: Side, b: [Value], b_side: Side) {
  claim (tail_bytes(a, a_side) < tail_bytes(b, b_side)) == goes_before(a, a_side, b, b_side)

  tail_starts(a, a_side)
  if a.size > 0 and b.size > 0 {
    tail_order(a[1..], a_side, b[1..], b_side)
    value_order(a[0], b[0], tail_bytes(a[1..], a_side), tail_bytes(b[1..], b_side))
  }
}

// An index's keys sort as their values do.
pub proof fn keys_sort_by_value(index: Index, a: [Value], a_side: Side, b: [Value], b_side: Side) {
  claim (index.place(a, a_side) < index.place(b, b_side)) == goes_before(a, a_side, b, b_side)

  tail_order(a, a_side, b, b_side)
}

proof fn positions_are_ordered(a: [Value], b: [Value], side: Side) {
  claim a == b or goes_before(a, side, b, side) or goes_before(b, side, a, side)

  if a.size > 0 and b.size > 0 { positions_are_ordered(a[1..], b[1..], side) }
}

spec fn names_go_before(a: [Text], b: [Text]) -> Bool {
  if a.size == 0 or b.size == 0 { return a.size < b.size }
  if a[0] == b[0] { names_go_before(a[1..], b[1..]) } else { a[0] < b[0] }
}

proof fn names_start(names: [Text]) {
  claim names_bytes(names)
    == if names.size == 0 { [0] } else { text_bytes(names[0]) + names_bytes(names[1..]) }
}

proof fn names_order(a: [Text], b: [Text], x: [u8], y: [u8]) {
  require a != b
  claim (names_bytes(a) + x < names_bytes(b) + y) == names_go_before(a, b)
  claim names_go_before(a, b) != names_go_before(b, a)

  names_start(a)
  if a.size > 0 and b.size > 0 {
    if a[0] == b[0] { names_order(a[1..], b[1..], x, y) }
    text_order(a[0], b[0], names_bytes(a[1..]) + x, names_bytes(b[1..]) + y)
  } else {
    less_past(names_bytes(a) + x, names_bytes(b) + y, 0)
  }
}

pub spec fn Index.goes_before(self, other: Index) -> Bool {
  opaque
  if @table == other.table { names_go_before(@fields, other.fields) } else { @table < other.table }
}

// All the keys of one index come before all those of another, so no interval spans two.
pub proof fn indexes_are_apart(
  one: Index,
  a: [Value],
  a_side: Side,
  other: Index,
  b: [Value],
  b_side: Side,
) {
  require one != other
  claim (one.place(a, a_side) < other.place(b, b_side)) == one.goes_before(other)
  claim one.goes_before(other) != other.goes_before(one)

  (x, y) = (tail_bytes(a, a_side), tail_bytes(b, b_side))
  text_order(one.table, other.table, names_bytes(one.fields) + x, names_bytes(other.fields) + y)
  if one.table == other.table { names_order(one.fields, other.fields, x, y) }
}

// Two entries have the same key only if they're for the same index and the same values.
pub proof fn keys_differ(one: Index, a: [Value], other: Index, b: [Value]) {
  about one.place(a, :at), other.place(b, :at)
  claim if one.place(a, :at) == other.place(b, :at) { one == other and a == b }

  if one == other {
    keys_sort_by_value(one, a, :at, b, :at)
    positions_are_ordered(a, b, :at)
  } else {
    indexes_are_apart(one, a, :at, other, b, :at)
    indexes_are_apart(other, b, :at, one, a, :at)
  }
}

// A table's own index has an entry for every row.
pub proof fn table_has_row(table: Text, row: Row) {
  claim Index { table }.values_of(row) == [row.key]
}

pub proof fn everything_spans_its_index(index: Index, other: Index, values: [Value]) {
  claim (index.place([], :before) <= other.place(values, :at) <= index.place([], :after))
    == (other == index)

  if other == index {
    keys_sort_by_value(index, [], :after, values, :at)
  } else {
    indexes_are_apart(other, values, :at, index, [], :before)
    indexes_are_apart(index, [], :after, other, values, :at)
  }
}
