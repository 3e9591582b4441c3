// What the store holds: rows of named values.
import bytes { Bytes }
import json { Json }

pub type Value = number(Int) | text(Text)

pub Value is Bytes
pub Value is Json { tag = :untagged }

// The order that users are promised: numbers by size, and then texts by their bytes.
pub spec fn Value.is_less(self, other: Value) -> Bool {
  match (self, other) {
    (:number(a), :number(b)) => a < b
    (:number(_), :text(_)) => true
    (:text(_), :number(_)) => false
    (:text(a), :text(b)) => a < b
  }
}

type Field { name: Text, value: Value }

// A row's values, in order of name, so that equal rows also print alike. It's a list because a Map
// for each row would take far more memory.
pub type Fields { items: List<Field> }

pub fn Fields.of(take by_name: Map<Text, Value>) -> Fields {
  claim every name: Text { result.get(name) == by_name.get(name) }

  var items = by_name.map((name, value) => Field { name, value })
  items.sort_by(field => field.name[..])
  Fields { items }
}

pub fn Fields.get(self, name: Str) -> read Value? {
  from self

  field = try @items.first_where(field => field.name == name)
  field.value
}

pub Fields is StandIn {
  fn stand_in(self) -> Map<Text, Value> { Map.of(@items, field => (field.name, field.value)) }
  fn from_stand_in(take by_name: Map<Text, Value>) -> Fields? { Fields.of(by_name) }
}

pub data Row { key: Value, fields: Fields }

pub Row is Bytes, Json

// Every index and every result that holds a row shares one copy of it.
pub type SharedRow = Frozen<Row>

test "a row's fields are written in order of name" {
  fields = Fields.of(Map.of_pairs([("b", Value.number(1)), ("a", Value.text("1"))]))
  expect fields.get("b") == :number(1) and fields.get("c") is none
  expect json.encode(Row { key: :number(7), fields }) == `{"key":7,"fields":{"a":"1","b":1}}`
}
