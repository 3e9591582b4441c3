// The rows of a query's result, each with the lists that it brings.
import format
import json { Json }
import ./rows { Fields, SharedRow, Value }

// `related` is none if the query has no `with`.
pub data ResultRow { row: SharedRow, related: Frozen<List<Related>>? = none }

pub data Related { name: Text, rows: List<ResultRow> }

pub spec fn ResultRow.lists(self) -> [Related] {
  related = @related else return []
  related.value
}

pub spec fn own_rows(rows: [ResultRow]) -> [SharedRow] { rows.map(found => found.row) }

// How a row that brings some lists is printed.
data Printed { key: Value, fields: Fields, lists: Map<Text, List<ResultRow>> }

Printed is Json { lists as "with" }

pub ResultRow is Json {
  fn put_to(self, edit out: json.Out, levels: format.Levels) {
    related = @related else return Json.put_to(@row, edit out, levels)
    lists = Map.of(related.value, list => (list.name, list.rows))
    Json.put_to(Printed { key: @row.key, fields: @row.fields, lists }, edit out, levels)
  }

  // Results are never read back.
  fn get_from<I: format.Reader of json.In>(edit _input: I, _: format.Levels) -> ResultRow? { none }
}
