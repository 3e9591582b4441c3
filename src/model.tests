// A slow and obvious model of queries, for the engine's tests. It calls none of the store's code.
// Its tables are small, so that writes and queries often meet.
import sim { Sim }

// One name begins the other, and the second is also a field's, as they'd be to confuse an index.
pub const tables: List<Text> = ["ab", "a"]
pub const field_names: List<Text> = ["a", "b", "c"]

// Every key and value, as JSON, in the order that users are promised.
pub const values: List<Text> = ["-300", "7", `""`, `"7"`, `"7\u0000"`, `"é"`]

// A position in `values`, so the model compares plain numbers.
pub type Rank = Int

// A place for each of `field_names`. A task is in no index on a field that it lacks.
pub data Task { key: Rank, fields: List<Rank?> }

// One version of all the tables, by table and key.
pub type Snapshot = Map<(Text, Rank), Task>

pub fn any_key() -> Rank { Sim.below(values.size) }

// The first two fields have only the number 7 and the text "7", so that a `where` often matches.
fn any_value(field: Int) -> Rank {
  if field < 2 { sim.one_of([1, 3]) } else { any_key() }
}

pub fn any_task(key: Rank) -> Task {
  fields = List.filled_by(field_names.size, field => {
    if Sim.below(6) == 0 { none } else { some(any_value(field)) }
  })

  Task { key, fields }
}

pub fn Task.text(self) -> Text {
  var text = copy values[@key]
  for field, value in @fields {
    if value is some(rank) { text += " {field_names[field]}={values[rank]}" }
  }

  text
}

// Its fields are positions in `field_names`, and may repeat.
pub data Order { table: Text, fields: List<Int> }

pub fn any_order() -> Order {
  fields = List.filled_by(1 + Sim.below(4), _ => Sim.below(field_names.size))
  Order { table: sim.one_of(tables), fields }
}

pub fn Order.text(self) -> Text {
  "{@table} {@fields.map(field => field_names[field]).join(" ")}"
}

pub type Kind = lookup(Rank) | range | top(Int) | bottom(Int)
pub data Edge { value: Rank, is_included: Bool }

// `equal` has a value for each of the order's fields, or for all but the last, which is then `by`.
pub data Question {
  kind: Kind,
  order: Order,
  equal: List<Rank> = [],
  low: Edge? = none,
  high: Edge? = none,
}

// Returns a question that needs one of these indexes, or none.
pub fn any_question(indexes: [Order]) -> Question {
  by_key = Order { table: sim.one_of(tables), fields: [] }
  if Sim.below(6) == 0 { return Question { kind: :lookup(any_key()), order: by_key } }
  question_on(if indexes.is_empty() or Sim.below(4) == 0 { by_key } else { sim.one_of(indexes) })
}

pub fn question_on(order: Order) -> Question {
  kind: Kind = match Sim.below(3) {
    0 => :range
    1 => :top(1 + Sim.below(3))
    else => :bottom(1 + Sim.below(3))
  }

  var equal = order.fields.map(field => any_value(field))
  if Sim.below(3) > 0 { _ = equal.pop() }
  Question { kind, order, equal, low: any_edge(), high: any_edge() }
}

fn any_edge() -> Edge? {
  if Sim.below(3) > 0 { return none }
  Edge { value: any_key(), is_included: Sim.below(2) == 0 }
}

pub fn Question.text(self) -> Text {
  var text: Text = match @kind {
    :lookup(key) => return "get {@order.table} {values[key]}"
    :range => "range {@order.table}"
    :top(count) => "top {count} {@order.table}"
    :bottom(count) => "bottom {count} {@order.table}"
  }

  for at, field in @order.fields {
    text += if @equal.get(at) is some(value) {
      " {if at == 0 { "where" } else { "and" }} {field_names[field]}={values[value]}"
    } else {
      " by {field_names[field]}"
    }
  }

  if @low is some(low) {
    text += " {if low.is_included { "from" } else { "above" }} {values[low.value]}"
  }

  if @high is some(high) {
    text += " {if high.is_included { "to" } else { "below" }} {values[high.value]}"
  }

  text
}

pub fn Question.answer(self, snapshot: Snapshot) -> List<Task> {
  found = snapshot.filter_map((place, task) => if @matches(place.0, task) { task } else { none })
  in_order = found.sorted_by(task => @place_of(task))
  copy in_order.first_items(@limit() else values.size)
}

// Says whether the query, having given this answer, has examined the place where this task would
// be. One that has found all the rows that it wants looks no further.
pub fn Question.examines(self, answer: [Task], table: Str, task: Task) -> Bool {
  @matches(table, task)
    and (@limit() != answer.size or @place_of(task) <= @place_of(answer[answer.size - 1]))
}

fn Question.matches(self, table: Str, task: Task) -> Bool {
  if table != @order.table { return false }
  if @kind is :lookup(key) { return task.key == key }

  for at, field in @order.fields {
    found = task.fields[field] else return false
    if @equal.get(at) is some(wanted) and found != wanted { return false }
  }

  value = @sorting_value(task)
  (@low.map(low => value > low.value or (low.is_included and value == low.value)) else true)
    and (@high.map(high => value < high.value or (high.is_included and value == high.value))
      else true)
}

// Returns the task's `by` field, or its key if there's none.
fn Question.sorting_value(self, task: Task) -> Rank {
  field = @order.fields.get(@equal.size) else return task.key
  task.fields[field] else panic("a task that matches has the index's fields")
}

fn Question.limit(self) -> Int? {
  match @kind {
    :lookup(_) | :range => none
    :top(count) | :bottom(count) => count
  }
}

// Results are in ascending order of this.
fn Question.place_of(self, task: Task) -> Int {
  place = @sorting_value(task) * values.size + task.key
  if @kind is :top(_) { -place } else { place }
}
