// A slow and obvious model of queries, for the engine's tests. It calls none of the store's code.
// Its tables are small, so that writes and queries often meet.
import sim { Sim }

// One name begins the other, and the second is also a field's, as they'd be to confuse an index.
pub const tables: List<Text> = ["ab", "a"]
pub const field_names: List<Text> = ["a", "b", "c"]
const list_names: List<Text> = ["with", "a", "Z"]

// Every key and value, as JSON, in the order that users are promised.
pub const values: List<Text> = ["-300", "7", `""`, `"7"`, `"7\u0000"`, `"é"`]

// A position in `values`, so the model compares plain numbers.
pub type Rank = Int

// What a question may have in place of a value. Only an inner one has the references.
const terms: List<Text> = values + ["$", "$a", "$b", "$c"]

// A position in `terms`, which for a value is its rank.
pub type Term = Int

// A place for each of `field_names`. A task is in no index on a field that it lacks.
pub data Task { key: Rank, fields: List<Rank?> }

// One version of all the tables, by table and key.
pub type Snapshot = Map<(Text, Rank), Task>

pub fn any_key() -> Rank { Sim.below(values.size) }

// The first two fields have only the number 7 and the text "7", so that a `where` often matches.
fn any_value(field: Int) -> Rank {
  if field < 2 { sim.one_of([1, 3]) } else { any_key() }
}

pub fn any_task(key: Rank) -> Task {
  fields = List.filled_by(field_names.size, field => {
    if Sim.below(6) == 0 { none } else { some(any_value(field)) }
  })

  Task { key, fields }
}

pub fn Task.text(self) -> Text {
  var text = copy values[@key]
  for field, value in @fields {
    if value is some(rank) { text += " {field_names[field]}={values[rank]}" }
  }

  text
}

// Its fields are positions in `field_names`, and may repeat.
pub data Order { table: Text, fields: List<Int> }

pub fn any_order() -> Order {
  fields = List.filled_by(1 + Sim.below(4), _ => Sim.below(field_names.size))
  Order { table: sim.one_of(tables), fields }
}

pub fn Order.text(self) -> Text {
  "{@table} {@fields.map(field => field_names[field]).join(" ")}"
}

pub type Kind = lookup(Term) | range | top(Int) | bottom(Int)
pub data Edge { value: Term, is_included: Bool }

// `equal` has a value for each of the order's fields, or for all but the last, which is then `by`.
pub data Question {
  kind: Kind,
  order: Order,
  equal: List<Term> = [],
  low: Edge? = none,
  high: Edge? = none,
  inner: Map<Text, Question> = Map(),
}

// A task, with the lists that it brings, in order of name.
pub data Card { task: Task, lists: List<(Text, List<Card>)> }

// A question that was answered on the way to an answer, with values in place of its references.
pub data Step { via: List<Text>, question: Question, tasks: List<Task> }

// Returns a question that needs no index but these, and is inside `depth` parentheses.
pub fn any_question(indexes: [Order], depth: Int = 0) -> Question {
  var question = any_flat_question(indexes)
  if depth > 0 {
    question.change_terms(term => {
      if Sim.below(3) == 0 { term } else { values.size + Sim.below(terms.size - values.size) }
    })
  }

  if depth < 3 and Sim.below(if depth == 0 { 2 } else { 3 }) == 0 {
    for _ in 0..=Sim.below(2) {
      question.inner[sim.one_of(list_names)] = any_question(indexes, depth + 1)
    }
  }

  question
}

fn Question.change_terms(edit self, change: fn(Term) -> Term) {
  if @kind is :lookup(key) { @kind = :lookup(change(key)) }
  for edit term in @equal { term = change(term) }
  if edit @low is some(edge) { edge.value = change(edge.value) }
  if edit @high is some(edge) { edge.value = change(edge.value) }
}

fn any_flat_question(indexes: [Order]) -> Question {
  by_key = Order { table: sim.one_of(tables), fields: [] }
  if Sim.below(6) == 0 { return Question { kind: :lookup(any_key()), order: by_key } }
  question_on(if indexes.is_empty() or Sim.below(4) == 0 { by_key } else { sim.one_of(indexes) })
}

pub fn question_on(order: Order) -> Question {
  kind: Kind = match Sim.below(3) {
    0 => :range
    1 => :top(1 + Sim.below(3))
    else => :bottom(1 + Sim.below(3))
  }

  var equal = order.fields.map(field => any_value(field))
  if Sim.below(3) > 0 { _ = equal.pop() }
  Question { kind, order, equal, low: any_edge(), high: any_edge() }
}

fn any_edge() -> Edge? {
  if Sim.below(3) > 0 { return none }
  Edge { value: any_key(), is_included: Sim.below(2) == 0 }
}

pub fn Question.text(self) -> Text {
  @flat_text() + @inner.map((name, inner) => " with {name} ({inner.text()})").join("")
}

// Returns none if the question has no count.
pub fn Question.resized(self, count: Int) -> Question? {
  match @kind {
    :lookup(_) | :range => none
    :top(_) => Question { ..self, kind: :top(count) }
    :bottom(_) => Question { ..self, kind: :bottom(count) }
  }
}

pub fn Question.orders(self) -> List<Order> {
  [@order] + @inner.values().flat_map(inner => inner.orders())
}

fn Question.flat_text(self) -> Text {
  var text: Text = match @kind {
    :lookup(key) => return "get {@order.table} {terms[key]}"
    :range => "range {@order.table}"
    :top(count) => "top {count} {@order.table}"
    :bottom(count) => "bottom {count} {@order.table}"
  }

  for at, field in @order.fields {
    text += if @equal.get(at) is some(value) {
      " {if at == 0 { "where" } else { "and" }} {field_names[field]}={terms[value]}"
    } else {
      " by {field_names[field]}"
    }
  }

  if @low is some(low) {
    text += " {if low.is_included { "from" } else { "above" }} {terms[low.value]}"
  }

  if @high is some(high) {
    text += " {if high.is_included { "to" } else { "below" }} {terms[high.value]}"
  }

  text
}

pub fn Question.answer(self, snapshot: Snapshot) -> List<Card> {
  @tasks(snapshot).map(task => {
    lists = @inner.keys().sorted().map(name => {
      (copy name, @inner[name].asked_of(task).map(inner => inner.answer(snapshot)) else [])
    })

    Card { task, lists }
  })
}

// Returns them in the order of `explain`, with `via` as JSON.
pub fn Question.steps(self, snapshot: Snapshot, via: List<Text> = []) -> List<Step> {
  tasks = @tasks(snapshot)
  var steps: List<Step> = [Step { via, question: self, tasks }]
  for task in tasks {
    for name in @inner.keys().sorted() {
      inner = @inner[name].asked_of(task) else continue
      steps += inner.steps(snapshot, copy via + [values[task.key], "\"{name}\""])
    }
  }

  steps
}

// Returns none if the task lacks a field that the question refers to.
fn Question.asked_of(self, task: Task) -> Question? {
  var asked = copy self, is_lacking = false
  asked.change_terms(term => {
    name = terms[term].strip_prefix("$") else return term
    field = field_names.find(name) else return task.key
    if task.fields[field] is none { is_lacking = true }
    task.fields[field] else term
  })

  if is_lacking { none } else { asked }
}

fn Question.tasks(self, snapshot: Snapshot) -> List<Task> {
  found = snapshot.filter_map((place, task) => if @matches(place.0, task) { task } else { none })
  in_order = found.sorted_by(task => @place_of(task))
  copy in_order.first_items(@limit() else values.size)
}

// Says whether the query, having given this answer, has examined the place where this task would
// be. One that has found all the rows that it wants looks no further.
pub fn Question.examines(self, answer: [Task], table: Str, task: Task) -> Bool {
  @matches(table, task)
    and (@limit() != answer.size or @place_of(task) <= @place_of(answer[answer.size - 1]))
}

fn Question.matches(self, table: Str, task: Task) -> Bool {
  if table != @order.table { return false }
  if @kind is :lookup(key) { return task.key == key }

  for at, field in @order.fields {
    found = task.fields[field] else return false
    if @equal.get(at) is some(wanted) and found != wanted { return false }
  }

  value = @sorting_value(task)
  (@low.map(low => value > low.value or (low.is_included and value == low.value)) else true)
    and (@high.map(high => value < high.value or (high.is_included and value == high.value))
      else true)
}

// Returns the task's `by` field, or its key if there's none.
fn Question.sorting_value(self, task: Task) -> Rank {
  field = @order.fields.get(@equal.size) else return task.key
  task.fields[field] else panic("a task that matches has the index's fields")
}

fn Question.limit(self) -> Int? {
  match @kind {
    :lookup(_) | :range => none
    :top(count) | :bottom(count) => count
  }
}

// Results are in ascending order of this.
fn Question.place_of(self, task: Task) -> Int {
  place = @sorting_value(task) * values.size + task.key
  if @kind is :top(_) { -place } else { place }
}
