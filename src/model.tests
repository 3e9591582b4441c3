// A slow and obvious model of queries, for the engine's tests. It calls none of the store's code.
// Its one table is small, so that writes and queries often meet.
import sim { Sim }

pub const key_count = 6
const rank_count = 4

// A task with no group is in neither of the indexes that begin with `group`.
pub data Task { key: Int, group: Int?, rank: Int, note: Int }

pub const index_lines: List<Text> = ["index t group", "index t rank", "index t group rank"]

// One version of the table, with a place for each key.
pub type Snapshot = List<Task?>

pub fn any_task(key: Int) -> Task {
  group = if Sim.below(6) == 0 { none } else { Sim.below(2) }
  Task { key, group, rank: Sim.below(rank_count), note: Sim.below(2) }
}

pub fn Task.text(self) -> Text {
  "{@key}{if @group is some(group) { " group={group}" } else { "" }} rank={@rank} note={@note}"
}

pub type Kind = range | top(Int) | bottom(Int)
pub data Edge { value: Int, is_included: Bool }
pub data Span { kind: Kind, group: Int?, is_by_rank: Bool, low: Edge?, high: Edge? }
pub type Question = lookup(Int) | span(Span)

pub fn any_question() -> Question {
  if Sim.below(5) == 0 { return :lookup(Sim.below(key_count)) }

  kind: Kind = match Sim.below(3) {
    0 => :range
    1 => :top(1 + Sim.below(3))
    else => :bottom(1 + Sim.below(3))
  }

  group = if Sim.below(2) == 0 { none } else { Sim.below(2) }
  :span(Span { kind, group, is_by_rank: Sim.below(3) > 0, low: any_edge(), high: any_edge() })
}

fn any_edge() -> Edge? {
  if Sim.below(3) > 0 { return none }
  Edge { value: Sim.below(rank_count + 1), is_included: Sim.below(2) == 0 }
}

pub fn Question.text(self) -> Text {
  span = match self {
    :lookup(key) => return "get t {key}"
    :span(span) => span
  }

  var text: Text = match span.kind {
    :range => "range t"
    :top(count) => "top {count} t"
    :bottom(count) => "bottom {count} t"
  }

  if span.group is some(group) { text += " where group={group}" }
  if span.is_by_rank { text += " by rank" }
  if span.low is some(low) {
    text += " {if low.is_included { "from" } else { "above" }} {low.value}"
  }

  if span.high is some(high) {
    text += " {if high.is_included { "to" } else { "below" }} {high.value}"
  }

  text
}

pub fn Question.answer(self, snapshot: Snapshot) -> List<Task> {
  found = snapshot.filter_map(place => place).filter(task => @matches(task))
  :span(span) = self else return found
  in_order = found.sorted_by(task => span.place_of(task))
  copy in_order.first_items(span.limit() else key_count)
}

// Says whether the query, run on this snapshot, examines the place where this task would be. One
// that has found all the rows that it wants looks no further.
pub fn Question.examines(self, snapshot: Snapshot, task: Task) -> Bool {
  if not @matches(task) { return false }
  :span(span) = self else return true
  found = @answer(snapshot)
  span.limit() != found.size or span.place_of(task) <= span.place_of(found[found.size - 1])
}

fn Question.matches(self, task: Task) -> Bool {
  span = match self {
    :lookup(key) => return task.key == key
    :span(span) => span
  }

  value = if span.is_by_rank { task.rank } else { task.key }
  (span.group is none or span.group == task.group)
    and (span.low.map(low => value > low.value or (low.is_included and value == low.value))
      else true)
    and (span.high.map(high => value < high.value or (high.is_included and value == high.value))
      else true)
}

fn Span.limit(self) -> Int? {
  match @kind {
    :range => none
    :top(count) | :bottom(count) => count
  }
}

// Results are in ascending order of this.
fn Span.place_of(self, task: Task) -> Int {
  place = if @is_by_rank { task.rank * key_count + task.key } else { task.key }
  if @kind is :top(_) { -place } else { place }
}
