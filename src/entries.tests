import ./rows { Fields, Row }
import ./scans { Limit }

type Slot = u8 where it < 6
type SmallLimit = Int where 1 <= it <= 4

// One commit, which sets or clears one key.
data Step { slot: Slot, is_set: Bool }

data Question { low: Slot, high: Slot, direction: Direction, limit: SmallLimit? }

fn Question.scan(self) -> Scan {
  Scan {
    interval: Interval { low: [@low], high: [@high] },
    direction: @direction,
    limit: @limit.map(limit => Limit(limit)),
  }
}

// The model of one version, with a place for each slot's row.
type Snapshot = List<SharedRow?>

fn expected_reading(snapshot: Snapshot, question: Question) -> Reading {
  var rows = List<SharedRow>(), seen = List<u8>(), slots = List<u8>()
  for slot in question.low..=question.high { slots.push(slot) }
  if question.direction is :descending { slots.reverse() }
  for slot in slots {
    if question.limit == rows.size { break }
    seen.push(slot)
    if snapshot[slot] is some(row) { rows.push(row) }
  }

  low = seen.min() else question.low
  high = seen.max() else question.high
  Reading { rows, examined: Interval { low: [low], high: [high] } }
}

// Returns the entries after these steps, and the model of each version.
fn play(steps: [Step]) -> (Entries, List<Snapshot>) {
  var entries = Entries.new(), snapshot: Snapshot = List.filled(6, none), history = List<Snapshot>()
  history.push(snapshot)
  for step in steps {
    version = history.size
    row = Frozen.of(Row { key: :number(version), fields: Fields.of(Map()) })
    if snapshot[step.slot] is not none { entries.remove([step.slot], version) }
    if step.is_set { entries.add([step.slot], row, version) }
    snapshot[step.slot] = if step.is_set { row } else { none }
    history.push(snapshot)
  }

  (entries, history)
}

test "a scan sees each version as it was, and examines no more than it needs" (
  steps: List<Step>,
  question: Question,
) {
  (entries, history) = play(steps)
  expect entries.read(question.scan()) == expected_reading(history[steps.size], question)
  for version, snapshot in history {
    expect entries.read_at(question.scan(), version) == expected_reading(snapshot, question)
  }
}
