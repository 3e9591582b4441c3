type Point = u8 where it < 8
type Span = between(low: Point, high: Point) | point(Point)
type Step = add(List<Span>) | remove(u8)

fn Span.interval(self) -> Interval {
  match self {
    :between(low, high) => Interval { low: [low], high: [high] }
    :point(point) => Interval { low: [point], high: [point] }
  }
}

// A span that's too wide would give the same answers, but slowly.
fn has_tight_spans(tree: Tree) -> Bool {
  node = tree else return true
  node.span == span_of(node.left, node.watch, node.right)
    and has_tight_spans(node.left)
    and has_tight_spans(node.right)
}

test "it finds what a search of every watch would" (steps: List<Step>) {
  var watches = Watches.new(), model = List<(Int, List<Interval>)>()
  for new_id, step in steps {
    match step {
      :add(spans) => {
        intervals = spans.map(span => span.interval())
        watches.add(new_id, intervals)
        model.push((new_id, intervals))
      }
      :remove(pick) => if model.size > 0 {
        (id, intervals) = model.remove(Int(pick) % model.size)
        watches.remove(id, intervals)
      }
    }

    expect has_tight_spans(watches.root)
    for point in u8(0)..8 {
      inside = model.flat_map(((id, intervals)) => {
        List.filled(intervals.count(one => one.low[0] <= point <= one.high[0]), id)
      })

      expect watches.containing([point]).sorted() == inside
    }
  }
}

fn depth(tree: Tree) -> Int {
  node = tree else return 0
  1 + max(depth(node.left), depth(node.right))
}

test "the tree stays shallow when watches come and go in order" {
  var watches = Watches.new()
  for id in 0..2000 { watches.add(id, [Span.point(1).interval()]) }
  expect depth(watches.root) < 40
  for id in 0..2000 by 2 { watches.remove(id, [Span.point(1).interval()]) }
  expect depth(watches.root) < 40 and watches.containing([1]).size == 1000
}

test "the tree stays shallow when one id has many intervals" {
  var watches = Watches.new()
  intervals = List.filled(2000, Span.point(1).interval())
  watches.add(0, intervals)
  expect depth(watches.root) < 40
  watches.remove(0, intervals)
  expect watches.root is none
}

fn first_priority(id: Int) -> u64 {
  Watch { id, place: 0, interval: Span.point(0).interval() }.priority()
}

const unbalancing_script: [u8] = embed "../test/unbalanced.py"

test "test/unbalanced.py has the same hash, so change its `priority` whenever this one changes" {
  expect unbalancing_script.contains("\nassert priority(12345) == {first_priority(12345)}\n")
}

// That script relies on this, to find out whether the program's ids can be guessed.
test "watches whose keys are in order of priority make one branch" {
  var watches = Watches.new()
  for id in 0..100 {
    key: IndexKey = copy first_priority(id).be_bytes()
    watches.add(id, [Interval { low: key, high: key }])
  }

  expect depth(watches.root) == 100
}
