// Finds the watched intervals that contain a key, without looking at each one.
import splitmix
import ./keys { IndexKey, Interval }

// One of the intervals that are watched under an id. `place` is its position among them.
data Watch { id: Int, place: Size, interval: Interval }

// A treap: a search tree by each watch's low end, which is kept balanced by also being a heap by
// priority, a hash of its id and place. `span` covers every interval in the node's subtree, so a
// search can skip that.
type Node { watch: Watch, span: Interval, left: Tree, right: Tree }
  claim covers(@span, @watch.interval)
  claim every watch in listed(@left) { covers(@span, watch.interval) }
  claim every watch in listed(@right) { covers(@span, watch.interval) }

type Tree = Box<Node>?

spec fn covers(outer: Interval, inner: Interval) -> Bool {
  outer.low <= inner.low and inner.high <= outer.high
}

spec fn listed(tree: Tree) -> [Watch] {
  node = tree else return []
  listed(node.left) + [node.watch] + listed(node.right)
}

spec fn ids_containing(all: [Watch], key: IndexKey) -> [Int] {
  all.filter(watch => watch.interval.low <= key <= watch.interval.high).map(watch => watch.id)
}

// The tree has each of the intervals in `by_id` once, and no others.
pub type Watches {
  root: Tree = none,
  by_id: ProofOnly<SpecMap<Int, List<Interval>>> = proof_only(SpecMap<Int, List<Interval>>()),
}
  claim every watch: Watch {
    listed(@root).count_of(watch)
      == if watch.is_among(@by_id.get(watch.id) else []) { 1 } else { 0 }
  }

spec fn Watch.is_among(self, intervals: [Interval]) -> Bool {
  @place < intervals.size and intervals[@place] == @interval
}

// The intervals that are watched under an id, if any.
pub spec fn Watches.intervals_of(self, id: Int) -> List<Interval>? {
  opaque
  @by_id.get(id)
}

pub fn Watches.new() -> Watches {
  claim every id: Int { result.intervals_of(id) is none }

  Watches {}
}

pub fn Watches.add(edit self, id: Int, intervals: List<Interval>) {
  proved require @intervals_of(id) is none
  claim every other: Int {
    @intervals_of(other) == if other == id { intervals } else { (old self).intervals_of(other) }
  }

  for place, interval in intervals { insert(edit @root, Watch { id, place, interval }) }

  @by_id = proof_only(@by_id.with_entry(id, intervals))
}

pub fn Watches.remove(edit self, id: Int, intervals: List<Interval>) {
  proved require @intervals_of(id) == intervals
  claim every other: Int {
    @intervals_of(other) == if other == id { none } else { (old self).intervals_of(other) }
  }

  for place, interval in intervals {
    invariant every watch: Watch {
      listed(@root).count_of(watch)
        == if watch.id == id and watch.place < place {
          0
        } else {
          listed(old @root).count_of(watch)
        }
    }

    cut_out(edit @root, Watch { id, place, interval })
  }

  @by_id = proof_only(@by_id.without(id))
}

// Returns an id for each interval that contains the key, in no particular order.
pub fn Watches.containing(self, key: IndexKey) -> List<Int> {
  claim result == ids_containing(listed(@root), key)
  claim every id: Int {
    result.has(id) == (@intervals_of(id) is some(intervals) and keys.any_spans(intervals, key))
  }

  prove every id: Int {
    every place, interval in @by_id.get(id) else [] {
      listed(@root).has(Watch { id, place, interval })
    }
  }

  var ids = List<Int>()
  collect(@root, key, edit ids)
  ids
}

fn collect(tree: Tree, key: IndexKey, edit ids: List<Int>) {
  claim ids == old ids + ids_containing(listed(tree), key)

  node = tree else return
  if not node.span.contains(key) { return }

  collect(node.left, key, edit ids)
  if node.watch.interval.contains(key) { ids.push(node.watch.id) }
  collect(node.right, key, edit ids)
}

fn Watch.goes_before(self, other: Watch) -> Bool {
  if @interval.low == other.interval.low {
    (@id, @place) < (other.id, other.place)
  } else {
    @interval.low < other.interval.low
  }
}

fn Watch.goes_above(self, other: Watch) -> Bool { @priority() > other.priority() }

// test/unbalanced.py has a copy of this hash.
fn Watch.priority(self) -> u64 { splitmix.mix(splitmix.mix(u64.wrap(@id)) +% u64(@place)) }

fn joined(take left: Tree, take watch: Watch, take right: Tree) -> Tree {
  claim listed(result) == listed(old left) + [old watch] + listed(old right)

  span = span_of(left, watch, right)
  Box.of(Node { watch, span, left, right })
}

fn span_of(left: Tree, watch: Watch, right: Tree) -> Interval {
  var span = watch.interval
  if left is some(child) { span.widen_to(child.span) }
  if right is some(child) { span.widen_to(child.span) }
  span
}

// This and `cut_out` edit the nodes on their way in place, since few of those spans change.
fn insert(edit tree: Tree, take watch: Watch) {
  claim is_permutation(listed(tree), listed(old tree) + [old watch])

  if edit tree is some(node) and node.watch.goes_above(watch) {
    node.span.widen_to(watch.interval)
    if watch.goes_before(node.watch) {
      insert(edit node.left, watch)
    } else {
      insert(edit node.right, watch)
    }

    return
  }

  (before, rest) = split(tree.take(), watch)
  tree = joined(before, watch, rest)
}

fn cut_out(edit tree: Tree, gone: Watch) {
  claim is_permutation(listed(old tree), listed(tree) + [gone])

  edit node = tree else panic("only a watch that was added is removed")
  if node.watch == gone {
    tree = merged(node.left.take(), node.right.take())
    return
  }

  if gone.goes_before(node.watch) {
    cut_out(edit node.left, gone)
  } else {
    cut_out(edit node.right, gone)
  }

  if node.span.low == gone.interval.low or node.span.high == gone.interval.high {
    node.span = span_of(node.left, node.watch, node.right)
  }
}

// Returns the watches that go before `at`, and the rest.
fn split(take tree: Tree, at: Watch) -> (Tree, Tree) {
  claim listed(result.0) + listed(result.1) == listed(old tree)

  node = take tree else return (none, none)
  Node { watch, left, right, .. } = take node.value
  if watch.goes_before(at) {
    (before, rest) = split(right, at)
    (joined(left, watch, before), rest)
  } else {
    (before, rest) = split(left, at)
    (before, joined(rest, watch, right))
  }
}

// All of `first` goes before all of `second`.
fn merged(take first: Tree, take second: Tree) -> Tree {
  claim listed(result) == listed(old first) + listed(old second)

  a = take first else return second
  b = take second else return a
  if a.watch.goes_above(b.watch) {
    Node { watch, left, right, .. } = take a.value
    joined(left, watch, merged(right, b))
  } else {
    Node { watch, left, right, .. } = take b.value
    joined(merged(a, left), watch, right)
  }
}
