// Finds the watched intervals that contain a key, without looking at each one.
import splitmix
import ./keys { IndexKey, Interval }

pub data Watch { id: Int, interval: Interval }

// A treap: a search tree by each watch's low end, which is kept balanced by also being a heap by a
// hash of its id. `span` covers every interval in the node's subtree, so a search can skip that.
type Node { watch: Watch, span: Interval, left: Tree, right: Tree }
type Tree = Box<Node>?

pub type Watches { root: Tree = none }

pub fn Watches.new() -> Watches { Watches {} }

// The id mustn't be in use.
pub fn Watches.add(edit self, take watch: Watch) {
  (before, rest) = split(@root.take(), watch)
  @root = merged(merged(before, joined(none, watch, none)), rest)
}

pub fn Watches.remove(edit self, watch: Watch) { @root = without(@root.take(), watch) }

// Returns the ids of the watches that contain the key, in no particular order.
pub fn Watches.containing(self, key: IndexKey) -> List<Int> {
  var ids = List<Int>()
  collect(@root, key, edit ids)
  ids
}

fn collect(tree: Tree, key: IndexKey, edit ids: List<Int>) {
  node = tree else return
  if not node.span.contains(key) { return }

  collect(node.left, key, edit ids)
  if node.watch.interval.contains(key) { ids.push(node.watch.id) }
  collect(node.right, key, edit ids)
}

fn Watch.goes_before(self, other: Watch) -> Bool {
  if @interval.low == other.interval.low {
    @id < other.id
  } else {
    @interval.low < other.interval.low
  }
}

fn Watch.goes_above(self, other: Watch) -> Bool {
  splitmix.mix(u64.wrap(@id)) > splitmix.mix(u64.wrap(other.id))
}

fn joined(take left: Tree, take watch: Watch, take right: Tree) -> Tree {
  var span = watch.interval
  if left is some(child) { span.widen_to(child.span) }
  if right is some(child) { span.widen_to(child.span) }
  Box.of(Node { watch, span, left, right })
}

fn without(take tree: Tree, gone: Watch) -> Tree {
  node = take tree else panic("only a watch that was added is removed")
  Node { watch, left, right, .. } = take node.value
  if watch.id == gone.id {
    merged(left, right)
  } else if gone.goes_before(watch) {
    joined(without(left, gone), watch, right)
  } else {
    joined(left, watch, without(right, gone))
  }
}

// Returns the watches that go before `at`, and the rest.
fn split(take tree: Tree, at: Watch) -> (Tree, Tree) {
  node = take tree else return (none, none)
  Node { watch, left, right, .. } = take node.value
  if watch.goes_before(at) {
    (before, rest) = split(right, at)
    (joined(left, watch, before), rest)
  } else {
    (before, rest) = split(left, at)
    (before, joined(rest, watch, right))
  }
}

// All of `first` goes before all of `second`.
fn merged(take first: Tree, take second: Tree) -> Tree {
  a = take first else return second
  b = take second else return a
  if a.watch.goes_above(b.watch) {
    Node { watch, left, right, .. } = take a.value
    joined(left, watch, merged(right, b))
  } else {
    Node { watch, left, right, .. } = take b.value
    joined(merged(a, left), watch, right)
  }
}
