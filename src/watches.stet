// Finds the watched intervals that contain a key, without looking at each one.
import splitmix
import ./keys { IndexKey, Interval }

pub data Watch { id: Int, interval: Interval }

// A treap: a search tree by each watch's low end, which is kept balanced by also being a heap by a
// hash of its id. `span` covers every interval in the node's subtree, so a search can skip that.
type Node { watch: Watch, span: Interval, left: Tree, right: Tree }
  claim covers(@span, @watch.interval)
  claim if @left is some(child) { covers(@span, child.span) }
  claim if @right is some(child) { covers(@span, child.span) }

type Tree = Box<Node>?

spec fn covers(outer: Interval, inner: Interval) -> Bool {
  outer.low <= inner.low and inner.high <= outer.high
}

spec fn listed(tree: Tree) -> [Watch] {
  node = tree else return []
  listed(node.left) + [node.watch] + listed(node.right)
}

spec fn ids_containing(all: [Watch], key: IndexKey) -> [Int] {
  all.filter(watch => watch.interval.low <= key <= watch.interval.high).map(watch => watch.id)
}

// `after` is `before` with one watch of this id taken out.
spec fn lacks_one(before: [Watch], after: [Watch], id: Int) -> Bool {
  after.size == before.size - 1
    and after.count(watch => watch.id == id) == before.count(watch => watch.id == id) - 1
    and after.filter(watch => watch.id != id) == before.filter(watch => watch.id != id)
}

pub type Watches { root: Tree = none }
  claim every id: Int { listed(@root).count(watch => watch.id == id) <= 1 }

pub spec fn Watches.all(self) -> [Watch] { listed(@root) }

// The interval that's watched under an id, if any.
pub spec fn Watches.interval_of(self, id: Int) -> Interval? {
  opaque
  @all().first_where(watch => watch.id == id)?.interval
}

pub fn Watches.new() -> Watches {
  claim result.all().size == 0
  claim every id: Int { result.interval_of(id) is none }

  Watches {}
}

pub fn Watches.add(edit self, take watch: Watch) {
  proved require @interval_of(watch.id) is none
  claim is_permutation(@all(), (old self).all() + [old watch])
  claim every id: Int {
    @interval_of(id) == if id == watch.id { watch.interval } else { (old self).interval_of(id) }
  }

  (before, rest) = split(@root.take(), watch)
  @root = merged(merged(before, joined(none, watch, none)), rest)
  proof finds_each((old self).all())
  proof finds_each(listed(@root))
}

pub fn Watches.remove(edit self, watch: Watch) {
  claim lacks_one((old self).all(), @all(), watch.id)
  claim (old self).interval_of(watch.id) is not none
  claim every id: Int {
    @interval_of(id) == if id == watch.id { none } else { (old self).interval_of(id) }
  }

  @root = without(@root.take(), watch)
  prove every id: Int { leaves_others((old self).all(), listed(@root), watch.id, id) } by {
    removing((old self).all(), listed(@root), watch.id, id)
  }
}

// Returns the ids of the watches that contain the key, in no particular order.
pub fn Watches.containing(self, key: IndexKey) -> List<Int> {
  claim result == ids_containing(@all(), key)
  claim every id: Int {
    result.has(id) == (@interval_of(id) is some(interval) and interval.spans(key))
  }

  proof finds_each(@all())
  var ids = List<Int>()
  collect(@root, key, edit ids)
  ids
}

fn collect(tree: Tree, key: IndexKey, edit ids: List<Int>) {
  claim ids == old ids + ids_containing(listed(tree), key)

  node = tree else return
  if not node.span.contains(key) {
    proof span_covers_subtree(tree)
    return
  }

  collect(node.left, key, edit ids)
  if node.watch.interval.contains(key) { ids.push(node.watch.id) }
  collect(node.right, key, edit ids)
}

fn Watch.goes_before(self, other: Watch) -> Bool {
  if @interval.low == other.interval.low {
    @id < other.id
  } else {
    @interval.low < other.interval.low
  }
}

fn Watch.goes_above(self, other: Watch) -> Bool {
  splitmix.mix(u64.wrap(@id)) > splitmix.mix(u64.wrap(other.id))
}

fn joined(take left: Tree, take watch: Watch, take right: Tree) -> Tree {
  claim listed(result) == listed(old left) + [old watch] + listed(old right)

  var span = watch.interval
  if left is some(child) { span.widen_to(child.span) }
  if right is some(child) { span.widen_to(child.span) }
  Box.of(Node { watch, span, left, right })
}

fn without(take tree: Tree, gone: Watch) -> Tree {
  claim lacks_one(listed(old tree), listed(result), gone.id)

  node = take tree else panic("only a watch that was added is removed")
  Node { watch, left, right, .. } = take node.value
  if watch.id == gone.id {
    merged(left, right)
  } else if gone.goes_before(watch) {
    joined(without(left, gone), watch, right)
  } else {
    joined(left, watch, without(right, gone))
  }
}

// Returns the watches that go before `at`, and the rest.
fn split(take tree: Tree, at: Watch) -> (Tree, Tree) {
  claim listed(result.0) + listed(result.1) == listed(old tree)

  node = take tree else return (none, none)
  Node { watch, left, right, .. } = take node.value
  if watch.goes_before(at) {
    (before, rest) = split(right, at)
    (joined(left, watch, before), rest)
  } else {
    (before, rest) = split(left, at)
    (before, joined(rest, watch, right))
  }
}

// All of `first` goes before all of `second`.
fn merged(take first: Tree, take second: Tree) -> Tree {
  claim listed(result) == listed(old first) + listed(old second)

  a = take first else return second
  b = take second else return a
  if a.watch.goes_above(b.watch) {
    Node { watch, left, right, .. } = take a.value
    joined(left, watch, merged(right, b))
  } else {
    Node { watch, left, right, .. } = take b.value
    joined(merged(a, left), watch, right)
  }
}

proof fn span_covers_subtree(tree: Tree) {
  claim if tree is some(node) {
    every watch in listed(tree) { covers(node.span, watch.interval) }
  }

  if tree is some(node) {
    span_covers_subtree(node.left)
    span_covers_subtree(node.right)
  }
}

proof fn finds_each(all: [Watch]) {
  require every id: Int { all.count(watch => watch.id == id) <= 1 }
  claim every one in all { all.first_where(watch => watch.id == one.id) == one }

  prove every j in 0..all.size {
    every i in 0..j { all[i].id != all[j].id }
  } by {
    counts_both(all, i, j, all[i].id)
  }
}

proof fn counts_both(all: [Watch], i: Int, j: Int, id: Int) {
  require 0 <= i < j < all.size
  require all.count(watch => watch.id == id) <= 1
  claim all[i].id != id or all[j].id != id
}

spec fn leaves_others(before: [Watch], after: [Watch], gone: Int, id: Int) -> Bool {
  after.count(watch => watch.id == id) <= before.count(watch => watch.id == id)
    and (id == gone
      or after.first_where(watch => watch.id == id) == before.first_where(watch => watch.id == id))
}

proof fn removing(before: [Watch], after: [Watch], gone: Int, id: Int) {
  require lacks_one(before, after, gone)
  claim leaves_others(before, after, gone, id)

  if id != gone {
    filter_keeps_others(before, gone, id)
    filter_keeps_others(after, gone, id)
  }
}

proof fn filter_keeps_others(all: [Watch], gone: Int, id: Int) {
  spec others = all.filter(watch => watch.id != gone)

  require id != gone

  claim others.count(watch => watch.id == id) == all.count(watch => watch.id == id)
  claim others.first_where(watch => watch.id == id) == all.first_where(watch => watch.id == id)
}
