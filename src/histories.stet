// The revisions that are over, by key. A walk skips the keys whose history is of other versions
// than it's looking for, without going through each one.
part proofs/histories

import ./keys { IndexKey, Interval }
import ./revisions { Past, Version }
import ./rows { SharedRow }
import ./scans { Direction }

pub data History { key: IndexKey, revisions: List<Past> }

// The commits that began a key's first revision and ended its last.
pub fn start_of(revisions: [Past]) -> Version { revisions.first()?.since else Int.max_value() }
pub fn end_of(revisions: [Past]) -> Version { revisions.last()?.until else 0 }

// An AVL tree. Every history in a node's subtree is between its `start` and its `end`, so that a
// walk can skip all of them.
type Node { history: History, start: Version, end: Version, height: Int, left: Tree, right: Tree }
  claim goes_between(@left, @history, @right)
  claim is_within(@history.revisions, @start, @end)
  claim every key: IndexKey {
    is_within(find(@left, key), @start, @end) and is_within(find(@right, key), @start, @end)
  }

type Tree = Box<Node>?

fn start_in(tree: Tree) -> Version { tree?.start else Int.max_value() }
fn end_in(tree: Tree) -> Version { tree?.end else 0 }
fn height_of(tree: Tree) -> Int { tree?.height else 0 }

spec fn find(tree: Tree, key: [u8]) -> [Past] {
  claim result.size <= Size.max_items()

  node = tree else return []
  if key < node.history.key { return find(node.left, key) }
  if key > node.history.key { return find(node.right, key) }
  node.history.revisions
}

pub type Histories { root: Tree = none }

pub fn Histories.new() -> Histories {
  claim every key: IndexKey { result.of(key).size == 0 }

  Histories {}
}

// A key's revisions, in the order that they were added.
pub spec fn Histories.of(self, key: [u8]) -> [Past] { find(@root, key) }

pub fn Histories.get(self, key: IndexKey) -> [Past] {
  from self
  claim result == @of(key)

  var tree: read Tree = @root
  while tree is some(node) {
    if key == node.history.key { return node.history.revisions }
    tree = if key < node.history.key { node.left } else { node.right }
  }

  []
}

pub fn Histories.add(edit self, key: IndexKey, take past: Past) {
  claim every other: IndexKey {
    @of(other) == if other == key { (old self).of(key) + [past] } else { (old self).of(other) }
  }

  insert(edit @root, key, past)
}

// Drops the revisions that only versions before `oldest` have.
pub fn Histories.forget_before(edit self, oldest: Version) {
  claim every key: IndexKey {
    @of(key) == (old self).of(key).filter(past => past.until > oldest)
  }

  @root = trimmed(@root.take(), oldest)
}

fn insert(edit tree: Tree, key: IndexKey, take past: Past) {
  claim every other: IndexKey {
    find(tree, other)
      == if other == key { find(old tree, key) + [past] } else { find(old tree, other) }
  }

  edit node = tree else {
    tree = node_of(none, History { key: copy key, revisions: [past] }, none)
    return
  }

  (node.start, node.end) = (min(node.start, past.since), max(node.end, past.until))
  if key < node.history.key {
    insert(edit node.left, key, past)
  } else if key > node.history.key {
    insert(edit node.right, key, past)
  } else {
    node.history.revisions.push(past)
  }

  node.height = 1 + max(height_of(node.left), height_of(node.right))
  if (height_of(node.left) - height_of(node.right)).abs() > 1 {
    (left, history, right) = parts_of(tree.take())
    tree = balanced(left, history, right)
  }
}

fn trimmed(take tree: Tree, oldest: Version) -> Tree {
  claim every key: IndexKey {
    find(result, key) == find(tree, key).filter(past => past.until > oldest)
  }

  if tree is none { return none }

  var (left, history, right) = parts_of(tree)
  history.revisions.retain(past => past.until > oldest)
  (before, after) = (trimmed(left, oldest), trimmed(right, oldest))
  if history.revisions.is_empty() { merged(before, after) } else { joined(before, history, after) }
}

fn merged(take first: Tree, take second: Tree) -> Tree {
  proved require every a: IndexKey {
    every b: IndexKey {
      find(first, a).size == 0 or find(second, b).size == 0 or a < b
    }
  }

  claim every key: IndexKey { find(result, key) == find(first, key) + find(second, key) }

  if first is none { return second }
  if second is none { return first }

  (left, history, right) = parts_of(second)
  joined(merged(first, left), history, right)
}

// Makes one balanced tree of two that may have any heights, and a history that goes between them.
fn joined(take left: Tree, take history: History, take right: Tree) -> Tree {
  proved require goes_between(left, history, right)
  claim has_parts(result, left, history, right)

  if height_of(left) > height_of(right) + 1 {
    (outer, top, inner) = parts_of(left)
    balanced(outer, top, joined(inner, history, right))
  } else if height_of(right) > height_of(left) + 1 {
    (inner, top, outer) = parts_of(right)
    balanced(joined(left, history, inner), top, outer)
  } else {
    node_of(left, history, right)
  }
}

// The two heights differ by at most 2.
fn balanced(take left: Tree, take history: History, take right: Tree) -> Tree {
  proved require goes_between(left, history, right)
  claim has_parts(result, left, history, right)

  if height_of(left) > height_of(right) + 1 {
    (outer, top, inner) = parts_of(left)
    if height_of(outer) >= height_of(inner) {
      return node_of(outer, top, node_of(inner, history, right))
    }

    (before, middle, after) = parts_of(inner)
    node_of(node_of(outer, top, before), middle, node_of(after, history, right))
  } else if height_of(right) > height_of(left) + 1 {
    (inner, top, outer) = parts_of(right)
    if height_of(outer) >= height_of(inner) {
      return node_of(node_of(left, history, inner), top, outer)
    }

    (before, middle, after) = parts_of(inner)
    node_of(node_of(left, history, before), middle, node_of(after, top, outer))
  } else {
    node_of(left, history, right)
  }
}

fn node_of(take left: Tree, take history: History, take right: Tree) -> Tree {
  proved require goes_between(left, history, right)
  claim has_parts(result, left, history, right)

  start = min(start_of(history.revisions), min(start_in(left), start_in(right)))
  end = max(end_of(history.revisions), max(end_in(left), end_in(right)))
  height = 1 + max(height_of(left), height_of(right))
  Box.of(Node { history, start, end, height, left, right })
}

fn parts_of(take tree: Tree) -> (Tree, History, Tree) {
  claim goes_between(result.0, result.1, result.2) and has_parts(tree, result.0, result.1, result.2)

  node = take tree else panic("only a tree that has a node is taken apart")
  Node { history, left, right, .. } = take node.value
  (left, history, right)
}

// The versions from `first` to `last`, including both.
pub data VersionRange { first: Version = 0, last: Version = Int.max_value() }

pub const all_versions = VersionRange {}

pub fn only_version(version: Version) -> VersionRange {
  VersionRange { first: version, last: version }
}

pub fn versions_from(first: Version) -> VersionRange { VersionRange { first } }

// Says whether the steps have, in order, every history in the interval that overlaps the versions.
// They may have some that start later too, but none that had ended by the first.
pub spec fn Histories.is_walk(
  self,
  steps: [History],
  interval: Interval,
  direction: Direction,
  versions: VersionRange,
) -> Bool {
  is_walk_of(@root, steps, interval, direction, versions)
}

// `path` has the nodes in the interval whose turn is still to come, with the next one last.
pub type Walk {
  interval: read Interval,
  direction: Direction,
  versions: VersionRange,
  path: List<read Node> = [],
}

pub fn Histories.walk(
  self,
  interval: Interval,
  direction: Direction,
  versions: VersionRange,
) -> Walk {
  claim @is_walk(result.remaining(), interval, direction, versions)

  proof steps_are_a_walk(@root, interval, direction, versions)
  var walk = Walk { interval, direction, versions }
  walk.descend(@root)
  walk
}

pub Walk is Iterator {
  fn next(edit self) -> read History? {
    claim if result is some(history) {
      (old self).remaining() == [history] + @remaining()
    } else {
      (old self).remaining().size == 0 and @remaining().size == 0
    }

    loop {
      invariant @remaining() == (old self).remaining()

      node = try @path.pop()
      if node.start <= @versions.last {
        @descend(if @direction is :ascending { node.right } else { node.left })
      }

      if end_of(node.history.revisions) > @versions.first { return node.history }
    }
  }
}

// A subtree that starts too late still gives its top history as a step. Otherwise one step could go
// past any number of such subtrees, far beyond where a scan with a limit was going to stop.
fn Walk.descend(edit self, top: Tree) {
  from top
  claim @remaining() == @steps_in(top) + (old self).remaining()
  claim @interval == old @interval and @direction == old @direction and @versions == old @versions

  var tree: read Tree = top
  while tree is some(node) and node.end > @versions.first {
    invariant @steps_in(tree) + @remaining() == @steps_in(top) + (old self).remaining()

    if node.history.key < @interval.low {
      tree = node.right
    } else if node.history.key > @interval.high {
      tree = node.left
    } else {
      @path.push(node)
      if node.start > @versions.last { return }
      tree = if @direction is :ascending { node.left } else { node.right }
    }
  }
}
