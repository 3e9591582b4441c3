// Lemmas about the tree of histories.
part of histories

spec fn is_within(revisions: [Past], start: Int, end: Int) -> Bool {
  start <= start_of(revisions) and end_of(revisions) <= end
}

spec fn goes_between(left: Tree, history: History, right: Tree) -> Bool {
  history.revisions.size > 0
    and (every key: IndexKey { find(left, key).size == 0 or key < history.key })
    and every key: IndexKey { find(right, key).size == 0 or key > history.key }
}

// Says whether the tree has just what the three parts have, whatever its shape.
spec fn has_parts(tree: Tree, left: Tree, history: History, right: Tree) -> Bool {
  every key: IndexKey {
    find(tree, key)
      == if key < history.key {
        find(left, key)
      } else if key > history.key {
        find(right, key)
      } else {
        history.revisions
      }
  }
}

pub spec fn are_in_order(steps: [History], direction: Direction) -> Bool {
  every j in 0..steps.size {
    every i in 0..j { direction.meets_first(steps[i].key, steps[j].key) }
  }
}

spec fn is_walk_of(
  tree: Tree,
  steps: [History],
  interval: Interval,
  direction: Direction,
  versions: VersionRange,
) -> Bool {
  are_in_order(steps, direction)
    and (every step in steps {
      interval.spans(step.key)
        and step.revisions == find(tree, step.key)
        and end_of(step.revisions) > versions.first
    })
    and every key: IndexKey {
      if interval.spans(key)
          and end_of(find(tree, key)) > versions.first
          and start_of(find(tree, key)) <= versions.last {
        any step in steps { step.key == key }
      }
    }
}

// The steps that a walk takes in a subtree.
spec fn steps_in(
  tree: Tree,
  interval: Interval,
  direction: Direction,
  versions: VersionRange,
) -> [History] {
  node = tree else return []
  if node.end <= versions.first { return [] }

  left = steps_in(node.left, interval, direction, versions)
  right = steps_in(node.right, interval, direction, versions)
  if node.history.key < interval.low { return right }
  if node.history.key > interval.high { return left }

  own = own_step(node, versions)
  if node.start > versions.last { return own }
  if direction is :ascending { left + own + right } else { right + own + left }
}

spec fn own_step(node: Node, versions: VersionRange) -> [History] {
  if end_of(node.history.revisions) > versions.first { [node.history] } else { [] }
}

// The steps that are left when a walk has come down this path.
spec fn steps_after(
  path: [read Node],
  interval: Interval,
  direction: Direction,
  versions: VersionRange,
) -> [History] {
  node = path.last() else return []
  beyond = if direction is :ascending { node.right } else { node.left }
  own_step(node, versions)
    + (if node.start > versions.last {
      []
    } else {
      steps_in(beyond, interval, direction, versions)
    })
    + steps_after(path[..path.size - 1], interval, direction, versions)
}

pub spec fn Walk.remaining(self) -> [History] {
  steps_after(@path, @interval, @direction, @versions)
}

spec fn Walk.steps_in(self, tree: Tree) -> [History] {
  steps_in(tree, @interval, @direction, @versions)
}

proof fn steps_are_a_walk(
  tree: Tree,
  interval: Interval,
  direction: Direction,
  versions: VersionRange,
) {
  claim is_walk_of(
    tree,
    steps_in(tree, interval, direction, versions),
    interval,
    direction,
    versions,
  )

  if tree is some(node) {
    steps_are_a_walk(node.left, interval, direction, versions)
    steps_are_a_walk(node.right, interval, direction, versions)
  }
}
