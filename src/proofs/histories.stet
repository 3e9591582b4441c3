// Lemmas about the tree of histories.
part of histories

spec fn is_within(revisions: [Past], start: Int, end: Int) -> Bool {
  start <= start_of(revisions) and end_of(revisions) <= end
}

spec fn goes_between(left: Tree, history: History, right: Tree) -> Bool {
  history.revisions.size > 0
    and (every key: IndexKey { find(left, key).size == 0 or key < history.key })
    and every key: IndexKey { find(right, key).size == 0 or key > history.key }
}

// Says whether the tree has just what the three parts have, whatever its shape.
spec fn has_parts(tree: Tree, left: Tree, history: History, right: Tree) -> Bool {
  every key: IndexKey {
    find(tree, key)
      == if key < history.key {
        find(left, key)
      } else if key > history.key {
        find(right, key)
      } else {
        history.revisions
      }
  }
}

pub spec fn are_in_order(steps: [History], direction: Direction) -> Bool {
  every j in 0..steps.size {
    every i in 0..j { direction.meets_first(steps[i].key, steps[j].key) }
  }
}

spec fn is_walk_of(tree: Tree, steps: [History], search: Search) -> Bool {
  are_in_order(steps, search.direction)
    and (every step in steps {
      search.interval.spans(step.key)
        and step.revisions == find(tree, step.key)
        and end_of(step.revisions) > search.first
    })
    and every key: IndexKey {
      if search.interval.spans(key)
          and end_of(find(tree, key)) > search.first
          and start_of(find(tree, key)) <= search.last {
        any step in steps { step.key == key }
      }
    }
}

// The steps that a walk takes in a subtree.
spec fn steps_in(tree: Tree, search: Search) -> [History] {
  node = tree else return []
  if node.end <= search.first { return [] }

  (left, right) = (steps_in(node.left, search), steps_in(node.right, search))
  if node.history.key < search.interval.low { return right }
  if node.history.key > search.interval.high { return left }

  own = own_step(node, search)
  if node.start > search.last { return own }
  if search.direction is :ascending { left + own + right } else { right + own + left }
}

spec fn own_step(node: Node, search: Search) -> [History] {
  if end_of(node.history.revisions) > search.first { [node.history] } else { [] }
}

// The steps that are left when a walk has come down this path.
spec fn steps_after(path: [read Node], search: Search) -> [History] {
  node = path.last() else return []
  beyond = if search.direction is :ascending { node.right } else { node.left }
  own_step(node, search)
    + (if node.start > search.last { [] } else { steps_in(beyond, search) })
    + steps_after(path[..path.size - 1], search)
}

pub spec fn Walk.remaining(self) -> [History] { steps_after(@path, @search) }

proof fn steps_are_a_walk(tree: Tree, search: Search) {
  claim is_walk_of(tree, steps_in(tree, search), search)

  if tree is some(node) {
    steps_are_a_walk(node.left, search)
    steps_are_a_walk(node.right, search)
  }
}
