type Point = u8 where it < 8
type Step = add(low: Point, high: Point) | add_point(Point) | remove(u8)

fn watch_of(id: Int, low: Point, high: Point) -> Watch {
  Watch { id, interval: Interval { low: [low], high: [high] } }
}

test "it finds what a search of every watch would" (steps: List<Step>) {
  var watches = Watches.new(), model = List<Watch>()
  for id, step in steps {
    match step {
      :add(low, high) => model.push(watch_of(id, low, high))
      :add_point(point) => model.push(watch_of(id, point, point))
      :remove(pick) => if model.size > 0 { watches.remove(model.remove(Int(pick) % model.size)) }
    }

    if step is not :remove(_) { watches.add(model[model.size - 1]) }
    for point in u8(0)..8 {
      inside = model.filter(watch => watch.interval.low[0] <= point <= watch.interval.high[0])
      expect watches.containing([point]).sorted() == inside.map(watch => watch.id)
    }
  }
}

fn depth(tree: Tree) -> Int {
  node = tree else return 0
  1 + max(depth(node.left), depth(node.right))
}

test "the tree stays shallow when watches come and go in order" {
  var watches = Watches.new()
  for id in 0..2000 { watches.add(watch_of(id, 1, 1)) }
  expect depth(watches.root) < 40
  for id in 0..2000 by 2 { watches.remove(watch_of(id, 1, 1)) }
  expect depth(watches.root) < 40 and watches.containing([1]).size == 1000
}
