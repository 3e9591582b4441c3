import sim { Sim }
import ./rows { Fields, Row }

fn expect_tight(tree: Tree) {
  node = tree else return
  (own, left, right) = (node.history.revisions, node.left, node.right)
  expect (height_of(left) - height_of(right)).abs() <= 1
  expect node.height == 1 + max(height_of(left), height_of(right))
  expect node.start == [start_of(own), start_in(left), start_in(right)].min()
  expect node.end == [end_of(own), end_in(left), end_in(right)].max()
  expect_tight(left)
  expect_tight(right)
}

// The claims say what a walk finds. This is what makes it quick.
test "the tree stays balanced, and no node spans more versions than it must" (keys: List<u8>) {
  row = Frozen.of(Row { key: :number(1), fields: Fields.of(Map()) })
  rising = List.filled_by(200, at => u8(at))
  var past = Histories.new()
  for since, key in keys + each(rising, rising.reversed()) {
    past.add([key], Past { row, since, until: since + 1 })
    if Sim.below(50) == 0 { past.forget_before(Sim.below(since + 1)) }
    expect_tight(past.root)
  }
}
