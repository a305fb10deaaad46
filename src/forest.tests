// 0 - 1 - 2, with a branch from 1 to 3. Node 4 is by itself.
fn branching() -> Forest {
  var tree = Forest.new()
  for (a, b) in [(0, 1), (2, 1), (1, 3)] { expect tree.link(a, b) }
  tree
}

test "a link that closes a loop is refused, and one that's repeated isn't" {
  var tree = branching()
  expect tree.link(2, 1) and not tree.link(0, 3)
  expect tree.links.size == 3
}

test "a trail leaves out the branches" {
  expect branching().joined_to(3, 5) == [true, true, true, true, false]
  expect branching().trails(2, [0, 2], 5) == [[2, 1, 0], [2]]
}
