// Why a link between two of the union-find's sets never closes a loop, and why there's then only
// one trail between two nodes.
part of forest

spec fn root(sets: UnionFind, node: Int) -> Int { sets.smallest_in_set(node) }

spec fn respects(sets: UnionFind, links: Links) -> Bool {
  every link in links { root(sets, link.0) == root(sets, link.1) }
}

// Two nodes are in one set just if they're joined.
spec fn tracks(sets: UnionFind, links: Links) -> Bool {
  opaque
  respects(sets, links) and every a: Int {
    every b: Int {
      if root(sets, a) == root(sets, b) { are_joined(links, a, b) }
    }
  }
}

pub proof fn trail_joins(links: Links, nodes: [Int]) {
  require is_trail(links, nodes)

  claim are_joined(links, nodes[0], nodes[nodes.size - 1])
}

pub proof fn trail_is_no_loop(links: Links, nodes: [Int]) {
  require has_no_loop(links), is_trail(links, nodes), nodes.size > 1

  claim nodes[0] != nodes[nodes.size - 1]
}

proof fn nothing_is_joined(links: Links, sets: UnionFind) {
  require links.is_empty(), every node: Int { root(sets, node) == node }

  claim has_no_loop(links) and tracks(sets, links)

  prove every node: Int { are_joined(links, node, node) } by { trail_joins(links, [node]) }
}

proof fn trail_stays_in_one_set(sets: UnionFind, links: Links, nodes: [Int]) {
  require respects(sets, links), is_trail(links, nodes)

  claim every i in 0..nodes.size { root(sets, nodes[i]) == root(sets, nodes[0]) }
}

proof fn roots_tell(sets: UnionFind, links: Links, a: Size, b: Size) {
  require tracks(sets, links)

  claim are_joined(links, a, b) == (root(sets, a) == root(sets, b))

  prove every trail: Trail {
    if leads(links, trail.nodes, a, b) { root(sets, a) == root(sets, b) }
  } by {
    trail_stays_in_one_set(sets, links, trail.nodes)
  }
}

// `more` is `links` with one more, between two of the sets.
spec fn is_bridged(links: Links, more: Links, sets: UnionFind, a: Int, b: Int) -> Bool {
  respects(sets, links)
    and root(sets, a) != root(sets, b)
    and are_linked(more, a, b)
    and (every link in links { more.has(link) })
    and every link in more { links.has(link) or link == (a, b) or link == (b, a) }
}

// A trail that has crossed the bridge can't come back, so it ends in the other set.
proof fn crosses_once(links: Links, more: Links, sets: UnionFind, a: Int, b: Int, nodes: [Int]) {
  require has_no_loop(links), is_bridged(links, more, sets, a, b), is_trail(more, nodes)
  decreases nodes.size

  claim is_trail(links, nodes) or any k in 1..nodes.size { crosses_at(links, sets, a, b, nodes, k) }

  last = nodes.size - 1
  if last > 0 {
    before = nodes[..last]
    crosses_once(links, more, sets, a, b, before)
    prove are_linked(more, nodes[last - 1], nodes[last])
    if is_trail(links, before) { trail_stays_in_one_set(sets, links, before) }
  }
}

spec fn crosses_at(links: Links, sets: UnionFind, a: Int, b: Int, nodes: [Int], k: Int) -> Bool {
  0 < k < nodes.size
    and ((nodes[k - 1] == a and nodes[k] == b) or (nodes[k - 1] == b and nodes[k] == a))
    and root(sets, nodes[0]) == root(sets, nodes[k - 1])
    and is_trail(links, nodes[k..])
}

proof fn bridge_closes_no_loop(links: Links, more: Links, sets: UnionFind, a: Int, b: Int) {
  require has_no_loop(links), is_bridged(links, more, sets, a, b)

  claim has_no_loop(more)

  prove every trail: Trail { not is_loop(more, trail.nodes) } by {
    nodes = trail.nodes
    crosses_once(links, more, sets, a, b, nodes)
    prove every k in 1..nodes.size { not crosses_at(links, sets, a, b, nodes, k) } by {
      trail_stays_in_one_set(sets, links, nodes[k..])
    }
  }
}

proof fn bridge_joins(
  links: Links,
  more: Links,
  sets: UnionFind,
  from: Int,
  a: Int,
  b: Int,
  to: Int,
) {
  require is_bridged(links, more, sets, a, b), are_joined(links, from, a), are_joined(links, b, to)

  claim are_joined(more, from, to)

  prove every first: Trail {
    every second: Trail {
      if leads(links, first.nodes, from, a) and leads(links, second.nodes, b, to) {
        are_joined(more, from, to)
      }
    }
  } by {
    (near, far) = (first.nodes, second.nodes)
    end_to_end(more, near, far)
  }
}

pub proof fn end_to_end(links: Links, near: [Int], far: [Int]) {
  require is_trail(links, near),
    is_trail(links, far),
    are_linked(links, near[near.size - 1], far[0])
  require near.size == 1 or near[near.size - 2] != far[0],
    far.size == 1 or near[near.size - 1] != far[1]

  claim is_trail(links, near + far)
}

proof fn stays_joined(links: Links, more: Links, from: Int, to: Int) {
  require every link in links { more.has(link) }, are_joined(links, from, to)

  claim are_joined(more, from, to)
}

proof fn adding_a_bridge(
  links: Links,
  more: Links,
  sets: UnionFind,
  after: UnionFind,
  a: Size,
  b: Size,
) {
  spec merged = root(after, a)

  require has_no_loop(links), tracks(sets, links), root(sets, a) != root(sets, b)
  require every link: (Int, Int) { more.has(link) == (links.has(link) or link == (a, b)) }
  require merged == root(sets, a) or merged == root(sets, b)
  require every node: Int {
    root(after, node)
      == if root(sets, node) == root(sets, a) or root(sets, node) == root(sets, b) {
        merged
      } else {
        root(sets, node)
      }
  }

  claim has_no_loop(more) and tracks(after, more)

  bridge_closes_no_loop(links, more, sets, a, b)
  prove every from: Int {
    every to: Int {
      if root(after, from) == root(after, to) { are_joined(more, from, to) }
    }
  } by {
    if root(sets, from) == root(sets, to) {
      stays_joined(links, more, from, to)
    } else if root(sets, from) == root(sets, a) {
      bridge_joins(links, more, sets, from, a, b, to)
    } else {
      bridge_joins(links, more, sets, from, b, a, to)
    }
  }
}

// Otherwise going out by one and back by the other would be a loop.
pub proof fn only_one_trail(links: Links, one: [Int], other: [Int], from: Int, to: Int) {
  require has_no_loop(links), leads(links, one, from, to), leads(links, other, from, to)
  decreases one.size

  claim one == other

  if one.size > 1 and other.size > 1 {
    (near, far) = (one[..one.size - 1], other[..other.size - 1])
    if near[near.size - 1] == far[far.size - 1] {
      only_one_trail(links, near, far, from, near[near.size - 1])
    } else {
      // Going out along one and back along the other is a trail.
      end_to_end(links, one, far.reversed())

      // They arrive from different sides, so together they'd be a loop.
      trail_is_no_loop(links, one + far.reversed())
    }
  }
}
