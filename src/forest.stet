// A graph that refuses any link that would close a loop. Its nodes are numbers.
part proofs/forest

import graph { Network, UnionFind }

pub type Links = Set<(Int, Int)>

pub spec fn are_linked(links: Links, a: Int, b: Int) -> Bool {
  links.has((a, b)) or links.has((b, a))
}

// Each node is linked to the next, and the trail never turns straight back.
pub spec fn is_trail(links: Links, nodes: [Int]) -> Bool {
  nodes.size > 0
    and (every i in 1..nodes.size { are_linked(links, nodes[i - 1], nodes[i]) })
    and every i in 2..nodes.size { nodes[i - 2] != nodes[i] }
}

pub spec fn leads(links: Links, nodes: [Int], from: Int, to: Int) -> Bool {
  is_trail(links, nodes) and nodes[0] == from and nodes[nodes.size - 1] == to
}

pub spec data Trail { nodes: List<Int> }

pub spec fn are_joined(links: Links, from: Int, to: Int) -> Bool {
  any trail: Trail { leads(links, trail.nodes, from, to) }
}

pub spec fn is_loop(links: Links, nodes: [Int]) -> Bool {
  nodes.size > 1 and leads(links, nodes, nodes[0], nodes[0])
}

pub spec fn has_no_loop(links: Links) -> Bool {
  opaque
  every trail: Trail { not is_loop(links, trail.nodes) }
}

pub type Forest { pub readonly links: Links = Set(), sets: UnionFind = UnionFind.new() }
  claim has_no_loop(@links)
  claim tracks(@sets, @links)

pub fn Forest.new() -> Forest {
  claim result.links.is_empty()

  (links, sets) = (Links(), UnionFind.new())
  proof nothing_is_joined(links, sets)
  Forest { links, sets }
}

// Returns false, and links nothing, if there's another way from one to the other.
pub fn Forest.link(edit self, a: Size, b: Size) -> Bool {
  claim result == ((old @links).has((a, b)) or not are_joined(old @links, a, b))
  claim every link: (Int, Int) {
    @links.has(link) == ((old @links).has(link) or (result and link == (a, b)))
  }

  if @links.has((a, b)) { return true }

  spec links = @links
  spec sets = @sets
  proof roots_tell(sets, links, a, b)
  if not @sets.union(a, b) { return false }

  @links.add((a, b))
  proof adding_a_bridge(links, @links, sets, @sets, a, b)
  true
}

// Says of each node below `node_count` whether it's joined to `start`.
pub fn Forest.joined_to(self, start: Size, node_count: Size) -> List<Bool> {
  require start < node_count

  claim result.size == node_count
  claim every node in 0..node_count { result[node] == are_joined(@links, start, node) } by {
    roots_tell(@sets, @links, start, node)
  }

  roots = @sets.labels(node_count)
  roots.map(label => label == roots[start])
}

// The one trail from `from` to each of the goals, which are all joined to it.
pub fn Forest.trails(self, from: Size, goals: [Size], node_count: Size) -> List<List<Int>> {
  claim result.size == goals.size
  claim every i, goal in goals { leads(@links, result[i], from, goal) }

  network = Network.undirected(node_count, @links.keys()) else panic("links only join nodes")
  goals.map(goal => @trail(network, from, goal))
}

// The library's search has no claims, so its answer is checked.
fn Forest.trail(self, network: Network, from: Size, to: Size) -> List<Int> {
  claim leads(@links, result, from, to)

  if from == to { return [from] }

  nodes = network.graph.shortest_path(from, node => node == to) else panic("the two are joined")
  if not (nodes.first() == from and nodes.last() == to and @has_trail(nodes)) {
    panic("a shortest path is a trail")
  }

  nodes
}

fn Forest.has_trail(self, nodes: [Int]) -> Bool {
  claim if nodes.size > 0 { result == is_trail(@links, nodes) }

  for i in 1..nodes.size {
    (a, b) = (nodes[i - 1], nodes[i])
    if not (@links.has((a, b)) or @links.has((b, a))) { return false }
    if i >= 2 and nodes[i - 2] == b { return false }
  }

  true
}
