// A signal's copper as a graph, which finds any loop, what's joined to the sender, and the one
// trail to each receiver.
part proofs/wiring

import ./forest { Forest }
import ./geometry { Point, Run, Spot }
import ./ways { Stop, Way, are_joined, are_the_cut_off, has_loop, pad }

// A graph with no cycles, which links each run to the spots where it meets a pad or another run.
// The runs are its first nodes, and the spots come after them.
pub type Wiring {
  pub readonly runs: ProofOnly<List<Run>>,
  run_count: Size,
  spots: Map<Spot, Size> = Map(),
  forest: Forest = Forest.new(),
}
  claim @run_count == @runs.size
  claim every i, entry in @spots.entry_list() { entry.value == @run_count + i }
  claim every link in @forest.links {
    0 <= link.0 < @run_count <= link.1 < @run_count + @spots.size
      and @runs[link.0].holds(@spots.entry_list()[link.1 - @run_count].key)
  }

// The copper has a loop through this point.
pub data Loop { through: Point }

fn Wiring.node_count(self) -> Size { @run_count + @spots.size }

pub fn Wiring.is_run(self, node: Int) -> Bool { node < @run_count }

pub fn Wiring.spot_at(self, node: Int) -> Spot { @spots.key_at(node - @run_count) }

fn Wiring.pad_node(self, point: Point) -> Size { @spots[Spot.at(point)] }

// This fails at the first loop, so a dense mesh never has all of its crossings worked out.
pub fn Wiring.of(runs: [Run], sender: Point, receivers: [Point]) -> Wiring {
  proved require geometry.are_apart(runs)

  claim fails == has_loop(runs)
  claim if succeeds {
    result.runs == runs and result.is_finished(sender, receivers)
  }

  var wiring = Wiring.without_pads(runs)
  wiring.attach_pad(sender, runs)
  wiring.attach_pads(receivers, runs)
  proof finished_wiring_has_no_loop(wiring)
  wiring
}

fn Wiring.without_pads(runs: [Run]) -> Wiring {
  proved require geometry.are_apart(runs)

  claim if succeeds { result.runs == runs and result.has_all_meetings() }
  claim if fails { has_loop(runs) }

  var wiring = Wiring { runs: proof_only(runs), run_count: runs.size }
  for index in 0..runs.size {
    invariant wiring.runs == runs
    invariant every i in 0..index {
      every j in i + 1..runs.size { wiring.has_meeting(i, j) }
    }

    spec before = wiring
    wiring.link_to_later_runs(index, runs)
    prove every i in 0..index {
      every j in i + 1..runs.size { wiring.has_meeting(i, j) }
    } by {
      prove before.has_meeting(i, j)
    }
  }

  wiring
}

fn Wiring.link_to_later_runs(edit self, index: Size, runs: [Run]) {
  proved require @runs == runs, geometry.are_apart(runs), index < runs.size

  claim if succeeds {
    @extends(old self) and every j in index + 1..runs.size { @has_meeting(index, j) }
  }

  claim if fails { has_loop(runs) }

  run = runs[index]
  for later in index + 1..runs.size {
    invariant @extends(old self)
    invariant every j in index + 1..later { @has_meeting(index, j) }

    // The rest start further right still.
    if runs[later].from.x > run.to.x {
      prove every j in later..runs.size { @has_meeting(index, j) } by {
        prove runs[j].from.x > run.to.x
      }

      break
    }

    prove not run.continues(runs[later])
    spot = run.meeting(runs[later]) else continue
    spec before = self
    @link(index, spot)
    @link(later, spot)
    prove @extends(before)
    prove every j in index + 1..later { @has_meeting(index, j) } by {
      prove before.has_meeting(index, j)
    }

    prove @has_meeting(index, later)
  }
}

// A pad can be anywhere along a run.
fn Wiring.attach_pad(edit self, point: Point, runs: [Run]) {
  proved require @runs == runs

  claim if succeeds { @extends(old self) and @is_end(pad(point)) }
  claim if fails { has_loop(runs) }

  for index, run in runs {
    invariant @extends(old self)
    invariant every i in 0..index {
      if runs[i].holds(Spot.at(point)) { @has_link(i, Spot.at(point)) }
    }

    if run.has(point) { @link(index, Spot.at(point)) }
  }

  _ = @node_at(Spot.at(point))  // It needs a node even if it touches no copper.
}

fn Wiring.attach_pads(edit self, points: [Point], runs: [Run]) {
  proved require @runs == runs

  claim if succeeds {
    @extends(old self) and every point in points { @is_end(pad(point)) }
  }

  claim if fails { has_loop(runs) }

  for done, point in points {
    invariant @extends(old self)
    invariant every one in points[..done] { @is_end(pad(one)) }

    @attach_pad(point, runs)
  }
}

fn Wiring.node_at(edit self, spot: Spot) -> Size {
  claim @extends(old self) and @spots.get(spot) == result

  next = @node_count()
  @spots.get_or_insert(spot, next)
}

fn Wiring.link(edit self, run: Size, spot: Spot) {
  proved require ways.lies_on(@runs, :spot(spot), :run(run))

  claim if succeeds { @extends(old self) and @has_link(run, spot) }
  claim if fails { has_loop(old @runs) }

  node = @node_at(spot)
  spec before = self
  if not @forest.link(run, node) {
    proof refused_link_is_a_loop(before, run, spot)
    fail Loop { through: spot.point }
  }
}

// Says of each run whether it's joined to the sender, and has the index of each receiver that
// isn't.
pub data Reach { is_joined: List<Bool>, missed: List<Size> }

pub fn Wiring.reach(self, sender: Point, receivers: [Point]) -> Reach {
  proved require @is_finished(sender, receivers)

  claim result.is_joined.size == @runs.size and every index in 0..@runs.size {
    result.is_joined[index] == are_joined(@runs, pad(sender), :run(index))
  }

  claim are_the_cut_off(result.missed, @runs, sender, receivers)

  start = @pad_node(sender)
  goals = receivers.map(receiver => @pad_node(receiver))
  is_reached = @forest.joined_to(start, @node_count())
  prove every index in 0..@run_count {
    is_reached[index] == are_joined(@runs, pad(sender), :run(index))
  } by {
    joined_alike(self, pad(sender), :run(index))
  }

  // The forest and the copper agree about each receiver too.
  prove every i, receiver in receivers {
    is_reached[goals[i]] == are_joined(@runs, pad(sender), pad(receiver))
  } by {
    joined_alike(self, pad(sender), pad(receiver))
  }

  Reach { is_joined: copy is_reached[..@run_count], missed: unreached(goals, is_reached) }
}

// The index of each of these nodes that isn't reached.
fn unreached(nodes: [Size], is_reached: [Bool]) -> List<Size> {
  require every node in nodes { node < is_reached.size }

  claim every i in 1..result.size { result[i - 1] < result[i] }
  claim every index in result { index < nodes.size }
  claim every index, node in nodes { result.has(index) == not is_reached[node] }

  var found = List<Size>()
  for index, node in nodes {
    if not is_reached[node] { found.push(index) }
  }

  found
}

// The spots where two or more runs meet.
pub fn Wiring.junctions(self) -> Set<Spot> {
  var run_counts = List.filled(@node_count(), 0)
  for (_, node) in @forest.links { run_counts[node] += 1 }

  var found = Set<Spot>()
  for spot, node in @spots {
    if run_counts[node] > 1 { found.add(spot) }
  }

  found
}

// The nodes on the way to each receiver, which all have to be joined to the sender.
pub fn Wiring.trails(self, sender: Point, receivers: [Point]) -> List<List<Int>> {
  proved require @is_finished(sender, receivers)

  // With no loops, those are the only ways there are.
  claim result.size == receivers.size
  claim every i, nodes in result { @is_only_trail(nodes, sender, receivers[i]) } by {
    trail_is_the_only_way(self, nodes, pad(sender), pad(receivers[i]))
  }

  goals = receivers.map(receiver => @pad_node(receiver))
  @forest.trails(@pad_node(sender), goals, @node_count())
}

pub fn Wiring.corners_on(self, nodes: [Int]) -> List<Point> {
  claim result == ways.corners_of(nodes.map(node => @stop_at(node)))

  var corners = List<Point>()
  for node in nodes {
    if not @is_run(node) { corners.push(@spot_at(node).point) }
  }

  corners
}
