// Evens out a network's reviews by rerouting them along alternating chains.
//
// A chain starts at a reviewer who has a review left to give, and alternates between choosing a
// review and dropping one, until it ends at an author who lacks one. It may also start at an author
// who has too many, or end at a reviewer who has given too many. Everyone in between keeps their
// numbers. Each sweep follows many shortest chains at once, as in Dinic's algorithm.
//
// The total cost is kept least as in the Hungarian method. Chains use only links that have no
// slack. When no such chain is left, prices go up until another link has none.

import ./cost { Cost, free }
import ./network { Network, Step }
import ./pool { Pool }

pub type Outcome =
  | balanced
  // These reviewers can't all give their reviews.
  | stuck(List<Size>)

// How many links each node is from the nearest surplus, or none if no chain reaches it.
type Depths = List<u32?>

// How far a sweep has got at each node.
type Sweep {
  depths: Depths,
  // The authors at each depth.
  pools: List<Pool>,
  link_cursors: List<Size>,
  pool_cursors: List<Size>,
  is_dead_end: List<Bool>,
}

pub fn balance(edit network: Network) -> Outcome {
  while reroute(edit network) is some(depths) {
    slack = least_slack_out(network, depths) else return :stuck(
      network.circle.filter(member => depths[network.reviewer_node(member)] is not none)
    )

    for node, depth in depths {
      if depth is not none { network.raise_price(node, slack) }
    }
  }

  :balanced
}

// Flips every chain that has no slack. If a surplus is left, it returns how far that reaches.
//
// Depths lead each deficit only to its nearest surplus. If many small ones lie along a line, each
// sweep would use up just one. So a search that goes on also sweeps from the other end.
pub fn reroute(edit network: Network) -> Depths? {
  var sweeps = 0
  while has_surplus(network) {
    depths = measure_depths(network)
    if not reaches_deficit(network, depths) { return depths }
    flip_chains(edit network, depths)
    sweeps += 1
    if sweeps > 1 and has_surplus(network) {
      flip_chains(edit network, measure_depths_backward(network))
    }
  }

  none
}

fn has_surplus(network: Network) -> Bool { network.surplus.any(count => count > 0) }

fn reaches_deficit(network: Network, depths: Depths) -> Bool {
  any node, count in network.surplus { count < 0 and depths[node] is not none }
}

// It stops once it has reached every deficit, since no chain needs to go deeper.
fn measure_depths(network: Network) -> Depths {
  var depths = Depths.filled(network.surplus.size, none), queue = Deque<(Size, Size)>()
  var deficits = List<Size>()
  for node, count in network.surplus {
    if count > 0 { reach(edit depths, edit queue, node, 0) }
    if count < 0 { deficits.push(node) }
  }

  var unreached = network.pool(network.by_team)
  while queue.pop_front() is some((node, depth)) {
    while deficits.last() is some(last) and depths[last] is not none { _ = deficits.pop() }
    if deficits.is_empty() { break }
    for exit in network.links_at[node] {
      if depths[exit.to] is none and network.slack(Step { from: node, link: exit.link }) == free {
        reach(edit depths, edit queue, exit.to, depth + 1)
      }
    }

    var cursor: Size = 0
    while network.follow_unlisted(node, edit unreached, edit cursor) is some(pair) {
      reach(edit depths, edit queue, network.author_node(pair.author), depth + 1)
      unreached.remove(cursor)
    }
  }

  depths
}

// Depths that lead each surplus to its nearest deficit, by the links that there are so far.
fn measure_depths_backward(network: Network) -> Depths {
  var distances = Depths.filled(network.surplus.size, none), queue = Deque<(Size, Size)>()
  var farthest = 0
  for node, count in network.surplus {
    if count < 0 { reach(edit distances, edit queue, node, 0) }
  }

  // A surplus at the hub belongs to every reviewer who is excused, however far away they are.
  is_spread = network.surplus[network.hub()] > 0
  while queue.pop_front() is some((node, distance)) {
    farthest = distance
    if is_spread and node == network.hub() { continue }
    for exit in network.links_at[node] {
      step = Step { from: exit.to, link: exit.link }
      if distances[exit.to] is none and network.slack(step) == free {
        reach(edit distances, edit queue, exit.to, distance + 1)
      }
    }
  }

  var depths = distances.map(found => found.map(distance => u32(farthest + 1 - distance)))
  if is_spread { depths[network.hub()] = 0 }
  depths
}

fn reach(edit depths: Depths, edit queue: Deque<(Size, Size)>, node: Size, depth: Size) {
  if depths[node] is none {
    depths[node] = u32(depth)
    queue.push_back((node, depth))
  }
}

// The least slack of any way out of the nodes that were reached, or none if there's no way out.
fn least_slack_out(network: Network, depths: Depths) -> Cost? {
  var least: Cost? = none
  for link in 0..network.links.size {
    (reviewer, author) = network.ends(link)
    if (depths[reviewer] is none) == (depths[author] is none) { continue }
    from = if depths[author] is none { reviewer } else { author }
    if network.slack(Step { from, link }) is some(slack) { lower(edit least, slack) }
  }

  var unreached =
    network.pool(network.by_team.filter(author => depths[network.author_node(author)] is none))
  for node, depth in depths {
    if depth is none { continue }
    var cursor: Size = 0
    if network.seek_unlisted(node, edit unreached, edit cursor) is some(pair) {
      lower(edit least, network.unlisted_slack(pair))
    }
  }

  least
}

fn lower(edit least: Cost?, slack: Cost) { least = min(least else slack, slack) }

// Makes one sweep, which flips chains whose every link leads deeper until there are no more.
fn flip_chains(edit network: Network, depths: Depths) {
  var sweep = Sweep(network, depths)
  starts = network.circle.map(member => network.reviewer_node(member))
    + network.circle.map(member => network.author_node(member))
    + [network.hub()]
  for start in starts {
    while network.surplus[start] > 0 and sweep.find_chain(edit network, start) is some(chain) {
      for step in chain { network.flip(step) }
    }
  }
}

fn Sweep.new(network: Network, depths: Depths) -> Sweep {
  deepest = depths.filter_map(depth => depth).max() else 0
  var layers = List.filled(deepest + 2, List<Size>())
  for author in network.by_team {
    if depths[network.author_node(author)] is some(depth) { layers[depth].push(author) }
  }

  Sweep {
    depths,
    pools: layers.map(authors => network.pool(authors)),
    link_cursors: List.filled(depths.size, Size(0)),
    pool_cursors: List.filled(depths.size, Size(0)),
    is_dead_end: List.filled(depths.size, false),
  }
}

// Searches depth first, without recursion, since a chain can pass through every member.
fn Sweep.find_chain(edit self, edit network: Network, start: Size) -> List<Step>? {
  var chain = List<Step>(), node = start
  while network.surplus[node] >= 0 {
    if @next_link(edit network, node) is some(link) {
      step = Step { from: node, link }
      chain.push(step)
      node = network.destination(step)
    } else {
      @is_dead_end[node] = true
      node = (try chain.pop()).from
    }
  }

  chain
}

// A link from this node to a deeper one that isn't known to be a dead end.
fn Sweep.next_link(edit self, edit network: Network, node: Size) -> Size? {
  depth = try @depths[node]
  while network.links_at[node].get(@link_cursors[node]) is some(exit) {
    is_deeper = @depths[exit.to] is some(next) and next > depth and not @is_dead_end[exit.to]
    if is_deeper and network.slack(Step { from: node, link: exit.link }) == free {
      return exit.link
    }

    @link_cursors[node] += 1
  }

  edit pool = @pools[depth + 1]
  edit cursor = @pool_cursors[node]
  while network.follow_unlisted(node, edit pool, edit cursor) is some(pair) {
    if not @is_dead_end[network.author_node(pair.author)] { return network.add_review(pair, free) }
    pool.remove(cursor)
  }

  none
}
