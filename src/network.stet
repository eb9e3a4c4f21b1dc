// Evens out a choice of reviews by rerouting it along alternating chains.
//
// Each member has a node as a reviewer and a node as an author. A chain starts at a reviewer who
// has a review left to give, and alternates between choosing a review and dropping one, until it
// ends at an author who lacks one. It may also start at an author who has too many, or end at a
// reviewer who has given too many. Everyone in between keeps their numbers. This is a flow problem,
// and each sweep follows many shortest chains at once, as in Dinic's algorithm.
//
// Some reviews have a cost, and the total is kept least as in the Hungarian method. Each node has a
// price. A link's slack is what flipping it costs, plus the rise in price along it. No slack is
// ever negative, and chains use only links that have none. When no such chain is left, prices go up
// until another link has none. The last prices are what prices.stet checks the answer by.
//
// Wherever the search has a choice, it goes by an order that was drawn at random, and never by the
// members' numbers. Otherwise the same members would always be served last.
//
// Dropouts share one node, for both roles. So any of their finished reviews may be chosen, as long
// as they give as many in all as they receive. Otherwise the others' numbers couldn't add up.
//
// In a rescue, the numbers needn't be exact. That same node then also stands for nobody: a reviewer
// is excused by reviewing nobody, and an author goes short by being reviewed by nobody.
// Help and shortfalls each have a Tariff, and the network is balanced again as those are refined.

import random { Rng }
import ./cost { Cost, free }
import ./link { Link, Tariffs }
import ./pool { Pool }
import ./prices { Prices }
import ./roster { Pair, Roster }

// A link's position, and the node at its other end. That node rules out most links, which saves
// reading them.
type Exit { link: u32, to: u32 }

// One move of a chain, which leaves a node by a link.
type Step { from: Size, link: Size }

pub type Network {
  roster: read Roster,
  pub readonly circle: [Size],
  // The circle's authors who may still be given a review, in the order that suits a Pool.
  by_team: List<Size>,
  seated: List<Bool>,
  // The pairs that are chosen for good, which need no links.
  settled: List<Pair> = [],
  links: List<Link> = [],
  // The pairs that are settled or linked. Any other is free, and is linked once a Pool yields it.
  listed: Set<Pair> = Set(),
  // The members who have a link for every review that they could give. They never search a Pool, so
  // their pairs needn't be listed.
  is_fully_linked: List<Bool>,
  // False if that's everyone.
  needs_pools: Bool = true,
  // For each node, the links at it.
  links_at: List<List<Exit>>,
  // For each node, how many more chains have to start there, or if it's negative, to end there.
  surplus: List<Int>,
  prices: List<Cost>,
  // The positions of the links that excuse a helper from help.
  help_links: List<Size> = [],
  // And of those that leave an author short.
  shortfall_links: List<Size> = [],
  tariffs: Tariffs = Tariffs(),
}

pub type Outcome =
  | balanced
  // These reviewers can't all give their reviews.
  | stuck(List<Size>)

// How many links each node is from the nearest surplus, or none if no chain reaches it.
type Depths = List<u32?>

// How far a sweep has got at each node.
type Sweep {
  depths: Depths,
  // The authors at each depth.
  pools: List<Pool>,
  link_cursors: List<Size>,
  pool_cursors: List<Size>,
  is_dead_end: List<Bool>,
}

// The circle has the members who stay, in the order in which they sit.
pub fn Network.new(roster: Roster, circle: [Size], reviews_each: Size, edit rng: Rng) -> Network {
  node_count = 2 * roster.size() + 1
  var network = Network {
    roster,
    circle,
    by_team: roster.shuffled_by_team(circle, edit rng),
    seated: List.filled(roster.size() + 1, false),
    is_fully_linked: List.filled(roster.size(), false),
    links_at: List.filled(node_count, List<Exit>()),
    surplus: List.filled(node_count, 0),
    prices: List.filled(node_count, free),
  }

  for member in circle {
    network.seated[member] = true
    network.raise_numbers(member, reviews_each, reviews_each)
  }

  network
}

// Has a member give and receive this many more. Nobody makes up the difference.
pub fn Network.raise_numbers(edit self, member: Size, gives: Int, receives: Int) {
  @surplus[@reviewer_node(member)] += gives
  @surplus[@author_node(member)] -= receives
  @surplus[@dropout_node()] += receives - gives
}

// Chooses a review that no chain may drop. Like `offer`, this has to come before any shift.
pub fn Network.settle(edit self, pair: Pair) {
  @settled.push(pair)
  @listed.add(pair)
  @surplus[@reviewer_node(pair.reviewer)] -= 1
  @surplus[@author_node(pair.author)] += 1
}

// Gives an allowed review its cost. One that's better than free starts out chosen, so that its
// slack isn't negative.
pub fn Network.offer(edit self, pair: Pair, cost: Cost) {
  link = @add_review(pair, cost)
  if cost < free { @choose(link, 1) }
}

// Lets a reviewer give up to this many fewer, at no cost.
pub fn Network.offer_excuse(edit self, reviewer: Size, most: Int) {
  if most == 0 { return }
  _ = @add_link(Link(Pair { reviewer, author: @nobody() }, :excuse, most))
}

// The same for help, beyond what the helper has finished. They start out excused from all of it.
// The first excuse saves what their last review would cost, and each further one saves one less.
pub fn Network.offer_help(edit self, reviewer: Size, most: Int, finished: Int) {
  if most == 0 { return }
  link = @add_link(Link(Pair { reviewer, author: @nobody() }, :spared_help(finished + most), most))
  @choose(link, most)
  @help_links.push(link)
  @tariffs.help.add_account(finished, most)
}

// Lets an author receive up to this many fewer. Each loses one more than the one before it.
pub fn Network.offer_shortfall(edit self, author: Size, most: Int, unavoidable: Int) {
  if most == 0 { return }
  pair = Pair { reviewer: @nobody(), author }
  @shortfall_links.push(@add_link(Link(pair, :shortfall(unavoidable), most)))
  @tariffs.shortfall.add_account(0, most)
}

// Has each member review the one who sits this many places on, if both can take it at no cost.
pub fn Network.choose_shift(edit self, shift: Size) {
  for seat, reviewer in @circle {
    pair = Pair { reviewer, author: @circle[(seat + shift) % @circle.size] }
    is_wanted = @surplus[@reviewer_node(reviewer)] > 0 and @surplus[@author_node(pair.author)] < 0
    if is_wanted and @roster.allows(reviewer, pair.author) and not @listed.has(pair) {
      @choose(@add_review(pair, free), 1)
    }
  }
}

// Leaves out of every Pool the authors whose reviews are all settled, such as stand-ins, who need
// none. No chain could go on from them.
pub fn Network.leave_out_served_authors(edit self) {
  @by_team = @by_team.filter(author => {
    node = @author_node(author)
    @surplus[node] != 0 or @links_at[node].any(exit => @links[exit.link].times > 0)
  })
}

// A Pool passes over teammates quickly, but over forbidden or linked authors one at a time, in
// every sweep. So where those are at least two thirds of the rest, this links the remainder.
pub fn Network.link_scarce_choices(edit self) {
  outsiders = @roster.count_outsiders(@by_team)
  reviewers = @circle.filter(member => {
    passed_over = @roster.forbidden_count(member) + @links_at[@reviewer_node(member)].size
    3 * passed_over >= 2 * outsiders[member]
  })

  if reviewers.is_empty() { return }
  var pool = @pool(@by_team)
  for reviewer in reviewers {
    var cursor: Size = 0
    while @seek_unlisted(@reviewer_node(reviewer), edit pool, edit cursor) is some(pair) {
      _ = @add_link(Link(pair, :review(free)))
      cursor += 1
    }

    @is_fully_linked[reviewer] = true
  }

  @needs_pools = reviewers.size < @circle.size
}

pub fn Network.balance(edit self) -> Outcome {
  while @reroute() is some(depths) {
    slack = @least_slack_out(depths)
      else return :stuck(@circle.filter(member => depths[@reviewer_node(member)] is not none))
    for node, depth in depths {
      if depth is not none { @prices[node] = @prices[node].plus(slack) }
    }
  }

  :balanced
}

pub fn Network.reviews(self) -> List<Pair> {
  chosen = @links.filter(link => link.times > 0 and link.kind is :review(_))
  @settled + chosen.map(link => link.pair())
}

// Refines the tariffs of a balanced network, that of the shortfalls first, until something costs
// more than its price, and gives that back to nobody. The prices then hold again, so the network
// can be balanced anew. Returns false if the tariffs became exact with nothing to give back.
pub fn Network.refine_tariffs(edit self) -> Bool {
  while not @tariffs.shortfall.is_exact() and @surplus[@dropout_node()] == 0 {
    @tariffs.shortfall.refine(@shortfall_links.map(link => Int(@links[link].times)))
    for link in copy @shortfall_links { @flip_while_cheaper(Step { from: @ends(link).1, link }) }
  }

  while not @tariffs.help.is_exact() and @surplus[@dropout_node()] == 0 {
    @tariffs.help.refine(@help_links.map(link => Int(@links[link].most - @links[link].times)))
    for link in copy @help_links { @flip_while_cheaper(Step { from: @ends(link).0, link }) }
  }

  @surplus[@dropout_node()] > 0
}

pub fn Network.has_repeats(self) -> Bool {
  @links.any(link => link.times > 0 and link.kind is :review(cost) and cost.repeats > 0)
}

// Drops each review of a balanced network that has no slack, and shuffles the order in which chains
// try the links. The prices still hold, so balancing it again draws among the cheapest assignments.
pub fn Network.reopen_ties(edit self, edit rng: Rng) {
  for link in 0..@links.size {
    if @slack(Step { from: @ends(link).1, link }) == free { @choose(link, -1) }
  }

  @shuffle_links(edit rng)
}

// Has chains try the links in a random order, and not in the order in which they were offered.
pub fn Network.shuffle_links(edit self, edit rng: Rng) {
  for edit links in @links_at { rng.shuffle(edit links) }
}

// Draws lots for who goes short in a balanced rescue, since chains favor the authors who are
// nearest. As many are drawn as went short, from those who could go either way at these prices.
// Each takes the place of one who wasn't drawn, if a chain allows it. The network can't be balanced
// again after this.
pub fn Network.redraw_shortfalls(edit self, edit rng: Rng) {
  var tied = List<(Size, Bool)>()
  for link in copy @shortfall_links {
    (nobody, author) = @ends(link)
    is_short = @slack(Step { from: author, link }) == free
    if is_short or @slack(Step { from: nobody, link }) == free {
      tied.push((author, is_short))

      // Otherwise a chain could undo the draw by this link.
      @links[link] = Link { ..@links[link], times: 0, most: 0 }
    }
  }

  rng.shuffle(edit tied)
  drawn = tied.count(((_, is_short)) => is_short)
  for at, (author, is_short) in tied { @surplus[author] += Int(at < drawn) - Int(is_short) }
  _ = @reroute()
}

// Each member's prices, measured from that of the dropouts. An author who was left out gets the
// highest, so that no review of them has a negative slack.
pub fn Network.member_prices(self) -> Prices {
  base = @prices[@dropout_node()]
  highest = (@prices.max() else base).minus(base)
  var prices = Prices {
    as_reviewer: List.filled(@roster.size(), free),
    as_author: List.filled(@roster.size(), free),
  }

  for member in @circle {
    prices.as_reviewer[member] = @prices[@reviewer_node(member)].minus(base)
    prices.as_author[member] = highest
  }

  for author in @by_team {
    prices.as_author[author] = @prices[@author_node(author)].minus(base)
  }

  prices
}

fn Network.nobody(self) -> Size { @roster.size() }

fn Network.dropout_node(self) -> Size { 2 * @roster.size() }

fn Network.reviewer_node(self, member: Size) -> Size {
  if @seated[member] { member } else { @dropout_node() }
}

fn Network.author_node(self, member: Size) -> Size {
  if @seated[member] { @roster.size() + member } else { @dropout_node() }
}

fn Network.reviewer_at(self, node: Size) -> Size? {
  if node < @roster.size() { node } else { none }
}

// The nodes of a link's reviewer and its author.
fn Network.ends(self, link: Size) -> (Size, Size) {
  pair = @links[link].pair()
  (@reviewer_node(pair.reviewer), @author_node(pair.author))
}

fn Network.destination(self, step: Step) -> Size {
  (reviewer, author) = @ends(step.link)
  if step.from == reviewer { author } else { reviewer }
}

// It's none if the link doesn't now lead that way. Reading prices is slow, so ask this last.
inline fn Network.slack(self, step: Step) -> Cost? {
  link = @links[step.link]
  (reviewer, author) = @ends(step.link)
  if step.from == reviewer {
    if link.times == link.most { return none }
    @prices[author].minus(@prices[reviewer]).plus(link.cost_after(link.times, @tariffs))
  } else {
    if link.times == 0 { return none }
    @prices[reviewer].minus(@prices[author]).minus(link.cost_after(link.times - 1, @tariffs))
  }
}

fn Network.unlisted_slack(self, pair: Pair) -> Cost {
  @prices[@author_node(pair.author)].minus(@prices[@reviewer_node(pair.reviewer)])
}

fn Network.add_review(edit self, pair: Pair, cost: Cost) -> Size {
  @listed.add(pair)
  @add_link(Link(pair, :review(cost)))
}

fn Network.add_link(edit self, added: Link) -> Size {
  link = @links.size
  @links.push(added)
  (reviewer, author) = @ends(link)
  @links_at[reviewer].push(Exit { link: u32(link), to: u32(author) })
  @links_at[author].push(Exit { link: u32(link), to: u32(reviewer) })
  link
}

// Chooses a link this many more times, or drops it if that's negative.
fn Network.choose(edit self, link: Size, times: Int) {
  (reviewer, author) = @ends(link)
  @surplus[reviewer] -= times
  @surplus[author] += times
  @links[link].times = u32(Int(@links[link].times) + times)
}

// Chooses a link on leaving a reviewer, and drops it on leaving an author.
fn Network.flip(edit self, step: Step) {
  @choose(step.link, if step.from == @ends(step.link).0 { 1 } else { -1 })
}

fn Network.flip_while_cheaper(edit self, step: Step) {
  while @slack(step) is some(slack) and slack < free { @flip(step) }
}

// The lowest price comes first, so each reviewer finds authors in order of slack.
fn Network.pool(self, authors: [Size]) -> Pool {
  if not @needs_pools { return Pool.of(@roster, []) }
  Pool.of(@roster, authors.sorted_by(author => @prices[@author_node(author)]))
}

// The next author in the pool whom this node may review, and has no link to.
fn Network.seek_unlisted(self, node: Size, edit pool: Pool, edit cursor: Size) -> Pair? {
  reviewer = try @reviewer_at(node)
  if @is_fully_linked[reviewer] { return none }
  author = try pool.seek(edit cursor, @roster, reviewer, author => {
    not @listed.has(Pair { reviewer, author })
  })

  Pair { reviewer, author }
}

// The same, if a chain may use that pair.
fn Network.follow_unlisted(self, node: Size, edit pool: Pool, edit cursor: Size) -> Pair? {
  pair = try @seek_unlisted(node, edit pool, edit cursor)
  if @unlisted_slack(pair) == free { pair } else { none }
}

// Flips every chain that has no slack. If a surplus is left, it returns how far that reaches.
//
// Depths lead each deficit only to its nearest surplus. If many small ones lie along a line, each
// sweep would use up just one. So a search that goes on also sweeps from the other end.
fn Network.reroute(edit self) -> Depths? {
  var sweeps = 0
  while @has_surplus() {
    depths = @measure_depths()
    if not @reaches_deficit(depths) { return depths }
    @sweep(depths)
    sweeps += 1
    if sweeps > 1 and @has_surplus() { @sweep(@measure_depths_backward()) }
  }

  none
}

// It stops once it has reached every deficit, since no chain needs to go deeper.
fn Network.measure_depths(self) -> Depths {
  var depths = Depths.filled(@surplus.size, none), queue = Deque<(Size, Size)>()
  var deficits = List<Size>()
  for node, count in @surplus {
    if count > 0 { reach(edit depths, edit queue, node, 0) }
    if count < 0 { deficits.push(node) }
  }

  var unreached = @pool(@by_team)
  while queue.pop_front() is some((node, depth)) {
    while deficits.last() is some(last) and depths[last] is not none { _ = deficits.pop() }
    if deficits.is_empty() { break }
    for exit in @links_at[node] {
      if depths[exit.to] is none and @slack(Step { from: node, link: exit.link }) == free {
        reach(edit depths, edit queue, exit.to, depth + 1)
      }
    }

    var cursor: Size = 0
    while @follow_unlisted(node, edit unreached, edit cursor) is some(pair) {
      reach(edit depths, edit queue, @author_node(pair.author), depth + 1)
      unreached.remove(cursor)
    }
  }

  depths
}

// Depths that lead each surplus to its nearest deficit, by the links that there are so far.
fn Network.measure_depths_backward(self) -> Depths {
  var distances = Depths.filled(@surplus.size, none), queue = Deque<(Size, Size)>(), farthest = 0
  for node, count in @surplus {
    if count < 0 { reach(edit distances, edit queue, node, 0) }
  }

  // A surplus of nobody's belongs to every reviewer who is excused, however far away they are.
  is_spread = @surplus[@dropout_node()] > 0
  while queue.pop_front() is some((node, distance)) {
    farthest = distance
    if is_spread and node == @dropout_node() { continue }
    for exit in @links_at[node] {
      if distances[exit.to] is none and @slack(Step { from: exit.to, link: exit.link }) == free {
        reach(edit distances, edit queue, exit.to, distance + 1)
      }
    }
  }

  var depths = distances.map(found => found.map(distance => u32(farthest + 1 - distance)))
  if is_spread { depths[@dropout_node()] = 0 }
  depths
}

fn Network.has_surplus(self) -> Bool { @surplus.any(count => count > 0) }

fn reach(edit depths: Depths, edit queue: Deque<(Size, Size)>, node: Size, depth: Size) {
  if depths[node] is none {
    depths[node] = u32(depth)
    queue.push_back((node, depth))
  }
}

fn Network.reaches_deficit(self, depths: Depths) -> Bool {
  any node, count in @surplus { count < 0 and depths[node] is not none }
}

// The least slack of any way out of the nodes that were reached, or none if there's no way out.
fn Network.least_slack_out(self, depths: Depths) -> Cost? {
  var least: Cost? = none
  for link in 0..@links.size {
    (reviewer, author) = @ends(link)
    if (depths[reviewer] is none) == (depths[author] is none) { continue }
    from = if depths[author] is none { reviewer } else { author }
    if @slack(Step { from, link }) is some(slack) { lower(edit least, slack) }
  }

  var unreached = @pool(@by_team.filter(author => depths[@author_node(author)] is none))
  for node, depth in depths {
    var cursor: Size = 0
    if depth is not none and @seek_unlisted(node, edit unreached, edit cursor) is some(pair) {
      lower(edit least, @unlisted_slack(pair))
    }
  }

  least
}

fn lower(edit least: Cost?, slack: Cost) { least = min(least else slack, slack) }

// Flips chains whose every link leads deeper, until there are no more.
fn Network.sweep(edit self, depths: Depths) {
  deepest = depths.filter_map(depth => depth).max() else 0
  var layers = List.filled(deepest + 2, List<Size>())
  for author in @by_team {
    if depths[@author_node(author)] is some(depth) { layers[depth].push(author) }
  }

  var sweep = Sweep {
    depths,
    pools: layers.map(authors => @pool(authors)),
    link_cursors: List.filled(depths.size, Size(0)),
    pool_cursors: List.filled(depths.size, Size(0)),
    is_dead_end: List.filled(depths.size, false),
  }

  starts = @circle.map(member => @reviewer_node(member))
    + @circle.map(member => @author_node(member))
    + [@dropout_node()]
  for start in starts {
    while @surplus[start] > 0 and @find_chain(edit sweep, start) is some(chain) {
      for step in chain { @flip(step) }
    }
  }
}

// Searches depth first, without recursion, since a chain can pass through every member.
fn Network.find_chain(edit self, edit sweep: Sweep, start: Size) -> List<Step>? {
  var chain = List<Step>(), node = start
  while @surplus[node] >= 0 {
    if @next_link(edit sweep, node) is some(link) {
      step = Step { from: node, link }
      chain.push(step)
      node = @destination(step)
    } else {
      sweep.is_dead_end[node] = true
      node = (try chain.pop()).from
    }
  }

  chain
}

// A link from this node to a deeper one that isn't known to be a dead end.
fn Network.next_link(edit self, edit sweep: Sweep, node: Size) -> Size? {
  depth = try sweep.depths[node]
  while @links_at[node].get(sweep.link_cursors[node]) is some(exit) {
    is_deeper =
      sweep.depths[exit.to] is some(next) and next > depth and not sweep.is_dead_end[exit.to]
    if is_deeper and @slack(Step { from: node, link: exit.link }) == free { return exit.link }

    sweep.link_cursors[node] += 1
  }

  edit pool = sweep.pools[depth + 1]
  edit cursor = sweep.pool_cursors[node]
  while @follow_unlisted(node, edit pool, edit cursor) is some(pair) {
    if not sweep.is_dead_end[@author_node(pair.author)] { return @add_review(pair, free) }
    pool.remove(cursor)
  }

  none
}
