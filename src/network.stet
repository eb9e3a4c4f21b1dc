// The reviews that are chosen so far, as a flow network. chains.stet evens them out.
//
// Each member who stays has a node as a reviewer and a node as an author, and a link joins two
// nodes. There are too many free reviews to link them all, so those are found in a Pool as needed.
//
// Everyone who has no seat in the circle shares one more node, the hub, for both roles.
// - In a repair, that's the dropouts. So any of their finished reviews may be chosen, as long as
//   they give as many in all as they receive. Otherwise the others' numbers couldn't add up.
// - In a rescue, it's also nobody, who makes up the difference when the numbers aren't exact. A
//   reviewer is excused by reviewing nobody, and an author goes short by being reviewed by nobody.
//
// Each node has a price. A link's slack is what flipping it costs, plus the rise in price along it.
// No slack is ever negative. The last prices are what prices.stet checks the answer by.
//
// Wherever the search has a choice, it goes by an order that was drawn at random, and never by the
// members' numbers. Otherwise the same members would always be served last.

import random { Rng }
import ./cost { Cost, free }
import ./link { Link, Tariffs }
import ./pool { Pool }
import ./prices { Prices }
import ./roster { Pair, Roster }

// A link's position, and the node at its other end. That node rules out most links, which saves
// reading them.
pub data Exit { link: u32, to: u32 }

// One move of a chain, which leaves a node by a link.
pub data Step { from: Size, link: Size }

pub type Network {
  roster: read Roster,
  pub readonly circle: [Size],
  // The circle's authors who may still be given a review, in the order that suits a Pool.
  pub readonly by_team: List<Size>,
  seated: List<Bool>,
  // The pairs that are chosen for good, which need no links.
  settled: List<Pair> = [],
  pub readonly links: List<Link> = [],
  // The pairs that are settled or linked. Any other is free, and is linked once a Pool yields it.
  listed: Set<Pair> = Set(),
  // The members who have a link for every review that they could give. They never search a Pool, so
  // their pairs needn't be listed.
  is_fully_linked: List<Bool>,
  // False if that's everyone.
  needs_pools: Bool = true,
  // For each node, the links at it.
  pub readonly links_at: List<List<Exit>>,
  // For each node, how many more chains have to start there, or if it's negative, to end there.
  pub readonly surplus: List<Int>,
  prices: List<Cost>,
  // What a rescue's help and shortfalls cost for now. leeway.stet refines them.
  pub tariffs: Tariffs = Tariffs(),
}

// The circle has the members who stay, in the order in which they sit.
pub fn Network.new(roster: Roster, circle: [Size], reviews_each: Size, edit rng: Rng) -> Network {
  node_count = 2 * roster.size() + 1
  var network = Network {
    roster,
    circle,
    by_team: roster.shuffled_by_team(circle, edit rng),
    seated: List.filled(roster.size() + 1, false),
    is_fully_linked: List.filled(roster.size(), false),
    links_at: List.filled(node_count, List<Exit>()),
    surplus: List.filled(node_count, 0),
    prices: List.filled(node_count, free),
  }

  for member in circle {
    network.seated[member] = true
    network.raise_numbers(member, reviews_each, reviews_each)
  }

  network
}

// Has a member give and receive this many more. The hub makes up the difference.
pub fn Network.raise_numbers(edit self, member: Size, gives: Int, receives: Int) {
  @surplus[@reviewer_node(member)] += gives
  @surplus[@author_node(member)] -= receives
  @surplus[@hub()] += receives - gives
}

// Chooses a review that no chain may drop. Like `offer`, this has to come before any shift.
pub fn Network.settle(edit self, pair: Pair) {
  @settled.push(pair)
  @listed.add(pair)
  @surplus[@reviewer_node(pair.reviewer)] -= 1
  @surplus[@author_node(pair.author)] += 1
}

// Gives an allowed review its cost. One that's better than free starts out chosen, so that its
// slack isn't negative.
pub fn Network.offer(edit self, pair: Pair, cost: Cost) {
  link = @add_review(pair, cost)
  if cost < free { @choose(link, 1) }
}

// Has each member review the one who sits this many places on, if both can take it at no cost.
pub fn Network.choose_shift(edit self, shift: Size) {
  for seat, reviewer in @circle {
    pair = Pair { reviewer, author: @circle[(seat + shift) % @circle.size] }
    is_wanted = @surplus[@reviewer_node(reviewer)] > 0 and @surplus[@author_node(pair.author)] < 0
    if is_wanted and @roster.allows(reviewer, pair.author) and not @listed.has(pair) {
      @choose(@add_review(pair, free), 1)
    }
  }
}

// Leaves out of every Pool the authors whose reviews are all settled, such as stand-ins, who need
// none. No chain could go on from them.
pub fn Network.leave_out_served_authors(edit self) {
  @by_team = @by_team.filter(author => {
    node = @author_node(author)
    @surplus[node] != 0 or @links_at[node].any(exit => @links[exit.link].times > 0)
  })
}

// A Pool passes over teammates quickly, but over forbidden or linked authors one at a time, in
// every sweep. So where those are at least two thirds of the rest, this links the remainder.
//
// Two thirds trades memory for time. It adds at most one link for every two pairs that are stored
// already, and a lower bar would add more. With a bar of three quarters, stand-ins who cover just
// over a quarter of a course take three times as long. Moving the bar can also change which of the
// best answers a seed picks.
pub fn Network.link_scarce_choices(edit self) {
  outsiders = @roster.count_outsiders(@by_team)
  reviewers = @circle.filter(member => {
    passed_over = @roster.forbidden_count(member) + @links_at[@reviewer_node(member)].size
    3 * passed_over >= 2 * outsiders[member]
  })

  if reviewers.is_empty() { return }
  var pool = @pool(@by_team)
  for reviewer in reviewers {
    var cursor: Size = 0
    while @seek_unlisted(@reviewer_node(reviewer), edit pool, edit cursor) is some(pair) {
      _ = @add_link(Link(pair, :review(free)))
      cursor += 1
    }

    @is_fully_linked[reviewer] = true
  }

  @needs_pools = reviewers.size < @circle.size
}

pub fn Network.reviews(self) -> List<Pair> {
  chosen = @links.filter(link => link.times > 0 and link.kind is :review(_))
  @settled + chosen.map(link => link.pair())
}

pub fn Network.has_repeats(self) -> Bool {
  @links.any(link => link.times > 0 and link.kind is :review(cost) and cost.repeats > 0)
}

// Drops each review of a balanced network that has no slack, and shuffles the order in which chains
// try the links. The prices still hold, so balancing it again draws among the cheapest assignments.
pub fn Network.reopen_ties(edit self, edit rng: Rng) {
  for link in 0..@links.size {
    if @slack(@dropping(link)) == free { @choose(link, -1) }
  }

  @shuffle_links(edit rng)
}

// Has chains try the links in a random order, and not in the order in which they were offered.
pub fn Network.shuffle_links(edit self, edit rng: Rng) {
  for edit links in @links_at { rng.shuffle(edit links) }
}

// Each member's prices, measured from that of the hub. An author who was left out gets the
// highest, so that no review of them has a negative slack.
pub fn Network.member_prices(self) -> Prices {
  base = @prices[@hub()]
  highest = (@prices.max() else base).minus(base)
  var prices = Prices {
    as_reviewer: List.filled(@roster.size(), free),
    as_author: List.filled(@roster.size(), free),
  }

  for member in @circle {
    prices.as_reviewer[member] = @prices[@reviewer_node(member)].minus(base)
    prices.as_author[member] = highest
  }

  for author in @by_team {
    prices.as_author[author] = @prices[@author_node(author)].minus(base)
  }

  prices
}

// The number that stands for nobody in a Pair.
pub fn Network.nobody(self) -> Size { @roster.size() }

pub fn Network.hub(self) -> Size { 2 * @roster.size() }

pub fn Network.reviewer_node(self, member: Size) -> Size {
  if @seated[member] { member } else { @hub() }
}

pub fn Network.author_node(self, member: Size) -> Size {
  if @seated[member] { @roster.size() + member } else { @hub() }
}

fn Network.reviewer_at(self, node: Size) -> Size? {
  if node < @roster.size() { node } else { none }
}

// The nodes of a link's reviewer and its author.
pub fn Network.ends(self, link: Size) -> (Size, Size) {
  pair = @links[link].pair()
  (@reviewer_node(pair.reviewer), @author_node(pair.author))
}

pub fn Network.choosing(self, link: Size) -> Step { Step { from: @ends(link).0, link } }

pub fn Network.dropping(self, link: Size) -> Step { Step { from: @ends(link).1, link } }

pub fn Network.destination(self, step: Step) -> Size {
  (reviewer, author) = @ends(step.link)
  if step.from == reviewer { author } else { reviewer }
}

// It's none if the link doesn't now lead that way. Reading prices is slow, so ask this last.
pub inline fn Network.slack(self, step: Step) -> Cost? {
  link = @links[step.link]
  (reviewer, author) = @ends(step.link)
  if step.from == reviewer {
    if link.times == link.most { return none }
    @prices[author].minus(@prices[reviewer]).plus(link.cost_after(link.times, @tariffs))
  } else {
    if link.times == 0 { return none }
    @prices[reviewer].minus(@prices[author]).minus(link.cost_after(link.times - 1, @tariffs))
  }
}

pub fn Network.unlisted_slack(self, pair: Pair) -> Cost {
  @prices[@author_node(pair.author)].minus(@prices[@reviewer_node(pair.reviewer)])
}

pub fn Network.add_review(edit self, pair: Pair, cost: Cost) -> Size {
  @listed.add(pair)
  @add_link(Link(pair, :review(cost)))
}

pub fn Network.add_link(edit self, added: Link) -> Size {
  link = @links.size
  @links.push(added)
  (reviewer, author) = @ends(link)
  @links_at[reviewer].push(Exit { link: u32(link), to: u32(author) })
  @links_at[author].push(Exit { link: u32(link), to: u32(reviewer) })
  link
}

// Chooses a link this many more times, or drops it if that's negative.
pub fn Network.choose(edit self, link: Size, times: Int) {
  (reviewer, author) = @ends(link)
  @surplus[reviewer] -= times
  @surplus[author] += times
  @links[link].times = u32(Int(@links[link].times) + times)
}

// Chooses a link on leaving a reviewer, and drops it on leaving an author.
pub fn Network.flip(edit self, step: Step) {
  @choose(step.link, if step.from == @ends(step.link).0 { 1 } else { -1 })
}

// Takes a link out of every chain, and leaves the surpluses as they are.
pub fn Network.close(edit self, link: Size) {
  @links[link] = Link { ..@links[link], times: 0, most: 0 }
}

pub fn Network.add_surplus(edit self, node: Size, count: Int) { @surplus[node] += count }

pub fn Network.raise_price(edit self, node: Size, rise: Cost) {
  @prices[node] = @prices[node].plus(rise)
}

// The lowest price comes first, so each reviewer finds authors in order of slack.
pub fn Network.pool(self, authors: [Size]) -> Pool {
  if not @needs_pools { return Pool.of(@roster, []) }
  Pool.of(@roster, authors.sorted_by(author => @prices[@author_node(author)]))
}

// The next author in the pool whom this node may review, and has no link to.
pub fn Network.seek_unlisted(self, node: Size, edit pool: Pool, edit cursor: Size) -> Pair? {
  reviewer = try @reviewer_at(node)
  if @is_fully_linked[reviewer] { return none }
  author = try pool.seek(edit cursor, @roster, reviewer, author => {
    not @listed.has(Pair { reviewer, author })
  })

  Pair { reviewer, author }
}

// The same, if a chain may use that pair.
pub fn Network.follow_unlisted(self, node: Size, edit pool: Pool, edit cursor: Size) -> Pair? {
  pair = try @seek_unlisted(node, edit pool, edit cursor)
  if @unlisted_slack(pair) == free { pair } else { none }
}
