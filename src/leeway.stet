// The ways in which a rescue's numbers may give: a reviewer is excused, a helper gives less than
// they offered, or an author goes short. Each is a link to or from nobody.
//
// Help and shortfalls each have a Tariff, and the network is balanced again as those are refined.

import random { Rng }
import ./chains
import ./cost { free }
import ./link { Link }
import ./network { Network, Step }
import ./roster { Pair }

// The positions of the links that have a tariff, in the order of its accounts.
pub type Leeway { help_links: List<Size> = [], shortfall_links: List<Size> = [] }

pub fn Leeway.new() -> Leeway { Leeway {} }

// Lets a reviewer give up to this many fewer, at no cost.
pub fn offer_excuse(edit network: Network, reviewer: Size, most: Int) {
  if most == 0 { return }
  _ = network.add_link(Link(Pair { reviewer, author: network.nobody() }, :excuse, most))
}

// The same for help, beyond what the helper has finished. They start out spared all of it. The
// first review that they're spared saves what their last would cost, and each further one saves
// one less.
pub fn Leeway.offer_help(edit self, edit network: Network, helper: Size, most: Int, finished: Int) {
  if most == 0 { return }
  pair = Pair { reviewer: helper, author: network.nobody() }
  link = network.add_link(Link(pair, :spared_help(finished + most), most))
  network.choose(link, most)
  network.tariffs.help.add_account(finished, most)
  @help_links.push(link)
}

// Lets an author receive up to this many fewer, beyond those that they can't help lacking. Each
// loses one more than the one before it.
pub fn Leeway.offer_shortfall(
  edit self,
  edit network: Network,
  author: Size,
  most: Int,
  unavoidable: Int,
) {
  if most == 0 { return }
  pair = Pair { reviewer: network.nobody(), author }
  link = network.add_link(Link(pair, :shortfall(unavoidable), most))
  network.tariffs.shortfall.add_account(0, most)
  @shortfall_links.push(link)
}

// Balances the network at the exact costs.
pub fn Leeway.balance(self, edit network: Network) {
  var outcome = chains.balance(edit network)
  while @refine_tariffs(edit network) { outcome = chains.balance(edit network) }
  if outcome is :stuck(_) { panic("anyone can be excused or left short") }
}

// Draws lots for who goes short in a balanced network, since chains favor the authors who are
// nearest. As many are drawn as went short, from those who could go either way at these prices.
// Each takes the place of one who wasn't drawn, if a chain allows it. The network can't be balanced
// again after this.
pub fn Leeway.redraw_shortfalls(self, edit network: Network, edit rng: Rng) {
  var tied = List<(Size, Bool)>()
  for link in @shortfall_links {
    is_short = network.slack(network.dropping(link)) == free
    if is_short or network.slack(network.choosing(link)) == free {
      (_, author) = network.ends(link)
      tied.push((author, is_short))

      // Otherwise a chain could undo the draw by this link.
      network.close(link)
    }
  }

  rng.shuffle(edit tied)
  drawn = tied.count(((_, is_short)) => is_short)
  for at, (author, is_short) in tied {
    network.add_surplus(author, Int(at < drawn) - Int(is_short))
  }

  _ = chains.reroute(edit network)
}

// Refines the tariffs of a balanced network, that of the shortfalls first, until some shortfall or
// help costs more than its price, and takes that back. The prices then hold again, so the network
// can be balanced anew. Returns false if the tariffs became exact with nothing to take back.
fn Leeway.refine_tariffs(self, edit network: Network) -> Bool {
  while not network.tariffs.shortfall.is_exact() and not is_any_taken_back(network) {
    lacking = @shortfall_links.map(link => Int(network.links[link].times))
    network.tariffs.shortfall.refine(lacking)
    for link in @shortfall_links { flip_while_cheaper(edit network, network.dropping(link)) }
  }

  while not network.tariffs.help.is_exact() and not is_any_taken_back(network) {
    helping = @help_links.map(link => Int(network.links[link].most - network.links[link].times))
    network.tariffs.help.refine(helping)
    for link in @help_links { flip_while_cheaper(edit network, network.choosing(link)) }
  }

  is_any_taken_back(network)
}

// Taking back a shortfall or some help leaves the hub with one more review to pass on.
fn is_any_taken_back(network: Network) -> Bool { network.surplus[network.hub()] > 0 }

fn flip_while_cheaper(edit network: Network, step: Step) {
  while network.slack(step) is some(slack) and slack < free { network.flip(step) }
}
