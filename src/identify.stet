// Decides which bird, if any, sent each pulse of one code at one receiver.
//
// A pulse may fit several tags, since codes are reused. So each tag bids for the pulses in its
// chains, a pulse goes only to a clear winner, and each tag's chains are then found again among the
// pulses that it won. Those that noise or a fence could have made are dropped.
import ./chains { Chain, could_send, is_part_of, max_beats }
import ./fences
import ./lookalikes { Sender }
import ./noise
import ./pulses { are_in_order, Pulse }
import ./tags { Tag }

// More than any one pulse can add to a score, so that a single stray one can't decide.
const winning_margin = max_beats + 1

// What one receiver heard of one tag. A doubt is the time of a pulse that was in a chain which fits
// the tag, but that wasn't given to any bird. Both lists are in order.
pub data Sightings { chains: List<Chain>, doubts: List<Moment> }

// `tag` is a position in the list of tags, or none for a chain that could be either of two tags'.
// `rival_score` is the best that another tag offered.
type Bid { tag: Size?, score: Int, rival_score: Int? = none }

// Returns the sightings of each tag. The pulses have to be in order of time.
pub fn identify(pulses: [Pulse], tags: [Tag]) -> List<Sightings> {
  claim result.size == tags.size
  claim every i, sightings in result {
    every chain in sightings.chains {
      could_send(tags[i], chain.pulses) and every pulse in chain.pulses { pulses.has(pulse) }
    }
  }

  // No detection belongs to two birds.
  claim every i, ours in result {
    every j, theirs in result { i == j or share_no_pulse(ours.chains, theirs.chains) }
  }

  // If no other tag has its code and nothing else was heard, a bird gets all of its pulses.
  claim if tags.size == 1 and pulses.size >= 4 and could_send(tags[0], pulses) {
    result[0].chains.size == 1 and result[0].chains[0].pulses == pulses
  }

  // A chain that runs on into a storm would outbid the bird's own with the storm's pulses.
  audible = noise.outside_storms(pulses)
  candidates = tags.map(tag => chains.find(audible, tag))
  prove every tag in tags {
    if could_send(tag, pulses) { are_in_order(pulses) and audible == pulses }
  }

  bids = best_bids(candidates, tags, audible)
  won = List.filled_by(tags.size, i => chains_won(pulses, bids, i, tags[i]))
  strays = left_out_of(won, audible)
  accepted = List.filled_by(tags.size, i => fences.rule_out(won[i], strays, tags[i]))
  prove every i, kept in accepted {
    every chain in kept {
      every pulse in chain.pulses { owner(bids, pulse.at) == i }
    }
  }

  explained = times_in(accepted)

  // A storm may hide a bird, so its chains are doubts too.
  has_storm = audible.size < pulses.size
  List.filled_by(tags.size, i => {
    fitting = if has_storm {
      times_of(chains.find(pulses, tags[i]))
    } else {
      times_of(candidates[i])
    }

    Sightings { chains: accepted[i], doubts: fitting.filter(at => not explained.has(at)) }
  })
}

pub spec fn share_no_pulse(ours: [Chain], theirs: [Chain]) -> Bool {
  every one in ours {
    every other in theirs {
      every a in one.pulses {
        every b in other.pulses { a.at != b.at }
      }
    }
  }
}

// Each pulse after the first scores 10, less 1 for each that was missed before it.
fn score(chain: Chain) -> Int { (chain.pulses.size - 1) * (max_beats + 1) - chain.beats }

// The other tags that may have sent a chain of the tag at `position`.
fn rivals_for(chain: Chain, position: Size, tags: [Tag], pulses: [Pulse]) -> List<(Tag, Sender)> {
  claim if tags.size == 1 and position == 0 { result.is_empty() }

  var rivals = List<(Tag, Sender)>()
  for i, other in tags {
    if i == position { continue }
    sender = lookalikes.sender(chain, tags[position], other, pulses)
    if sender is not :not_rival { rivals.push((other, sender)) }
  }

  rivals
}

fn has_rival(rivals: [(Tag, Sender)], kind: Sender, at: Moment) -> Bool {
  rivals.any(((rival, sender)) => sender == kind and rival.is_on_bird(at))
}

// `candidates` has each tag's chains. One that's really a rival's makes no bid. One that could be
// either's can't win, but another still has to outbid it.
fn best_bids(candidates: [List<Chain>], tags: [Tag], pulses: [Pulse]) -> Map<Moment, Bid> {
  require candidates.size == tags.size
  claim if candidates.size == 1 {
    every chain in candidates[0] {
      every pulse in chain.pulses { result.has(pulse.at) }
    }
  }

  spec is_alone =
    candidates.size == 1 and candidates[0].size == 1 and are_in_order(candidates[0][0].pulses)
  claim if is_alone {
    every _, bid in result { bid.tag == 0 and bid.rival_score is none }
  }

  var bids = Map<Moment, Bid>()
  for tag, found in candidates {
    for n, chain in found {
      invariant tag > 0 or n > 0 or bids.size == 0

      rivals = rivals_for(chain, tag, tags, pulses)
      for done, pulse in chain.pulses {
        invariant if is_alone {
          every at, bid in bids {
            bid.tag == 0
              and bid.rival_score is none
              and every later in chain.pulses[done..] { at < later.at }
          }
        }

        if has_rival(rivals, :rival, pulse.at) { continue }
        offer = Bid {
          tag: if has_rival(rivals, :either, pulse.at) { none } else { tag },
          score: score(chain),
        }

        bids[pulse.at] = if bids.get(pulse.at) is some(best) { best.against(offer) } else { offer }
      }
    }
  }

  bids
}

fn Bid.against(self, offer: Bid) -> Bid {
  if offer.score > @score { return Bid { ..offer, rival_score: @score } }
  Bid { ..self, rival_score: max(@rival_score else offer.score, offer.score) }
}

fn owner(bids: Map<Moment, Bid>, at: Moment) -> Size? {
  bid = try bids.get(at)
  if bid.rival_score is some(rival) and bid.score < rival + winning_margin { return none }
  bid.tag
}

fn chains_won(pulses: [Pulse], bids: Map<Moment, Bid>, position: Size, tag: Tag) -> List<Chain> {
  claim every chain in result {
    could_send(tag, chain.pulses)
      and every pulse in chain.pulses { pulses.has(pulse) and owner(bids, pulse.at) == position }
  }

  spec is_alone = pulses.size >= 4
    and could_send(tag, pulses)
    and every pulse in pulses { owner(bids, pulse.at) == position }
  claim if is_alone { result.size == 1 and result[0].pulses == pulses }

  won = pulses.filter(pulse => owner(bids, pulse.at) == position)
  credible(chains.find(won, tag), pulses, tag)
}

// `found` are the tag's chains, and `pulses` is all that was heard with its code, in order of time.
// The chains are returned in the order that they start.
fn credible(found: [Chain], pulses: [Pulse], tag: Tag) -> List<Chain> {
  claim every chain in result {
    any whole in found { is_part_of(chain, whole) }
  }

  // A chain is believed if nothing else was heard.
  spec is_alone = could_send(tag, pulses) and found.size == 1 and found[0].pulses == pulses
  claim if is_alone { result == found }

  // Random chains mustn't crowd a bird's, and a part of a chain may be too short to believe.
  regular = noise.beyond_chance(found, pulses, tag)
  noise.beyond_chance(fences.uncrowded(regular, tag), pulses, tag).sorted_by(part => part.start())
}

fn times_of(found: [Chain]) -> List<Moment> {
  found.flat_map(chain => chain.pulses.map(pulse => pulse.at)).sorted()
}

fn times_in(by_tag: [List<Chain>]) -> Set<Moment> {
  claim every found in by_tag {
    every chain in found {
      every pulse in chain.pulses { result.has(pulse.at) }
    }
  }

  var times = Set<Moment>()
  for found in by_tag {
    for chain in found {
      for pulse in chain.pulses { times.add(pulse.at) }
    }
  }

  times
}

fn left_out_of(by_tag: [List<Chain>], pulses: [Pulse]) -> List<Pulse> {
  claim if by_tag is [[chain]] and chain.pulses == pulses { result.is_empty() }

  taken = times_in(by_tag)
  pulses.filter(pulse => not taken.has(pulse.at))
}
