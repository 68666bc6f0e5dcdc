// A visit is a spell in which one receiver kept hearing one bird.
import ./chains { Chain }
import ./coverage { Span }
import ./names { Name }
import ./pulses { Pulse, Signal }

// A bird that isn't heard for longer than this starts a new visit. That doesn't mean that it left.
pub const max_pause = 10m

pub data Visit { receiver: Name, span: Span, chains: List<Chain> } where chains.size > 0

// What was heard of one tag at one site. Each receiver's visits are together, in the order that
// they start. arrivals.stet relies on that to find the visit that came before another.
pub data Heard { visits: List<Visit> = [], doubts: List<Moment> = [] }

pub spec fn at_site(sites: Map<Name, Heard>, site: Name) -> [Visit] {
  if sites.get(site) is some(heard) { heard.visits } else { [] }
}

// Whether the visit consists of chains from `found`, and begins and ends with pulses of theirs.
pub spec fn is_made_from(visit: Visit, found: [Chain]) -> Bool {
  (every chain in visit.chains { found.has(chain) })
    and (any chain in visit.chains { chain.start() == visit.span.from })
    and (any chain in visit.chains { chain.end() == visit.span.to })
}

// The chains have to be in the order that they start.
pub fn group(receiver: Name, found: [Chain]) -> List<Visit> {
  claim every visit in result { visit.receiver == receiver and is_made_from(visit, found) }

  // Each chain is in just one visit, which lasts until it ends.
  claim result.flat_map(visit => visit.chains) == found
  claim every visit in result {
    every chain in visit.chains { chain.end() <= visit.span.to }
  }

  // Only a pause of over 10 minutes starts a new visit.
  claim every i in 1..result.size { result[i].span.from - result[i - 1].span.to > 10m }

  var visits = List<Visit>()
  for done, chain in found {
    invariant visits.flat_map(visit => visit.chains) == found[..done]

    if visits.last() is some(latest) and chain.start() - latest.span.to <= max_pause {
      spec earlier = visits[..visits.size - 1]
      prove visits == earlier + [latest]
      visits[visits.size - 1].add(chain)
      prove visits == earlier + [visits[visits.size - 1]]
    } else {
      span = Span { from: chain.start(), to: chain.end() }
      visits.push(Visit { receiver, span, chains: [chain] })
    }
  }

  visits
}

fn Visit.add(edit self, chain: Chain) {
  @span = Span { from: @span.from, to: max(@span.to, chain.end()) }
  @chains.push(chain)
}

// Returns the pulses in order of time.
pub fn Visit.pulses(self) -> List<Pulse> {
  @chains.flat_map(chain => chain.pulses).sorted_by(pulse => pulse.at)
}

pub fn Visit.pulse_count(self) -> Int { @chains.sum(chain => chain.pulses.size) }

pub fn Visit.peak_signal(self) -> Signal {
  signals = @chains.flat_map(chain => chain.pulses.map(pulse => pulse.reception.signal))
  signals.max() else panic("a visit has pulses")
}
