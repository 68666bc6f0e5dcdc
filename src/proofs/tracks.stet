// Carries what's known of one receiver's chains over to visits, and then to whole tracks.
part of tracks

spec fn are_made_from(grouped: [Visit], found: [Chain]) -> Bool {
  every visit in grouped { visits.is_made_from(visit, found) }
}

proof fn visits_are_credible(
  grouped: [Visit],
  found: [Chain],
  tag: Tag,
  pulses: [Pulse],
  detections: [Pulse],
) {
  require are_made_from(grouped, found)
  require every chain in found {
    could_send(tag, chain.pulses) and every pulse in chain.pulses { pulses.has(pulse) }
  }

  require every pulse in pulses { detections.has(pulse) }
  claim every visit in grouped { is_credible(visit, tag) }
  claim every visit in grouped { has_only(visit, detections) }
}

proof fn visits_share_nothing(
  ours: [Visit],
  our_chains: [Chain],
  theirs: [Visit],
  their_chains: [Chain],
) {
  require are_made_from(ours, our_chains), are_made_from(theirs, their_chains)
  claim if share_no_pulse(our_chains, their_chains) { share_nothing(ours, theirs) }
}

spec fn Track.has_nothing_from(self, receiver: Name) -> Bool {
  every site: Name {
    every visit in @visits_at(site) { visit.receiver != receiver }
  }
}

proof fn stay_separate(
  before: [Track],
  after: [Track],
  site: Name,
  receiver: Name,
  found: [Heard],
) {
  require before.size == after.size, found.size == after.size
  require are_separate(before), every track in before { track.has_nothing_from(receiver) }
  require every i, track in after { track.adds_to(before[i], site, found[i]) }
  require every heard in found {
    every visit in heard.visits { visit.receiver == receiver }
  }

  require every i, ours in found {
    every j, theirs in found { i == j or share_nothing(ours.visits, theirs.visits) }
  }

  claim are_separate(after)
}

proof fn are_borne_out(track: Track, view: View, log: SiteLog, found: [Stopover]) {
  require track.has_log(view, log), found.flat_map(stopover => stopover.visits) == log.visits
  require every stopover in found {
    stopover.site == log.site
      and stopover.spans_its_visits()
      and stopover.has_no_long_gap()
      and fits_evidence(log, stopover.span, stopover.ending)
  }

  claim every stopover in found { track.bears_out(view, stopover) }
  claim has_each(found, log.site, track.visits_at(log.site))
}

proof fn stay_borne_out(track: Track, view: View, found: [Stopover], listed: [Stopover]) {
  require every stopover in found { track.bears_out(view, stopover) }
  require every stopover in listed {
    any each in found { falls.is_same_but_for_fall(stopover, each) }
  }

  claim every stopover in listed { track.bears_out(view, stopover) }
}
