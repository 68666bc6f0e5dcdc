// Works out where tags have been heard. It starts from the saved detections every time, so it
// doesn't matter what order they arrived in, or when a tag was registered.
//
// The work is done on helper threads, so that reports are still confirmed meanwhile.
part track_stopovers, proofs/tracks

import cores
import ./arrivals
import ./chains { Chain, could_send }
import ./coverage { Span }
import ./falls { Watch }
import ./identify { identify, share_no_pulse }
import ./names { Name }
import ./pulses { merge_echoes, Pulse }
import ./refusal { Refusal }
import ./sites { Receiver, Site }
import ./state { State }
import ./stopovers { are_apart, Ending, fits_evidence, Post, SiteLog, Stopover }
import ./tags { Code, Tag }
import ./views { is_listening_of, View }
import ./visits { Heard, Visit }

// All that's known of one tag, by site. A site is listed only if it may have heard the tag.
pub type Track {
  pub readonly name: Name,
  pub readonly tag: Tag,
  pub readonly sites: Map<Name, Heard> = Map(),
}
  // No visit is made of a lone detection, or lies outside the time that the tag was on its bird.
  claim every _, heard in @sites {
    every visit in heard.visits { is_credible(visit, @tag) }
  }

spec fn is_credible(visit: Visit, tag: Tag) -> Bool {
  tag.fitted <= visit.span.from
    and visit.span.to <= tag.expires
    and visit.chains.size > 0
    and every chain in visit.chains { chain.pulses.size >= 4 and could_send(tag, chain.pulses) }
}

pub fn of_tag(view: View, name: Name) -> Track {
  claim if succeeds {
    result.name == name and view.state.tags.row(name) == result.tag
  }

  tag = view.state.tags.get(name) else fail Refusal.missing
  of_code(view, tag.code).first_where(track => track.name == name)
    else panic("a tag is among those with its code")
}

// Whether the visit is at its receiver's site, and that receiver reported each of its pulses at
// a time that isn't ignored.
spec fn was_reported(state: State, code: Code, site: Name, visit: Visit) -> Bool {
  state.receivers.row(visit.receiver)?.site == site and every chain in visit.chains {
    every pulse in chain.pulses { views.counts(state, code, visit.receiver, pulse) }
  }
}

spec fn share_nothing(ours: [Visit], theirs: [Visit]) -> Bool {
  every one in ours {
    every other in theirs {
      one.receiver != other.receiver or share_no_pulse(one.chains, other.chains)
    }
  }
}

spec fn Track.is_separate_from(self, other: Track) -> Bool {
  every ours: Name {
    every theirs: Name { share_nothing(@visits_at(ours), other.visits_at(theirs)) }
  }
}

spec fn are_separate(tracks: [Track]) -> Bool {
  every i, one in tracks {
    every j, other in tracks { i == j or one.is_separate_from(other) }
  }
}

spec fn Track.was_reported(self, state: State) -> Bool {
  every site: Name {
    every visit in @visits_at(site) { was_reported(state, @tag.code, site, visit) }
  }
}

// Tags that share a code compete for its detections, so they're always worked out together.
pub fn of_code(view: View, code: Code) -> List<Track> {
  // Each tag with the code has a track, and no other tag does.
  claim if succeeds {
    every track in result {
      view.state.tags.row(track.name) == track.tag and track.tag.code == code
    }
  }

  claim if succeeds {
    every name: Name {
      if view.state.tags.row(name)?.code == code {
        any track in result { track.name == name }
      }
    }
  }

  // No detection belongs to two birds.
  claim if succeeds { are_separate(result) }

  // No visit has a pulse that was made up, or one that's ignored.
  claim if succeeds {
    every track in result { track.was_reported(view.state) }
  }

  var tracks = view.state.tags_with(code).map(((name, tag)) => Track { name, tag })
  tags = tracks.map(track => track.tag)
  prove every tag in tags { tag.code == code }
  receivers = view.state.receivers.all().to_list()
  spec names = tracks.map(track => track.name)
  for done, (name, receiver) in receivers {
    // The claims above hold after each receiver, and the next has added nothing yet.
    invariant every i, track in tracks { track.name == names[i] and track.tag == tags[i] }
    invariant are_separate(tracks)
    invariant every track in tracks { track.was_reported(view.state) }
    invariant every track in tracks {
      every k in done..receivers.size { track.has_nothing_from(receivers[k].0) }
    }

    detections = view.detections(code, name)
    if detections.is_empty() { continue }
    found = cores.compute(() => heard_by(name, detections, tags)) else fail Refusal.busy
    spec before = tracks
    prove view.state.receivers.row(name) == receiver
    add_to_each(edit tracks, receiver.site, found)
    proof stay_separate(before, tracks, receiver.site, name, found)
    prove every heard in found {
      every visit in heard.visits { was_reported(view.state, code, receiver.site, visit) }
    }
  }

  tracks
}

spec fn has_only(visit: Visit, detections: [Pulse]) -> Bool {
  every chain in visit.chains {
    every pulse in chain.pulses { detections.has(pulse) }
  }
}

// Returns what one receiver heard of each tag.
fn heard_by(receiver: Name, detections: [Pulse], tags: [Tag]) -> List<Heard> {
  claim result.size == tags.size
  claim every i, heard in result {
    every visit in heard.visits {
      visit.receiver == receiver and is_credible(visit, tags[i]) and has_only(visit, detections)
    }
  }

  claim every i, ours in result {
    every j, theirs in result { i == j or share_nothing(ours.visits, theirs.visits) }
  }

  // If no other tag has its code and nothing else was heard, a bird's detections are one visit.
  claim if tags.size == 1 and detections.size >= 4 and could_send(tags[0], detections) {
    result[0].visits is [visit] and visit.chains is [chain] and chain.pulses == detections
  }

  pulses = merge_echoes(detections)
  found = identify(pulses, tags)
  all_heard = List.filled_by(tags.size, i => Heard {
    visits: visits.group(receiver, found[i].chains),
    doubts: found[i].doubts,
  })

  prove every i, heard in all_heard { are_made_from(heard.visits, found[i].chains) }
  prove every i, heard in all_heard {
    every visit in heard.visits { is_credible(visit, tags[i]) and has_only(visit, detections) }
  } by {
    visits_are_credible(heard.visits, found[i].chains, tags[i], pulses, detections)
  }

  prove every i, ours in all_heard {
    every j, theirs in all_heard { i == j or share_nothing(ours.visits, theirs.visits) }
  } by {
    visits_share_nothing(ours.visits, found[i].chains, theirs.visits, found[j].chains)
  }

  all_heard
}

fn add_to_each(edit tracks: List<Track>, site: Name, found: [Heard]) {
  proved require found.size == tracks.size
  proved require every i, heard in found {
    every visit in heard.visits { is_credible(visit, tracks[i].tag) }
  }

  claim tracks.size == old tracks.size
  claim every i, track in tracks { track.adds_to((old tracks)[i], site, found[i]) }

  for i, heard in found { tracks[i].add(site, heard) }
}

spec fn Track.visits_at(self, site: Name) -> [Visit] { visits.at_site(@sites, site) }

spec fn Track.doubts_at(self, site: Name) -> [Moment] {
  if @sites.get(site) is some(heard) { heard.doubts } else { [] }
}

// Whether the track is `before`, with just `added` at `site`.
spec fn Track.adds_to(self, before: Track, site: Name, added: Heard) -> Bool {
  @name == before.name
    and @tag == before.tag
    and @visits_at(site) == before.visits_at(site) + added.visits
    and @doubts_at(site) == before.doubts_at(site) + added.doubts
    and every other: Name {
      other == site
        or (@visits_at(other) == before.visits_at(other)
          and @doubts_at(other) == before.doubts_at(other))
    }
}

// `added` is all that one receiver heard, so its visits stay together.
fn Track.add(edit self, site: Name, added: Heard) {
  proved require every visit in added.visits { is_credible(visit, @tag) }
  claim @adds_to(old self, site, added)

  if added.visits.is_empty() and added.doubts.is_empty() { return }
  edit heard = @sites.get_or_insert(site, Heard {})
  heard.visits.extend(added.visits)
  heard.doubts.extend(added.doubts)
}

// Returns the visits in the order that they start.
pub fn Track.visits(self) -> List<Visit> {
  claim every visit in result { is_credible(visit, @tag) }
  claim is_permutation(result, @sites.values().flat_map(heard => heard.visits))

  @sites.values().flat_map(heard => heard.visits).sorted_by(visit => visit.span.from)
}

// The end of the tag's last visit to the site, which has to have had one.
pub fn Track.last_heard_at(self, site: Name) -> Moment {
  @sites[site].visits.map(visit => visit.span.to).max() else panic("the tag had a visit there")
}
