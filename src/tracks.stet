// Works out where tags have been heard. It starts from the saved detections every time, so it
// doesn't matter what order they arrived in, or when a tag was registered.
//
// Only the reading happens in the store, which gives a read 60 s. The work is done on helper
// threads.
part proofs/tracks

import cores
import server/store
import ./arrivals { are_in_order, Arrival }
import ./chains { Chain, could_send }
import ./coverage { Coverage, Span }
import ./falls { Watch }
import ./identify { identify, share_no_pulse }
import ./names { Name }
import ./pulses { merge_echoes, Pulse }
import ./refusal { Refusal }
import ./sites { Receiver, Site }
import ./state { Snapshot, State }
import ./stopovers { are_apart, Ending, fits_evidence, Post, SiteLog, Stopover }
import ./tags { Code, Tag }
import ./visits { Visit }

// All that's known of one tag, by site. A site is listed only if it may have heard the tag.
pub type Track {
  pub readonly name: Name,
  pub readonly tag: Tag,
  pub readonly sites: Map<Name, Heard> = Map(),
}
  // No visit is made of a lone detection, or lies outside the time that the tag was on its bird.
  claim every _, heard in @sites {
    every visit in heard.visits { is_credible(visit, @tag) }
  }

spec fn is_credible(visit: Visit, tag: Tag) -> Bool {
  tag.fitted <= visit.span.from
    and visit.span.to <= tag.expires
    and visit.chains.size > 0
    and every chain in visit.chains { chain.pulses.size >= 4 and could_send(tag, chain.pulses) }
}

pub data Heard { visits: List<Visit> = [], doubts: List<Moment> = [] }

pub fn of_tag(state: Snapshot, name: Name) -> Track {
  claim if succeeds { result.name == name and state.tags.row(name) == result.tag }

  tag = state.tags.get(name) else fail Refusal.missing
  of_code(state, tag.code).first_where(track => track.name == name)
    else panic("a tag is among those with its code")
}

// Whether the visit is at its receiver's site, and that receiver reported each of its pulses.
spec fn was_reported(state: State, code: Code, site: Name, visit: Visit) -> Bool {
  state.receivers.row(visit.receiver)?.site == site and every chain in visit.chains {
    every pulse in chain.pulses {
      state.heard(code, visit.receiver, pulse.at) == pulse.reception
    }
  }
}

spec fn share_nothing(ours: [Visit], theirs: [Visit]) -> Bool {
  every one in ours {
    every other in theirs {
      one.receiver != other.receiver or share_no_pulse(one.chains, other.chains)
    }
  }
}

spec fn Track.is_separate_from(self, other: Track) -> Bool {
  every ours: Name {
    every theirs: Name { share_nothing(@visits_at(ours), other.visits_at(theirs)) }
  }
}

spec fn are_separate(tracks: [Track]) -> Bool {
  every i, one in tracks {
    every j, other in tracks { i == j or one.is_separate_from(other) }
  }
}

spec fn Track.was_reported(self, state: State) -> Bool {
  every site: Name {
    every visit in @visits_at(site) { was_reported(state, @tag.code, site, visit) }
  }
}

// Tags that share a code compete for its detections, so they're always worked out together.
pub fn of_code(state: Snapshot, code: Code) -> List<Track> {
  // Each tag with the code has a track, and no other tag does.
  claim if succeeds {
    every track in result {
      state.tags.row(track.name) == track.tag and track.tag.code == code
    }
  }

  claim if succeeds {
    every name: Name {
      if state.tags.row(name)?.code == code {
        any track in result { track.name == name }
      }
    }
  }

  // No detection belongs to two birds.
  claim if succeeds { are_separate(result) }

  claim if succeeds {
    every track in result { track.was_reported(state) }
  }

  var tracks = state.tags_with(code).map(((name, tag)) => Track { name, tag })
  tags = tracks.map(track => track.tag)
  prove every tag in tags { tag.code == code }
  receivers = state.receivers.all().to_list()
  spec names = tracks.map(track => track.name)
  for done, (name, receiver) in receivers {
    invariant every i, track in tracks { track.name == names[i] and track.tag == tags[i] }
    invariant are_separate(tracks)
    invariant every track in tracks { track.was_reported(state) }
    invariant every track in tracks {
      every k in done..receivers.size { track.has_nothing_from(receivers[k].0) }
    }

    detections = saved_detections(state, code, name)
    if detections.is_empty() { continue }
    found = cores.compute(() => heard_by(name, detections, tags)) else fail Refusal.busy
    spec before = tracks
    prove state.receivers.row(name) == receiver
    prove every track in before { track.tag.code == code and track.was_reported(state) }
    prove every pulse in detections { state.heard(code, name, pulse.at) == pulse.reception }
    add_to_each(edit tracks, receiver.site, found)
    proof stay_separate(before, tracks, receiver.site, name, found)
    prove every i, track in tracks { track.was_reported(state) } by {
      stays_reported(before[i], track, receiver.site, name, found[i], state, detections)
    }
  }

  tracks
}

fn saved_detections(state: Snapshot, code: Code, receiver: Name) -> List<Pulse> {
  claim if succeeds {
    every pulse in result { state.heard(code, receiver, pulse.at) == pulse.reception }
  }

  store.read_state(copy state, saved => saved.detections_of(code, receiver))
}

spec fn has_only(visit: Visit, detections: [Pulse]) -> Bool {
  every chain in visit.chains {
    every pulse in chain.pulses { detections.has(pulse) }
  }
}

// Returns what one receiver heard of each tag.
fn heard_by(receiver: Name, detections: [Pulse], tags: [Tag]) -> List<Heard> {
  claim result.size == tags.size
  claim every i, heard in result {
    every visit in heard.visits {
      visit.receiver == receiver and is_credible(visit, tags[i]) and has_only(visit, detections)
    }
  }

  claim every i, ours in result {
    every j, theirs in result { i == j or share_nothing(ours.visits, theirs.visits) }
  }

  // If no other tag has its code and nothing else was heard, a bird's detections are one visit.
  claim if tags.size == 1 and detections.size >= 4 and could_send(tags[0], detections) {
    result[0].visits is [visit] and visit.chains is [chain] and chain.pulses == detections
  }

  pulses = merge_echoes(detections)
  found = identify(pulses, tags)
  all_heard = List.filled_by(tags.size, i => Heard {
    visits: visits.group(receiver, found[i].chains),
    doubts: found[i].doubts,
  })

  prove every i, heard in all_heard { are_made_from(heard.visits, found[i].chains) }
  prove every i, heard in all_heard {
    every visit in heard.visits { is_credible(visit, tags[i]) and has_only(visit, detections) }
  } by {
    visits_are_credible(heard.visits, found[i].chains, tags[i], pulses, detections)
  }

  prove every i, ours in all_heard {
    every j, theirs in all_heard { i == j or share_nothing(ours.visits, theirs.visits) }
  } by {
    visits_share_nothing(ours.visits, found[i].chains, theirs.visits, found[j].chains)
  }

  all_heard
}

fn add_to_each(edit tracks: List<Track>, site: Name, found: [Heard]) {
  proved require found.size == tracks.size
  proved require every i, heard in found {
    every visit in heard.visits { is_credible(visit, tracks[i].tag) }
  }

  claim tracks.size == old tracks.size
  claim every i, track in tracks { track.adds_to((old tracks)[i], site, found[i]) }

  for i, heard in found { tracks[i].add(site, heard) }
}

spec fn Track.visits_at(self, site: Name) -> [Visit] {
  if @sites.get(site) is some(heard) { heard.visits } else { [] }
}

spec fn Track.doubts_at(self, site: Name) -> [Moment] {
  if @sites.get(site) is some(heard) { heard.doubts } else { [] }
}

// Whether the track is `before`, with just `added` at `site`.
spec fn Track.adds_to(self, before: Track, site: Name, added: Heard) -> Bool {
  @name == before.name
    and @tag == before.tag
    and @visits_at(site) == before.visits_at(site) + added.visits
    and @doubts_at(site) == before.doubts_at(site) + added.doubts
    and every other: Name {
      other == site
        or (@visits_at(other) == before.visits_at(other)
          and @doubts_at(other) == before.doubts_at(other))
    }
}

fn Track.add(edit self, site: Name, added: Heard) {
  proved require every visit in added.visits { is_credible(visit, @tag) }
  claim @adds_to(old self, site, added)

  if added.visits.is_empty() and added.doubts.is_empty() { return }
  edit heard = @sites.get_or_insert(site, Heard {})
  heard.visits.extend(added.visits)
  heard.doubts.extend(added.doubts)
}

// Returns the visits in the order that they start.
pub fn Track.visits(self) -> List<Visit> {
  claim every visit in result { is_credible(visit, @tag) }
  claim is_permutation(result, @sites.values().flat_map(heard => heard.visits))

  @sites.values().flat_map(heard => heard.visits).sorted_by(visit => visit.span.from)
}

// Whether the stopover is made of the tag's visits to its site, and ends as the saved data shows.
spec fn Track.bears_out(self, state: State, stopover: Stopover) -> Bool {
  stopover.spans_its_visits()
    and (every visit in stopover.visits { @visits_at(stopover.site).has(visit) })
    and @shows_ending(state, stopover.site, stopover.span, stopover.ending)
}

spec fn Track.shows_ending(self, state: State, site: Name, stay: Span, ending: Ending) -> Bool {
  opaque

  any log: SiteLog {
    log.site == site and @has_log(state, log) and fits_evidence(log, stay, ending)
  }
}

// Returns the stopovers in the order that they start.
pub fn Track.stopovers(self, state: Snapshot) -> List<Stopover> {
  claim if succeeds {
    every stopover in result { @bears_out(state, stopover) }
  }

  claim if succeeds { are_apart(result) }

  // Only a fall changes or drops one.
  claim if succeeds {
    any Track.survey(_, _) returned surveyed {
      identical(result, falls.apply(surveyed.0, surveyed.1, @tag))
    }
  }

  (found, watches) = @survey(state)
  listed = cores.compute(() => falls.apply(found, watches, @tag)) else fail Refusal.busy
  proof stay_borne_out(self, state, found, listed)
  listed
}

spec fn has_each(found: [Stopover], site: Name, heard: [Visit]) -> Bool {
  every visit in heard {
    any stopover in found { stopover.site == site and stopover.visits.has(visit) }
  }
}

// Returns the stopovers as if the tag hadn't fallen, and what each receiver heard of it.
fn Track.survey(self, state: Snapshot) -> (List<Stopover>, List<Watch>) {
  claim if succeeds {
    every stopover in result.0 { @bears_out(state, stopover) }
  }

  claim if succeeds { are_apart(result.0) }
  claim if succeeds {
    every site in @sites.keys() { has_each(result.0, site, @visits_at(site)) }
  }

  var found = List<Stopover>(), watches = List<Watch>()
  site_names = @sites.keys()
  for done, site in site_names {
    invariant every stopover in found { @bears_out(state, stopover) }
    invariant every stopover in found {
      every k in done..site_names.size { stopover.site != site_names[k] }
    }

    invariant are_apart(found)
    invariant every k in 0..done { has_each(found, site_names[k], @visits_at(site_names[k])) }

    log = @log_at(state, site)
    here = cores.compute(() => stopovers.at_site(log)) else fail Refusal.busy
    proof are_borne_out(self, state, log, here)
    found.append(here)
    position = position_of(state, site)
    watches.append(cores.compute(() => watches_in(log, position)) else fail Refusal.busy)
  }

  spec unsorted = found
  found.sort_by(stopover => stopover.span.from)
  proof stay_apart(unsorted, found)
  (found, watches)
}

// Whether the log has just what the track and the saved data say of its site.
spec fn Track.has_log(self, state: State, log: SiteLog) -> Bool {
  log.tag == @tag
    and is_permutation(log.visits, @visits_at(log.site))
    and is_permutation(log.doubts, @doubts_at(log.site))
    and are_posts_at(state, log.site, log.posts)
    and @has_arrivals(state, log.site, log.elsewhere)
}

fn Track.log_at(self, state: Snapshot, site: Name) -> SiteLog {
  claim if succeeds {
    result.site == site and result.is_valid() and @has_log(state, result)
  }

  SiteLog {
    tag: @tag,
    site,
    posts: posts_at(state, site),
    visits: @sites[site].visits.sorted_by(visit => visit.span.from),
    doubts: @sites[site].doubts.sorted(),
    elsewhere: @arrivals_from(state, site),
  }
}

fn watches_in(log: SiteLog, position: Site) -> List<Watch> {
  log.posts.map(post => Watch {
    receiver: post.receiver,
    site: log.site,
    position,
    coverage: post.coverage,
    pulses: log.visits.flat_map(visit => {
      if visit.receiver == post.receiver { visit.pulses() } else { [] }
    }),
  })
}

// Whether the arrival is the start of a visit at another site, with the way there.
spec fn Track.is_arrival(self, state: State, origin: Name, arrival: Arrival) -> Bool {
  arrival.site != origin
    and (any visit in @visits_at(arrival.site) { visit.span.from == arrival.at })
    and state.sites.row(origin) is some(from)
    and state.sites.row(arrival.site) is some(to)
    and identical(arrival.route, from.route_to(to))
}

spec fn lists_each(found: [Arrival], site: Name, heard: [Visit]) -> Bool {
  every visit in heard {
    any arrival in found { arrival.site == site and arrival.at == visit.span.from }
  }
}

spec fn Track.has_arrivals(self, state: State, origin: Name, found: [Arrival]) -> Bool {
  (every arrival in found { @is_arrival(state, origin, arrival) })
    and every site, heard in @sites { site == origin or lists_each(found, site, heard.visits) }
}

fn Track.arrivals_from(self, state: State, origin: Name) -> List<Arrival> {
  claim are_in_order(result)
  claim @has_arrivals(state, origin, result)

  var arrivals = List<Arrival>()
  for site, heard in @sites {
    invariant every arrival in arrivals { @is_arrival(state, origin, arrival) }
    invariant every other, there in @sites {
      _rest.has(other) or other == origin or lists_each(arrivals, other, there.visits)
    }

    if site == origin { continue }
    route = position_of(state, origin).route_to(position_of(state, site))
    added = heard.visits.map(visit => Arrival { site, at: visit.span.from, route })
    arrivals.append(added)
  }

  arrivals.sorted_by(arrival => arrival.at)
}

fn position_of(state: State, site: Name) -> Site {
  claim state.sites.row(site) is some(position) and identical(position, result)

  state.sites.get(site) else panic("a receiver's site is registered")
}

spec fn is_coverage_of(state: State, receiver: Name, coverage: Coverage) -> Bool {
  opaque

  every at: Moment {
    state.was_listening(receiver, at) == any span in coverage.spans { span.from <= at <= span.to }
  }
}

fn saved_coverage(state: Snapshot, receiver: Name) -> Coverage {
  claim if succeeds { is_coverage_of(state, receiver, result) }

  store.read_state(copy state, saved => saved.coverage(receiver))
}

spec fn is_post_at(state: State, site: Name, post: Post) -> Bool {
  state.receivers.row(post.receiver) == Receiver { site, is_retired: post.is_retired }
    and is_coverage_of(state, post.receiver, post.coverage)
}

// Whether the posts are the site's receivers, each with the times that it reported listening.
spec fn are_posts_at(state: State, site: Name, posts: [Post]) -> Bool {
  (every post in posts { is_post_at(state, site, post) })
    and every (name, receiver) in state.receivers.entries() {
      receiver.site != site or any post in posts { post.receiver == name }
    }
}

fn posts_at(state: Snapshot, site: Name) -> List<Post> {
  claim if succeeds { are_posts_at(state, site, result) }

  var posts = List<Post>()
  receivers = state.receivers.all().to_list()
  for (name, receiver) in receivers {
    if receiver.site != site { continue }
    coverage = saved_coverage(state, name)
    posts.push(Post { receiver: name, coverage, is_retired: receiver.is_retired })
  }

  posts
}
