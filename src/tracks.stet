// Works out where tags have been heard. It starts from the saved detections every time, so it
// doesn't matter what order they arrived in, or when a tag was registered.
//
// Only the reading happens in the store, which gives a read 60 s. The work is done on helper
// threads.
import cores
import server/store
import ./arrivals { Arrival }
import ./chains { could_send }
import ./falls { Watch }
import ./identify { identify }
import ./names { Name }
import ./pulses { merge_echoes, Pulse }
import ./refusal { Refusal }
import ./sites { Site }
import ./state { Snapshot, State }
import ./stopovers { Post, SiteLog, Stopover }
import ./tags { Code, Tag }
import ./visits { Visit }

// All that's known of one tag, by site. A site is listed only if it may have heard the tag.
pub data Track { name: Name, tag: Tag, sites: Map<Name, Heard> = Map() }

pub data Heard { visits: List<Visit> = [], doubts: List<Moment> = [] }

pub fn of_tag(state: Snapshot, name: Name) -> Track {
  tag = state.tags.get(name) else fail Refusal.missing
  of_code(state, tag.code).first_where(track => track.name == name)
    else panic("a tag is among those with its code")
}

// Tags that share a code compete for its detections, so they're always worked out together.
pub fn of_code(state: Snapshot, code: Code) -> List<Track> {
  var tracks = state.tags_with(code).map(((name, tag)) => Track { name, tag })
  tags = tracks.map(track => track.tag)
  for (name, receiver) in state.receivers.all().to_list() {
    detections = store.read_state(copy state, saved => saved.detections_of(code, name))
    if detections.is_empty() { continue }
    found = cores.compute(() => identify(merge_echoes(detections), tags)) else fail Refusal.busy
    for i, sightings in found {
      if sightings.chains.is_empty() and sightings.doubts.is_empty() { continue }
      edit heard = tracks[i].sites.get_or_insert(receiver.site, Heard {})
      heard.visits.append(visits.group(name, sightings.chains))
      heard.doubts.extend(sightings.doubts)
    }
  }

  tracks
}

// What `of_code` does for each receiver never makes a visit out of a lone detection, or puts one
// outside the time that the tag was on its bird.
pub proof fn visits_are_credible(receiver: Name, pulses: [Pulse], tags: [Tag], i: Size) {
  require i < tags.size
  claim if identify(pulses, tags) returns found {
    if visits.group(receiver, found[i].chains) returns grouped {
      every visit in grouped {
        tags[i].fitted <= visit.span.from
          and visit.span.to <= tags[i].expires
          and any chain in visit.chains {
            chain.pulses.size >= 4 and could_send(tags[i], chain.pulses)
          }
      }
    }
  }
}

// Returns the visits in the order that they start.
pub fn Track.visits(self) -> List<Visit> {
  @sites.values().flat_map(heard => heard.visits).sorted_by(visit => visit.span.from)
}

// Returns the stopovers in the order that they start.
pub fn Track.stopovers(self, state: Snapshot) -> List<Stopover> {
  var found = List<Stopover>(), watches = List<Watch>()
  for site, heard in @sites {
    log = SiteLog {
      tag: @tag,
      site,
      posts: posts_at(state, site),
      visits: heard.visits.sorted_by(visit => visit.span.from),
      doubts: heard.doubts.sorted(),
      elsewhere: @arrivals_from(state, site),
    }

    found.append(cores.compute(() => stopovers.at_site(log)) else fail Refusal.busy)
    position = position_of(state, site)
    watches.append(cores.compute(() => watches_in(log, position)) else fail Refusal.busy)
  }

  found.sort_by(stopover => stopover.span.from)
  cores.compute(() => falls.apply(found, watches, @tag)) else fail Refusal.busy
}

fn watches_in(log: SiteLog, position: Site) -> List<Watch> {
  log.posts.map(post => Watch {
    receiver: post.receiver,
    site: log.site,
    position,
    coverage: post.coverage,
    pulses: log.visits.flat_map(visit => {
      if visit.receiver == post.receiver { visit.pulses() } else { [] }
    }),
  })
}

fn Track.arrivals_from(self, state: State, origin: Name) -> List<Arrival> {
  var arrivals = List<Arrival>()
  for site, heard in @sites {
    if site == origin { continue }
    route = position_of(state, origin).route_to(position_of(state, site))
    for visit in heard.visits { arrivals.push(Arrival { site, at: visit.span.from, route }) }
  }

  arrivals.sorted_by(arrival => arrival.at)
}

fn position_of(state: State, site: Name) -> Site {
  state.sites.get(site) else panic("a receiver's site is registered")
}

fn posts_at(state: Snapshot, site: Name) -> List<Post> {
  state.receivers.all()
    .to_list()
    .filter(((_, receiver)) => receiver.site == site)
    .map(((name, receiver)) => {
      coverage = store.read_state(copy state, saved => saved.coverage(name))
      Post { receiver: name, coverage, is_retired: receiver.is_retired }
    })
}
