// Sets a track's visits beside its sites and their receivers' listening, to get its stopovers.
part of tracks

// Whether the stopover is made of the tag's visits to its site, and ends as the saved data shows.
spec fn Track.bears_out(self, view: View, stopover: Stopover) -> Bool {
  stopover.spans_its_visits()
    and stopover.has_no_long_gap()
    and (every visit in stopover.visits { @visits_at(stopover.site).has(visit) })
    and @shows_ending(view, stopover.site, stopover.span, stopover.ending)
}

spec fn Track.shows_ending(self, view: View, site: Name, span: Span, ending: Ending) -> Bool {
  opaque

  any log: SiteLog {
    log.site == site and @has_log(view, log) and fits_evidence(log, span, ending)
  }
}

// Returns the stopovers in the order that they start.
pub fn Track.stopovers(self, view: View) -> List<Stopover> {
  claim if succeeds {
    every stopover in result { @bears_out(view, stopover) }
  }

  claim if succeeds { are_apart(result) }

  // Only a fall changes or drops one.
  claim if succeeds {
    any Track.survey(_, _) returned surveyed {
      identical(result, falls.apply(surveyed.0, surveyed.1, @tag))
    }
  }

  (found, watches) = @survey(view)
  listed = cores.compute(() => falls.apply(found, watches, @tag)) else fail Refusal.busy
  proof stay_borne_out(self, view, found, listed)
  listed
}

spec fn has_each(found: [Stopover], site: Name, heard: [Visit]) -> Bool {
  every visit in heard {
    any stopover in found { stopover.site == site and stopover.visits.has(visit) }
  }
}

// Returns the stopovers as if the tag hadn't fallen, and what each receiver heard of it.
fn Track.survey(self, view: View) -> (List<Stopover>, List<Watch>) {
  claim if succeeds {
    every stopover in result.0 { @bears_out(view, stopover) }
  }

  claim if succeeds { are_apart(result.0) }
  claim if succeeds {
    every site in @sites.keys() { has_each(result.0, site, @visits_at(site)) }
  }

  var found = List<Stopover>(), watches = List<Watch>()
  site_names = @sites.keys()
  for done, site in site_names {
    invariant every stopover in found { @bears_out(view, stopover) }
    invariant every stopover in found {
      every k in done..site_names.size { stopover.site != site_names[k] }
    }

    invariant are_apart(found)

    // Each visit to a site that's done is in a stopover.
    invariant every k in 0..done { has_each(found, site_names[k], @visits_at(site_names[k])) }

    log = @log_at(view, site)
    here = cores.compute(() => stopovers.at_site(log)) else fail Refusal.busy
    proof are_borne_out(self, view, log, here)
    found.append(here)
    position = position_of(view.state, site)
    watches.append(cores.compute(() => watches_in(log, position)) else fail Refusal.busy)
  }

  found.sort_by(stopover => stopover.span.from)
  (found, watches)
}

// Whether the log has just what the track and the saved data say of its site.
spec fn Track.has_log(self, view: View, log: SiteLog) -> Bool {
  log.tag == @tag
    and is_permutation(log.visits, @visits_at(log.site))
    and is_permutation(log.doubts, @doubts_at(log.site))
    and are_posts_at(view.state, log.site, log.posts)
    and @has_arrivals(view, log.site, log.elsewhere)
}

fn Track.log_at(self, view: View, site: Name) -> SiteLog {
  claim result.site == site and result.is_valid() and @has_log(view, result)

  SiteLog {
    tag: @tag,
    site,
    posts: posts_at(view, site),
    visits: @sites[site].visits.sorted_by(visit => visit.span.from),
    doubts: @sites[site].doubts.sorted(),
    elsewhere: @arrivals_from(view, site),
  }
}

fn watches_in(log: SiteLog, position: Site) -> List<Watch> {
  log.posts.map(post => Watch {
    receiver: post.receiver,
    site: log.site,
    position,
    listening: post.listening,
    pulses: log.visits.flat_map(visit => {
      if visit.receiver == post.receiver { visit.pulses() } else { [] }
    }),
  })
}

// Whether the visit at `i` and the one before it count as one for flights, because their receiver
// listened for 10 minutes or less between them. Each receiver's visits are together, and in order.
spec fn runs_on(view: View, heard: [Visit], i: Int) -> Bool {
  0 < i < heard.size
    and heard[i - 1].receiver == heard[i].receiver
    and heard[i - 1].span.to <= heard[i].span.from
    and view.time_listened(heard[i].receiver, Span {
      from: heard[i - 1].span.to,
      to: heard[i].span.from,
    }) <= 10m
}

// Whether `at` is between two visits that count as one.
spec fn runs_on_through(view: View, heard: [Visit], at: Moment) -> Bool {
  any i in 1..heard.size {
    runs_on(view, heard, i) and heard[i - 1].span.to <= at <= heard[i].span.from
  }
}

// Returns the time between the visit at `i` and the one before it, if they count as one.
fn bridge_to(view: View, heard: [Visit], i: Size) -> Span? {
  require i < heard.size
  claim (result is not none) == runs_on(view, heard, i)
  claim if result is some(gap) {
    gap.from == heard[i - 1].span.to and gap.to == heard[i].span.from
  }

  if i == 0 or heard[i - 1].receiver != heard[i].receiver { return none }
  gap = Span { from: heard[i - 1].span.to, to: heard[i].span.from }
  if view.time_listened(heard[i].receiver, gap) <= visits.max_pause { gap } else { none }
}

// Whether the visit at `i` of those at `site` is a new one, and doesn't begin while the tag's
// signal runs on across an outage at `origin`.
spec fn Track.arrives(self, view: View, origin: Name, site: Name, i: Int) -> Bool {
  there = @visits_at(site)
  site != origin
    and 0 <= i < there.size
    and not runs_on(view, there, i)
    and not runs_on_through(view, @visits_at(origin), there[i].span.from)
}

// Whether the arrival is the start of such a visit, with the way there.
spec fn Track.is_arrival(self, view: View, origin: Name, arrival: Arrival) -> Bool {
  (any i, visit in @visits_at(arrival.site) {
    visit.span.from == arrival.at and @arrives(view, origin, arrival.site, i)
  })
    and view.state.sites.row(origin) is some(from)
    and view.state.sites.row(arrival.site) is some(to)
    and identical(arrival.route, from.route_to(to))
}

spec fn Track.lists_each(self, view: View, origin: Name, site: Name, found: [Arrival]) -> Bool {
  every i, visit in @visits_at(site) {
    if @arrives(view, origin, site, i) {
      any arrival in found { arrival.site == site and arrival.at == visit.span.from }
    }
  }
}

spec fn Track.has_arrivals(self, view: View, origin: Name, found: [Arrival]) -> Bool {
  (every arrival in found { @is_arrival(view, origin, arrival) })
    and every site, _ in @sites { @lists_each(view, origin, site, found) }
}

fn Track.arrivals_from(self, view: View, origin: Name) -> List<Arrival> {
  claim are_in_order(result)

  // A signal that runs on across an outage or ignored time is never a new arrival.
  claim @has_arrivals(view, origin, result)

  bridged = bridges(view, @sites[origin].visits)
  var arrivals = List<Arrival>()
  for site, heard in @sites {
    invariant every arrival in arrivals { @is_arrival(view, origin, arrival) }
    invariant every other, _ in @sites {
      _rest.has(other) or @lists_each(view, origin, other, arrivals)
    }

    if site == origin { continue }
    route = position_of(view.state, origin).route_to(position_of(view.state, site))
    starts = new_starts(view, heard.visits).filter(at => not bridged.any(gap => gap.has(at)))
    arrivals.append(starts.map(at => Arrival { site, at, route }))
  }

  // Of two that tie, the nearer site's comes first, whichever receivers heard them.
  arrivals.sort_by(arrival => (arrival.route.km, arrival.site[..]))
  arrivals.sorted_by(arrival => arrival.at)
}

fn bridges(view: View, heard: [Visit]) -> List<Span> {
  claim every at: Moment {
    result.any(gap => gap.has(at)) == runs_on_through(view, heard, at)
  }

  var gaps = List<Span>()
  for i in 0..heard.size {
    if bridge_to(view, heard, i) is some(gap) { gaps.push(gap) }
  }

  gaps
}

fn new_starts(view: View, heard: [Visit]) -> List<Moment> {
  claim every at: Moment {
    result.has(at)
      == any i, visit in heard { visit.span.from == at and not runs_on(view, heard, i) }
  }

  var starts = List<Moment>()
  for i, visit in heard {
    if bridge_to(view, heard, i) is none { starts.push(visit.span.from) }
  }

  starts
}

fn position_of(state: State, site: Name) -> Site {
  claim state.sites.row(site) is some(position) and identical(position, result)

  state.sites.get(site) else panic("a receiver's site is registered")
}

spec fn is_post_at(state: State, site: Name, post: Post) -> Bool {
  state.receivers.row(post.receiver) == Receiver { site, is_retired: post.is_retired }
    and is_listening_of(state, post.receiver, post.listening)
}

// Whether the posts are the site's receivers, each with what it reported and what counts.
spec fn are_posts_at(state: State, site: Name, posts: [Post]) -> Bool {
  (every post in posts { is_post_at(state, site, post) })
    and every (name, receiver) in state.receivers.entries() {
      receiver.site != site or any post in posts { post.receiver == name }
    }
}

fn posts_at(view: View, site: Name) -> List<Post> {
  claim are_posts_at(view.state, site, result)

  var posts = List<Post>()
  receivers = view.state.receivers.all().to_list()
  for (name, receiver) in receivers {
    if receiver.site != site { continue }
    listening = view.listening_of(name)
    posts.push(Post { receiver: name, listening, is_retired: receiver.is_retired })
  }

  posts
}
