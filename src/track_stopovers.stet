// Sets a track's visits beside its sites and their receivers' listening, to get its stopovers.
part of tracks

// Whether the stopover is made of the tag's visits to its site, and ends as the saved data shows.
spec fn Track.bears_out(self, view: View, stopover: Stopover) -> Bool {
  stopover.spans_its_visits()
    and stopover.has_no_long_gap()
    and (every visit in stopover.visits { @visits_at(stopover.site).has(visit) })
    and @shows_ending(view, stopover.site, stopover.span, stopover.ending)
}

spec fn Track.shows_ending(self, view: View, site: Name, span: Span, ending: Ending) -> Bool {
  opaque

  any log: SiteLog {
    log.site == site and @has_log(view, log) and fits_evidence(log, span, ending)
  }
}

// Returns the stopovers in the order that they start.
pub fn Track.stopovers(self, view: View) -> List<Stopover> {
  claim if succeeds {
    every stopover in result { @bears_out(view, stopover) }
  }

  claim if succeeds { are_apart(result) }

  // Only a fall changes or drops one.
  claim if succeeds {
    any Track.survey(_, _) returned surveyed {
      identical(result, falls.apply(surveyed.0, surveyed.1, @tag))
    }
  }

  (found, watches) = @survey(view)
  listed = cores.compute(() => falls.apply(found, watches, @tag)) else fail Refusal.busy
  proof stay_borne_out(self, view, found, listed)
  listed
}

spec fn has_each(found: [Stopover], site: Name, heard: [Visit]) -> Bool {
  every visit in heard {
    any stopover in found { stopover.site == site and stopover.visits.has(visit) }
  }
}

// Returns the stopovers as if the tag hadn't fallen, and what each receiver heard of it.
fn Track.survey(self, view: View) -> (List<Stopover>, List<Watch>) {
  claim if succeeds {
    every stopover in result.0 { @bears_out(view, stopover) }
  }

  claim if succeeds { are_apart(result.0) }
  claim if succeeds {
    every site in @sites.keys() { has_each(result.0, site, @visits_at(site)) }
  }

  var found = List<Stopover>(), watches = List<Watch>()
  site_names = @sites.keys()
  for done, site in site_names {
    invariant every stopover in found { @bears_out(view, stopover) }
    invariant every stopover in found {
      every k in done..site_names.size { stopover.site != site_names[k] }
    }

    invariant are_apart(found)

    // Each visit to a site that's done is in a stopover.
    invariant every k in 0..done { has_each(found, site_names[k], @visits_at(site_names[k])) }

    log = @log_at(view, site)
    here = cores.compute(() => stopovers.at_site(log)) else fail Refusal.busy
    proof are_borne_out(self, view, log, here)
    found.append(here)
    position = view.state.position_of(site)
    watches.append(cores.compute(() => watches_in(log, position)) else fail Refusal.busy)
  }

  found.sort_by(stopover => stopover.span.from)
  (found, watches)
}

// Whether the log has just what the track and the saved data say of its site.
spec fn Track.has_log(self, view: View, log: SiteLog) -> Bool {
  log.tag == @tag
    and is_permutation(log.visits, @visits_at(log.site))
    and is_permutation(log.doubts, @doubts_at(log.site))
    and are_posts_at(view.state, log.site, log.posts)
    and arrivals.are_all_from(view, @sites, log.site, log.elsewhere)
}

fn Track.log_at(self, view: View, site: Name) -> SiteLog {
  claim result.site == site and result.is_valid() and @has_log(view, result)

  SiteLog {
    tag: @tag,
    site,
    posts: posts_at(view, site),
    visits: @sites[site].visits.sorted_by(visit => visit.span.from),
    doubts: @sites[site].doubts.sorted(),
    elsewhere: arrivals.from_site(view, @sites, site),
  }
}

fn watches_in(log: SiteLog, position: Site) -> List<Watch> {
  log.posts.map(post => Watch {
    receiver: post.receiver,
    site: log.site,
    position,
    listening: post.listening,
    pulses: log.visits.flat_map(visit => {
      if visit.receiver == post.receiver { visit.pulses() } else { [] }
    }),
  })
}

spec fn is_post_at(state: State, site: Name, post: Post) -> Bool {
  state.receivers.row(post.receiver) == Receiver { site, is_retired: post.is_retired }
    and is_listening_of(state, post.receiver, post.listening)
}

// Whether the posts are the site's receivers, each with what it reported and what counts.
spec fn are_posts_at(state: State, site: Name, posts: [Post]) -> Bool {
  (every post in posts { is_post_at(state, site, post) })
    and every (name, receiver) in state.receivers.entries() {
      receiver.site != site or any post in posts { post.receiver == name }
    }
}

fn posts_at(view: View, site: Name) -> List<Post> {
  claim are_posts_at(view.state, site, result)

  var posts = List<Post>()
  receivers = view.state.receivers.all().to_list()
  for (name, receiver) in receivers {
    if receiver.site != site { continue }
    listening = view.listening_of(name)
    posts.push(Post { receiver: name, listening, is_retired: receiver.is_retired })
  }

  posts
}
