// A stopover is a bird's whole stay at a site. It runs on from visit to visit until there's
// evidence that the bird went away, or it isn't heard there for over a week.
import ./arrivals { Arrival, could_fly, could_return, first_flight }
import ./coverage { Listening, Span }
import ./names { Name }
import ./silence
import ./tags { Tag }
import ./visits { max_pause, Visit }

// The reports can't say where a bird was in a longer gap between visits, so that isn't counted.
const max_gap = 168h

pub type Ending =
  | open  // Nothing shows that the bird has gone.
  | left  // It left when it was last heard, since the receivers were listening from then on.
  | gone(Moment)  // It had gone by this time, but could have stayed until then without being heard.

// What keeps the 24 hours from a stopover's last pulse from showing that the bird left.
pub type Obstacle =
  | expiry              // The tag expires by the end of that day.
  | waiting             // No receiver has reported that far.
  | outage(List<Name>)  // These receivers missed some of it.
  | noise               // It had doubtful pulses.

pub data Stopover {
  site: Name,
  span: Span,
  visits: List<Visit>,
  offline: Duration,  // The most of `span` that any one receiver missed.
  ending: Ending,
  obstacle: Obstacle? = none,  // There's one just if `ending` is open.
  flight: Arrival?,  // Where the bird turned up next, if that was far away.
  fall: Fall? = none,  // With one, `ending` is about the tag and not the bird. See falls.stet.
}

// The site and receiver are those that heard the tag lie still.
pub data Fall { site: Name, receiver: Name, since: Moment }

// How long the bird is known to have been there.
pub fn Stopover.length(self) -> Duration { (@fall?.since else @span.to) - @span.from }

// One of a site's receivers.
pub data Post { receiver: Name, listening: Listening, is_retired: Bool }

// What's known of one tag at one site.
pub data SiteLog {
  tag: Tag,
  site: Name,
  posts: List<Post>,
  visits: List<Visit>,
  doubts: List<Moment>,
  elsewhere: List<Arrival>,
}

// Whether each list of times is in order, and no visit begins after the tag expired.
pub spec fn SiteLog.is_valid(self) -> Bool {
  (every j, later in @visits {
    later.span.from <= @tag.expires and every i in 0..j { @visits[i].span.from <= later.span.from }
  })
    and (every j, later in @doubts {
      every i in 0..j { @doubts[i] <= later }
    })
    and arrivals.are_in_order(@elsewhere)
}

// Whether the site was listening throughout `span`. That takes every receiver that was working by
// the end of the stay, except for a retired one that never listened during it.
spec fn site_listened(log: SiteLog, stay: Span, span: Span) -> Bool {
  every post in log.posts {
    spans = post.listening.reported.spans
    had_begun = any each in spans { each.from <= stay.to }
    was_in_service = not post.is_retired or any each in spans { each.to >= stay.from }
    if had_begun and was_in_service {
      any each in post.listening.counted.spans { each.from <= span.from and span.to <= each.to }
    }
  }
}

// Whether the site was listening, and had no doubts after the stay's first 10 minutes of silence.
spec fn site_watched(log: SiteLog, stay: Span, span: Span) -> Bool {
  site_listened(log, stay, span) and every doubt in log.doubts {
    doubt <= stay.to + 10m or doubt < span.from or span.to < doubt
  }
}

// Whether the tag had no visit here from the end of the stay to `end`, and hadn't expired by then.
spec fn stayed_away(log: SiteLog, stay: Span, end: Moment) -> Bool {
  end < log.tag.expires
    and every visit in log.visits { visit.span.to <= stay.to or end < visit.span.from }
}

spec fn is_silent_day(log: SiteLog, stay: Span, start: Moment) -> Bool {
  stay.to <= start
    and site_watched(log, stay, Span { from: start, to: start + 24h })
    and stayed_away(log, stay, start + 24h)
}

// Whether the tag's first visit here after the stay begins at `start`.
spec fn is_back_at(log: SiteLog, stay: Span, start: Moment) -> Bool {
  (any visit in log.visits { visit.span.to > stay.to and visit.span.from == start })
    and every visit in log.visits { visit.span.to <= stay.to or start <= visit.span.from }
}

// Whether the bird had time to get there, and to get back for its next visit here, if it has one.
spec fn is_flight(log: SiteLog, stay: Span, arrival: Arrival) -> Bool {
  could_fly(stay.to, arrival) and stayed_away(log, stay, arrival.at) and every back: Moment {
    if is_back_at(log, stay, back) { could_return(arrival, back) }
  }
}

spec fn was_seen_leaving(log: SiteLog, stay: Span) -> Bool {
  is_silent_day(log, stay, stay.to) or any arrival in log.elsewhere {
    is_flight(log, stay, arrival)
      and site_watched(log, stay, Span { from: stay.to, to: arrival.at })
  }
}

// Whether the ending says all that the evidence shows, and no more.
pub spec fn fits_evidence(log: SiteLog, stay: Span, ending: Ending) -> Bool {
  match ending {
    :open => {
      (every start: Moment { not is_silent_day(log, stay, start) })
        and every arrival in log.elsewhere { not is_flight(log, stay, arrival) }
    }
    :left => was_seen_leaving(log, stay)
    :gone(by) => {
      has_flown = any arrival in log.elsewhere {
        arrival.at == by and is_flight(log, stay, arrival)
      }

      (has_flown or is_silent_day(log, stay, by)) and not was_seen_leaving(log, stay)
    }
  }
}

spec fn is_waited_for(post: Post, stay: Span) -> Bool {
  (any each in post.listening.reported.spans { each.from <= stay.to })
    and (not post.is_retired or any each in post.listening.reported.spans { each.to >= stay.from })
}

// Whether the obstacle is the first that fits the 24 hours from the end of the stay.
spec fn is_first_obstacle(log: SiteLog, stay: Span, obstacle: Obstacle) -> Bool {
  opaque

  day = Span { from: stay.to, to: stay.to + 24h }
  outlasts_day = day.to < log.tag.expires
  is_reported = any post in log.posts {
    is_waited_for(post, stay) and any each in post.listening.reported.spans { day.to <= each.to }
  }

  match obstacle {
    :expiry => not outlasts_day
    :waiting => outlasts_day and not is_reported
    :outage(names) => outlasts_day and is_reported and names.size > 0 and every name: Name {
      names.has(name) == any post in log.posts {
        post.receiver == name
          and is_waited_for(post, stay)
          and not any each in post.listening.counted.spans {
            each.from <= day.from and day.to <= each.to
          }
      }
    }
    :noise => outlasts_day and is_reported and site_listened(log, stay, day)
  }
}

spec fn has_doubt_in_day(log: SiteLog, stay: Span) -> Bool {
  any doubt in log.doubts { stay.to + 10m < doubt <= stay.to + 24h }
}

// Whether the stopover runs from the first pulse of its visits to the last.
pub spec fn Stopover.spans_its_visits(self) -> Bool {
  (every visit in @visits { @span.from <= visit.span.from and visit.span.to <= @span.to })
    and (any visit in @visits { visit.span.from == @span.from })
    and (any visit in @visits { visit.span.to == @span.to })
}

// Whether each visit but the first begins within 168 hours of the end of an earlier one.
pub spec fn Stopover.has_no_long_gap(self) -> Bool {
  opaque

  every j in 1..@visits.size {
    any i in 0..j { @visits[j].span.from - @visits[i].span.to <= 168h }
  }
}

// Whether a visit at `start` would be a new stopover.
pub spec fn Stopover.is_over_by(self, start: Moment) -> Bool {
  @span.to < start and (@ending is not :open or start - @span.to > 168h)
}

// Whether, of any two at one site, one has ended before the other begins.
pub spec fn are_apart(found: [Stopover]) -> Bool {
  every j, other in found {
    every i in 0..j {
      found[i].site != other.site
        or found[i].is_over_by(other.span.from)
        or other.is_over_by(found[i].span.from)
    }
  }
}

pub fn at_site(log: SiteLog) -> List<Stopover> {
  proved require log.is_valid()

  // A receiver going offline, or being ignored, is never taken as a bird leaving.
  claim every stopover in result { fits_evidence(log, stopover.span, stopover.ending) }

  // Each that's open says why, and noise is never blamed if there was none.
  claim every stopover in result {
    match stopover.obstacle {
      some(obstacle) => stopover.ending is :open and is_first_obstacle(log, stopover.span, obstacle)
      none => stopover.ending is not :open
    }
  }

  claim every stopover in result {
    if stopover.obstacle is some(:noise) { has_doubt_in_day(log, stopover.span) }
  }

  // Only a departure, or a gap of over a week, splits a stay in two.
  claim every j, later in result {
    every i in 0..j { result[i].is_over_by(later.span.from) }
  }

  // A stay never counts more than a week on end in which the bird wasn't heard.
  claim every stopover in result { stopover.has_no_long_gap() }

  // Each visit is in just one stopover.
  claim result.flat_map(stopover => stopover.visits) == log.visits
  claim every stopover in result {
    stopover.site == log.site and stopover.spans_its_visits() and stopover.fall is none
  }

  claim every stopover in result {
    if stopover.flight is some(arrival) {
      log.elsewhere.has(arrival) and is_flight(log, stopover.span, arrival)
    }
  }

  // No flight is missed, since a heading and the taking back of a fall both rest on it.
  claim every stopover in result {
    every arrival in log.elsewhere {
      if is_flight(log, stopover.span, arrival) {
        stopover.flight is some(first) and first.at <= arrival.at
      }
    }
  }

  var stopovers = List<Stopover>(), first = 0, last_heard: Moment? = none
  for i, visit in log.visits {
    invariant stopovers.flat_map(stopover => stopover.visits) == log.visits[..first]
    invariant every k in 0..i { last_heard is some(end) and log.visits[k].span.to <= end }
    invariant if last_heard is some(end) and i < log.visits.size {
      if first == i {
        end < log.visits[i].span.from
      } else {
        any k in first..i { log.visits[k].span.to == end }
      }
    }

    invariant first == log.visits.size
      or every previous in stopovers { previous.is_over_by(log.visits[first].span.from) }

    last = max(last_heard else visit.span.to, visit.span.to)
    last_heard = last
    span = Span { from: log.visits[first].span.from, to: last }
    next_visit = log.visits.get(i + 1)?.span.from
    until = next_visit else log.tag.expires  // A later silence may be the battery.
    ending = ending_of(log, span, until, next_visit)
    if ending is :open and next_visit is some(start) and start - last <= max_gap { continue }

    stopovers.push(Stopover {
      site: log.site,
      span,
      visits: log.visits[first..=i],
      offline: time_offline(log, span),
      ending,
      obstacle: if ending is :open { obstacle_to_leaving(log, span) } else { none },
      flight: first_flight(log.elsewhere, span.to, until, next_visit),
    })

    first = i + 1
  }

  stopovers
}

// Whether `next_visit` is when the next visit begins, and `until` is that or else the tag's expiry.
spec fn is_away_until(log: SiteLog, stay: Span, until: Moment, next_visit: Moment?) -> Bool {
  (every end: Moment {
    end <= stay.to or stayed_away(log, stay, end) == (end < until)
  }) and every back: Moment { is_back_at(log, stay, back) == (next_visit == back) }
}

// Decides whether the bird went away after `stay`, and before `until`.
fn ending_of(log: SiteLog, stay: Span, until: Moment, next_visit: Moment?) -> Ending {
  proved require log.is_valid()
  claim if is_away_until(log, stay, until, next_visit) { fits_evidence(log, stay, result) }
  claim result is :open or stay.to < until

  flight = first_flight(log.elsewhere, stay.to, until, next_visit)

  // Most pauses are too short to look into.
  if flight is none and until - stay.to <= silence.length { return :open }

  // The last pulses of a bird that flies off are faint, so doubts just after the stay are expected.
  doubts = log.doubts[log.doubts.partition_point(doubt => doubt <= stay.to + max_pause)..]
  receivers = witnesses(log, stay).map(post => post.listening.counted)
  if silence.find(stay.to, flight?.at else until, receivers, doubts) is some(day) {
    return if day.from == stay.to { :left } else { :gone(day.from) }
  }

  arrival = flight else return :open
  journey = Span { from: stay.to, to: arrival.at }
  was_watched = receivers.all(receiver => receiver.covers(journey))
    and not doubts.any(doubt => journey.has(doubt))
  if was_watched { :left } else { :gone(arrival.at) }
}

// Returns the first reason that fits, for a stay that's open.
fn obstacle_to_leaving(log: SiteLog, stay: Span) -> Obstacle {
  claim is_first_obstacle(log, stay, result)
  claim if result is :noise {
    stay.to + 24h < log.tag.expires
      and site_listened(log, stay, Span { from: stay.to, to: stay.to + 24h })
  }

  day = Span { from: stay.to, to: stay.to + silence.length }
  if log.tag.expires <= day.to { return :expiry }

  posts = witnesses(log, stay)
  if posts.all(post => post.listening.reported.first_listening(day.to) is none) { return :waiting }

  offline = posts.filter(post => not post.listening.counted.covers(day)).map(post => post.receiver)
  if offline.is_empty() { :noise } else { :outage(offline.sorted()) }
}

// The receivers that have to agree that the bird has gone. One that never heard it counts too,
// since the bird may have moved into its range while it was offline or ignored.
fn witnesses(log: SiteLog, stay: Span) -> List<Post> {
  found = log.posts.filter(post => post.is_witness_of(stay))
  if found.is_empty() { panic("the receiver that heard the bird was listening") }
  found
}

fn Post.is_witness_of(self, stay: Span) -> Bool {
  @listening.reported.spans.any(span => span.from <= stay.to)
    and (not @is_retired or @listening.reported.spans.any(span => span.to >= stay.from))
}

fn time_offline(log: SiteLog, stay: Span) -> Duration {
  missed = witnesses(log, stay).map(post => {
    // A receiver wasn't offline before it was first set up.
    from = max(stay.from, post.listening.reported.spans[0].from)
    stay.to - from - post.listening.counted.time_in(stay)
  })

  missed.max() else panic("there's a witness")
}
