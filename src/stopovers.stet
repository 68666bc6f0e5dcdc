// A stopover joins a bird's visits to one site. It runs on from visit to visit until there's
// evidence that the bird went away, or it isn't heard there for over a week.
//
// A parameter named `span` is one stopover's, from its first pulse to its last.
import ./arrivals { Arrival, could_fly, could_return, first_flight }
import ./coverage { Listening, Span }
import ./names { Name }
import ./silence
import ./tags { Tag }
import ./visits { max_pause, Visit }

// The reports can't say where a bird was in a longer gap between visits, so that isn't counted.
const max_gap = 168h

pub type Ending =
  | open  // Nothing shows that the bird has gone.
  | left  // It left when it was last heard, since the receivers were listening from then on.
  | gone(Moment)  // It had gone by this time, but could have stayed until then without being heard.

// What keeps the 24 hours from a stopover's last pulse from showing that the bird left.
pub type Obstacle =
  | expiry              // The tag expires by the end of that day.
  | waiting             // No receiver has reported that far.
  | outage(List<Name>)  // These receivers missed some of it.
  | noise               // It had doubtful pulses.

pub data Stopover {
  site: Name,
  span: Span,
  visits: List<Visit>,
  offline: Duration,  // The most of `span` that any one receiver missed.
  ending: Ending,
  obstacle: Obstacle? = none,  // There's one just if `ending` is open.
  flight: Arrival?,  // Where the bird turned up next, if that was far away.
  fall: Fall? = none,  // With one, `ending` is about the tag and not the bird. See falls.stet.
}

// The site and receiver are those that heard the tag lie still.
pub data Fall { site: Name, receiver: Name, since: Moment }

// How long the bird is known to have been there.
pub fn Stopover.length(self) -> Duration { (@fall?.since else @span.to) - @span.from }

// One of a site's receivers.
pub data Post { receiver: Name, listening: Listening, is_retired: Bool }

// What's known of one tag at one site.
pub data SiteLog {
  tag: Tag,
  site: Name,
  posts: List<Post>,
  visits: List<Visit>,
  doubts: List<Moment>,
  elsewhere: List<Arrival>,
}

// Whether each list of times is in order, and no visit begins after the tag expired.
pub spec fn SiteLog.is_valid(self) -> Bool {
  (every j, later in @visits {
    later.span.from <= @tag.expires and every i in 0..j { @visits[i].span.from <= later.span.from }
  })
    and (every j, later in @doubts {
      every i in 0..j { @doubts[i] <= later }
    })
    and arrivals.are_in_order(@elsewhere)
}

// Whether the receiver was working by the end of the stopover, and isn't a retired one that never
// listened during it.
spec fn is_waited_for(post: Post, span: Span) -> Bool {
  (any each in post.listening.reported.spans { each.from <= span.to })
    and (not post.is_retired or any each in post.listening.reported.spans { each.to >= span.from })
}

// Whether each receiver that the stopover waits for was listening throughout `period`.
spec fn site_listened(log: SiteLog, span: Span, period: Span) -> Bool {
  every post in log.posts {
    if is_waited_for(post, span) {
      any each in post.listening.counted.spans { each.from <= period.from and period.to <= each.to }
    }
  }
}

// Whether the site was listening, and had no doubts over 10 minutes after the last pulse.
spec fn site_watched(log: SiteLog, span: Span, period: Span) -> Bool {
  site_listened(log, span, period) and every doubt in log.doubts {
    doubt <= span.to + 10m or doubt < period.from or period.to < doubt
  }
}

// Whether the tag had no visit here from the end of `span` to `end`, and hadn't expired by then.
spec fn stayed_away(log: SiteLog, span: Span, end: Moment) -> Bool {
  end < log.tag.expires
    and every visit in log.visits { visit.span.to <= span.to or end < visit.span.from }
}

spec fn is_silent_day(log: SiteLog, span: Span, start: Moment) -> Bool {
  span.to <= start
    and site_watched(log, span, Span { from: start, to: start + 24h })
    and stayed_away(log, span, start + 24h)
}

// Whether the tag's first visit here after the stopover begins at `start`.
spec fn is_back_at(log: SiteLog, span: Span, start: Moment) -> Bool {
  (any visit in log.visits { visit.span.to > span.to and visit.span.from == start })
    and every visit in log.visits { visit.span.to <= span.to or start <= visit.span.from }
}

// Whether the bird had time to get there, and to get back for its next visit here, if it has one.
spec fn is_flight(log: SiteLog, span: Span, arrival: Arrival) -> Bool {
  could_fly(span.to, arrival) and stayed_away(log, span, arrival.at) and every back: Moment {
    if is_back_at(log, span, back) { could_return(arrival, back) }
  }
}

spec fn was_seen_leaving(log: SiteLog, span: Span) -> Bool {
  is_silent_day(log, span, span.to) or any arrival in log.elsewhere {
    is_flight(log, span, arrival)
      and site_watched(log, span, Span { from: span.to, to: arrival.at })
  }
}

// Whether the ending says all that the evidence shows, and no more.
pub spec fn fits_evidence(log: SiteLog, span: Span, ending: Ending) -> Bool {
  match ending {
    :open => {
      (every start: Moment { not is_silent_day(log, span, start) })
        and every arrival in log.elsewhere { not is_flight(log, span, arrival) }
    }
    :left => was_seen_leaving(log, span)
    :gone(by) => {
      has_flown = any arrival in log.elsewhere {
        arrival.at == by and is_flight(log, span, arrival)
      }

      (has_flown or is_silent_day(log, span, by)) and not was_seen_leaving(log, span)
    }
  }
}

// Whether the obstacle is the first that fits the 24 hours from the end of the stopover.
spec fn is_first_obstacle(log: SiteLog, span: Span, obstacle: Obstacle) -> Bool {
  opaque

  day = Span { from: span.to, to: span.to + 24h }
  outlasts_day = day.to < log.tag.expires
  is_reported = any post in log.posts {
    is_waited_for(post, span) and any each in post.listening.reported.spans { day.to <= each.to }
  }

  match obstacle {
    :expiry => not outlasts_day
    :waiting => outlasts_day and not is_reported
    :outage(names) => outlasts_day and is_reported and names.size > 0 and every name: Name {
      names.has(name) == any post in log.posts {
        post.receiver == name
          and is_waited_for(post, span)
          and not any each in post.listening.counted.spans {
            each.from <= day.from and day.to <= each.to
          }
      }
    }
    :noise => outlasts_day and is_reported and site_listened(log, span, day)
  }
}

spec fn has_doubt_in_day(log: SiteLog, span: Span) -> Bool {
  any doubt in log.doubts { span.to + 10m < doubt <= span.to + 24h }
}

// Whether the stopover runs from the first pulse of its visits to the last.
pub spec fn Stopover.spans_its_visits(self) -> Bool {
  (every visit in @visits { @span.from <= visit.span.from and visit.span.to <= @span.to })
    and (any visit in @visits { visit.span.from == @span.from })
    and (any visit in @visits { visit.span.to == @span.to })
}

// Whether each visit but the first begins within 168 hours of the end of an earlier one.
pub spec fn Stopover.has_no_long_gap(self) -> Bool {
  opaque

  every j in 1..@visits.size {
    any i in 0..j { @visits[j].span.from - @visits[i].span.to <= 168h }
  }
}

// Whether a visit at `start` would be a new stopover.
pub spec fn Stopover.is_over_by(self, start: Moment) -> Bool {
  @span.to < start and (@ending is not :open or start - @span.to > 168h)
}

// Whether, of any two at one site, one has ended before the other begins.
pub spec fn are_apart(found: [Stopover]) -> Bool {
  every j, other in found {
    every i in 0..j {
      found[i].site != other.site
        or found[i].is_over_by(other.span.from)
        or other.is_over_by(found[i].span.from)
    }
  }
}

pub fn at_site(log: SiteLog) -> List<Stopover> {
  proved require log.is_valid()

  // A receiver going offline, or being ignored, is never taken as a bird leaving.
  claim every stopover in result { fits_evidence(log, stopover.span, stopover.ending) }

  // Each that's open says why, and noise is never blamed if there was none.
  claim every stopover in result {
    match stopover.obstacle {
      some(obstacle) => stopover.ending is :open and is_first_obstacle(log, stopover.span, obstacle)
      none => stopover.ending is not :open
    }
  }

  claim every stopover in result {
    if stopover.obstacle is some(:noise) { has_doubt_in_day(log, stopover.span) }
  }

  // Only a departure, or a gap of over a week, splits a stopover in two.
  claim every j, later in result {
    every i in 0..j { result[i].is_over_by(later.span.from) }
  }

  // A stopover never counts more than a week on end in which the bird wasn't heard.
  claim every stopover in result { stopover.has_no_long_gap() }

  // Each visit is in just one stopover.
  claim result.flat_map(stopover => stopover.visits) == log.visits
  claim every stopover in result {
    stopover.site == log.site and stopover.spans_its_visits() and stopover.fall is none
  }

  claim every stopover in result {
    if stopover.flight is some(arrival) {
      log.elsewhere.has(arrival) and is_flight(log, stopover.span, arrival)
    }
  }

  // No flight is missed, since a heading and the taking back of a fall both rest on it.
  claim every stopover in result {
    every arrival in log.elsewhere {
      if is_flight(log, stopover.span, arrival) {
        stopover.flight is some(first) and first.at <= arrival.at
      }
    }
  }

  var stopovers = List<Stopover>(), first = 0, last_heard: Moment? = none
  for i, visit in log.visits {
    invariant stopovers.flat_map(stopover => stopover.visits) == log.visits[..first]
    invariant every k in 0..i { last_heard is some(end) and log.visits[k].span.to <= end }
    invariant if last_heard is some(end) and i < log.visits.size {
      if first == i {
        end < log.visits[i].span.from
      } else {
        any k in first..i { log.visits[k].span.to == end }
      }
    }

    invariant first == log.visits.size
      or every previous in stopovers { previous.is_over_by(log.visits[first].span.from) }

    last = max(last_heard else visit.span.to, visit.span.to)
    last_heard = last
    span = Span { from: log.visits[first].span.from, to: last }
    next_visit = log.visits.get(i + 1)?.span.from
    until = next_visit else log.tag.expires  // A later silence may be the battery.
    ending = ending_of(log, span, until, next_visit)
    if ending is :open and next_visit is some(start) and start - last <= max_gap { continue }

    stopovers.push(Stopover {
      site: log.site,
      span,
      visits: log.visits[first..=i],
      offline: time_offline(log, span),
      ending,
      obstacle: if ending is :open { obstacle_to_leaving(log, span) } else { none },
      flight: first_flight(log.elsewhere, span.to, until, next_visit),
    })

    first = i + 1
  }

  stopovers
}

// Whether `next_visit` is when the next visit begins, and `until` is that or else the tag's expiry.
spec fn is_away_until(log: SiteLog, span: Span, until: Moment, next_visit: Moment?) -> Bool {
  (every end: Moment {
    end <= span.to or stayed_away(log, span, end) == (end < until)
  }) and every back: Moment { is_back_at(log, span, back) == (next_visit == back) }
}

// Decides whether the bird went away after `span`, and before `until`.
fn ending_of(log: SiteLog, span: Span, until: Moment, next_visit: Moment?) -> Ending {
  proved require log.is_valid()
  claim if is_away_until(log, span, until, next_visit) { fits_evidence(log, span, result) }
  claim result is :open or span.to < until

  flight = first_flight(log.elsewhere, span.to, until, next_visit)

  // Most pauses are too short to look into.
  if flight is none and until - span.to <= silence.length { return :open }

  // The last pulses of a bird that flies off are faint, so doubts just after them are expected.
  doubts = log.doubts[log.doubts.partition_point(doubt => doubt <= span.to + max_pause)..]
  receivers = witnesses(log, span).map(post => post.listening.counted)
  if silence.find(span.to, flight?.at else until, receivers, doubts) is some(day) {
    return if day.from == span.to { :left } else { :gone(day.from) }
  }

  arrival = flight else return :open
  journey = Span { from: span.to, to: arrival.at }
  was_watched = receivers.all(receiver => receiver.covers(journey))
    and not doubts.any(doubt => journey.has(doubt))
  if was_watched { :left } else { :gone(arrival.at) }
}

// Returns the first reason that fits, for a stopover that's open.
fn obstacle_to_leaving(log: SiteLog, span: Span) -> Obstacle {
  claim is_first_obstacle(log, span, result)
  claim if result is :noise {
    span.to + 24h < log.tag.expires
      and site_listened(log, span, Span { from: span.to, to: span.to + 24h })
  }

  day = Span { from: span.to, to: span.to + silence.length }
  if log.tag.expires <= day.to { return :expiry }

  posts = witnesses(log, span)
  if posts.all(post => post.listening.reported.first_listening(day.to) is none) { return :waiting }

  offline = posts.filter(post => not post.listening.counted.covers(day)).map(post => post.receiver)
  if offline.is_empty() { :noise } else { :outage(offline.sorted()) }
}

// The receivers that have to agree that the bird has gone. One that never heard it counts too,
// since the bird may have moved into its range while it was offline or ignored.
fn witnesses(log: SiteLog, span: Span) -> List<Post> {
  found = log.posts.filter(post => post.is_witness_of(span))
  if found.is_empty() { panic("the receiver that heard the bird was listening") }
  found
}

fn Post.is_witness_of(self, span: Span) -> Bool {
  @listening.reported.spans.any(each => each.from <= span.to)
    and (not @is_retired or @listening.reported.spans.any(each => each.to >= span.from))
}

fn time_offline(log: SiteLog, span: Span) -> Duration {
  missed = witnesses(log, span).map(post => {
    // A receiver wasn't offline before it was first set up.
    from = max(span.from, post.listening.reported.spans[0].from)
    span.to - from - post.listening.counted.time_in(span)
  })

  missed.max() else panic("there's a witness")
}
