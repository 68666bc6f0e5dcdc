// A stopover is a bird's whole stay at a site. It runs on from visit to visit until there's
// evidence that the bird went away.
import ./arrivals { Arrival, first_flight }
import ./coverage { Coverage, Span }
import ./names { Name }
import ./silence
import ./tags { Tag }
import ./visits { max_pause, Visit }

pub type Ending =
  | open  // Nothing shows that the bird has gone.
  | left  // It left when it was last heard, since the receivers were listening from then on.
  | gone(Moment)  // It had gone by this time, but could have stayed until then without being heard.

pub data Stopover {
  site: Name,
  span: Span,
  visits: List<Visit>,
  offline: Duration,  // The most of `span` that any one receiver missed.
  ending: Ending,
  flight: Arrival?,    // Where the bird turned up next, if that was far away.
  fall: Fall? = none,  // With one, `ending` is about the tag and not the bird. See falls.stet.
}

// The site and receiver are those that heard the tag lie still.
pub data Fall { site: Name, receiver: Name, since: Moment }

// How long the bird is known to have been there.
pub fn Stopover.length(self) -> Duration { (@fall?.since else @span.to) - @span.from }

// One of a site's receivers.
pub data Post { receiver: Name, coverage: Coverage, is_retired: Bool }

// What's known of one tag at one site. Each list of times is in order.
pub data SiteLog {
  tag: Tag,
  site: Name,
  posts: List<Post>,
  visits: List<Visit>,
  doubts: List<Moment>,
  elsewhere: List<Arrival>,
}

// Whether the site was listening throughout `span`. That takes every receiver that was working by
// the end of the stay, except for a retired one that never listened during it.
spec fn site_listened(log: SiteLog, stay: Span, span: Span) -> Bool {
  every post in log.posts {
    spans = post.coverage.spans
    had_begun = any each in spans { each.from <= stay.to }
    was_in_service = not post.is_retired or any each in spans { each.to >= stay.from }
    if had_begun and was_in_service {
      any each in spans { each.from <= span.from and span.to <= each.to }
    }
  }
}

spec fn is_heard_far_away(log: SiteLog, stay: Span, at: Moment) -> Bool {
  at > stay.to and any arrival in log.elsewhere { arrival.at == at and arrival.route.km >= 40.0 }
}

spec fn has_evidence(log: SiteLog, stay: Span, ending: Ending) -> Bool {
  match ending {
    :open => true
    :left => {
      site_listened(log, stay, Span { from: stay.to, to: stay.to + 24h })
        or any arrival in log.elsewhere {
          is_heard_far_away(log, stay, arrival.at)
            and site_listened(log, stay, Span { from: stay.to, to: arrival.at })
        }
    }
    :gone(by) => {
      is_heard_far_away(log, stay, by)
        or (by > stay.to and site_listened(log, stay, Span { from: by, to: by + 24h }))
    }
  }
}

pub fn at_site(log: SiteLog) -> List<Stopover> {
  // A receiver going offline is never taken as a bird leaving, and never splits a stay in two.
  claim every stopover in result { has_evidence(log, stopover.span, stopover.ending) }
  claim every i in 1..result.size { result[i - 1].ending is not :open }

  var stopovers = List<Stopover>(), first = 0, last_heard: Moment? = none
  for i, visit in log.visits {
    last = max(last_heard else visit.span.to, visit.span.to)
    last_heard = last
    span = Span { from: log.visits[first].span.from, to: last }
    next_visit = log.visits.get(i + 1)?.span.from
    until = next_visit else log.tag.expires  // A later silence may be the battery.
    ending = ending_of(log, span, until)
    if ending is :open and next_visit is not none { continue }

    stopovers.push(Stopover {
      site: log.site,
      span,
      visits: log.visits[first..=i],
      offline: time_offline(log, span),
      ending,
      flight: first_flight(log.elsewhere, span.to, until),
    })

    first = i + 1
  }

  stopovers
}

// Decides whether the bird went away after `stay`, and before `until`.
fn ending_of(log: SiteLog, stay: Span, until: Moment) -> Ending {
  claim has_evidence(log, stay, result)

  flight = first_flight(log.elsewhere, stay.to, until)

  // Most pauses are too short to look into.
  if flight is none and until - stay.to <= silence.length { return :open }

  // The last pulses of a bird that flies off are faint, so doubts just after the stay are expected.
  doubts = log.doubts[log.doubts.partition_point(doubt => doubt <= stay.to + max_pause)..]
  receivers = witnesses(log, stay)
  if silence.find(stay.to, flight?.at else until, receivers, doubts) is some(day) {
    return if day.from == stay.to { :left } else { :gone(day.from) }
  }

  arrival = flight else return :open
  journey = Span { from: stay.to, to: arrival.at }
  was_watched = receivers.all(receiver => receiver.covers(journey))
    and not doubts.any(doubt => journey.has(doubt))
  if was_watched { :left } else { :gone(arrival.at) }
}

// The receivers that have to agree that the bird has gone. One that never heard it counts too,
// since the bird may have moved into its range while it was offline.
fn witnesses(log: SiteLog, stay: Span) -> List<Coverage> {
  found = log.posts.filter(post => post.is_witness_of(stay)).map(post => post.coverage)
  if found.is_empty() { panic("the receiver that heard the bird was listening") }
  found
}

fn Post.is_witness_of(self, stay: Span) -> Bool {
  @coverage.spans.any(span => span.from <= stay.to)
    and (not @is_retired or @coverage.spans.any(span => span.to >= stay.from))
}

fn time_offline(log: SiteLog, stay: Span) -> Duration {
  missed = witnesses(log, stay).map(coverage => {
    // A receiver wasn't offline before it was first set up.
    from = max(stay.from, coverage.spans[0].from)
    stay.to - from - coverage.time_in(stay)
  })

  missed.max() else panic("there's a witness")
}
