// A bird that's heard far away has left, whatever the receivers at its old site were doing. This
// says which visits to other sites are arrivals, and which of those arrivals are flights.
import ./coverage { Span }
import ./names { Name }
import ./sites { Route }
import ./views { View }
import ./visits { Heard, Visit }

// Receivers reach about 20 km, so a bird could be heard at two sites closer than this without
// moving.
pub const min_km = 40.0

const max_km_per_hour = 200.0  // With a gale behind it.

// The start of a visit at another site, and the way there.
pub data Arrival { site: Name, at: Moment, route: Route }

pub spec fn are_in_order(arrivals: [Arrival]) -> Bool {
  every j, later in arrivals {
    every i in 0..j { arrivals[i].at <= later.at }
  }
}

// ## Which visits are arrivals

// Whether the visit at `i` and the one before it count as one for flights, because their receiver
// listened for 10 minutes or less between them. `heard` is in the order that Heard describes.
spec fn runs_on(view: View, heard: [Visit], i: Int) -> Bool {
  0 < i < heard.size
    and heard[i - 1].receiver == heard[i].receiver
    and heard[i - 1].span.to <= heard[i].span.from
    and view.time_listened(heard[i].receiver, Span {
      from: heard[i - 1].span.to,
      to: heard[i].span.from,
    }) <= 10m
}

// Whether `at` is between two visits that count as one.
spec fn runs_on_through(view: View, heard: [Visit], at: Moment) -> Bool {
  any i in 1..heard.size {
    runs_on(view, heard, i) and heard[i - 1].span.to <= at <= heard[i].span.from
  }
}

// Whether the visit at `i` of those at `site` is a new one, and doesn't begin while the tag's
// signal runs on across an outage at `origin`.
spec fn arrives(view: View, sites: Map<Name, Heard>, origin: Name, site: Name, i: Int) -> Bool {
  there = visits.at_site(sites, site)
  site != origin
    and 0 <= i < there.size
    and not runs_on(view, there, i)
    and not runs_on_through(view, visits.at_site(sites, origin), there[i].span.from)
}

// Whether the arrival is the start of such a visit, with the way there.
spec fn is_arrival(view: View, sites: Map<Name, Heard>, origin: Name, arrival: Arrival) -> Bool {
  (any i, visit in visits.at_site(sites, arrival.site) {
    visit.span.from == arrival.at and arrives(view, sites, origin, arrival.site, i)
  })
    and view.state.sites.row(origin) is some(from)
    and view.state.sites.row(arrival.site) is some(to)
    and identical(arrival.route, from.route_to(to))
}

spec fn lists_each(
  view: View,
  sites: Map<Name, Heard>,
  origin: Name,
  site: Name,
  found: [Arrival],
) -> Bool {
  every i, visit in visits.at_site(sites, site) {
    if arrives(view, sites, origin, site, i) {
      any arrival in found { arrival.site == site and arrival.at == visit.span.from }
    }
  }
}

// Whether `found` has each arrival, and nothing else.
pub spec fn are_all_from(
  view: View,
  sites: Map<Name, Heard>,
  origin: Name,
  found: [Arrival],
) -> Bool {
  (every arrival in found { is_arrival(view, sites, origin, arrival) })
    and every site, _ in sites { lists_each(view, sites, origin, site, found) }
}

// Returns the tag's arrivals at every site but `origin`, in order of time. `sites` has all that was
// heard of it.
pub fn from_site(view: View, sites: Map<Name, Heard>, origin: Name) -> List<Arrival> {
  claim are_in_order(result)

  // A signal that runs on across an outage or ignored time is never a new arrival.
  claim are_all_from(view, sites, origin, result)

  bridged = bridges(view, sites[origin].visits)
  var arrivals = List<Arrival>()
  for site, heard in sites {
    invariant every arrival in arrivals { is_arrival(view, sites, origin, arrival) }
    invariant every other, _ in sites {
      _rest.has(other) or lists_each(view, sites, origin, other, arrivals)
    }

    if site == origin { continue }
    route = view.state.position_of(origin).route_to(view.state.position_of(site))
    starts = new_starts(view, heard.visits).filter(at => not bridged.any(gap => gap.has(at)))
    arrivals.append(starts.map(at => Arrival { site, at, route }))
  }

  // Of two at the same time, the nearer site's comes first, whichever receivers heard them. So the
  // second sort has to be stable, and leave its ties in the first's order. One sort by all three
  // would do the same, but the proof of the order doesn't go through with a float in its key.
  arrivals.sort_by(arrival => (arrival.route.km, arrival.site[..]))
  arrivals.sorted_by(arrival => arrival.at)
}

// Returns the gaps between visits that count as one.
fn bridges(view: View, heard: [Visit]) -> List<Span> {
  claim every at: Moment {
    result.any(gap => gap.has(at)) == runs_on_through(view, heard, at)
  }

  var gaps = List<Span>()
  for i in 0..heard.size {
    if bridge_to(view, heard, i) is some(gap) { gaps.push(gap) }
  }

  gaps
}

// Returns the start of each visit that doesn't run on from the one before.
fn new_starts(view: View, heard: [Visit]) -> List<Moment> {
  claim every at: Moment {
    result.has(at)
      == any i, visit in heard { visit.span.from == at and not runs_on(view, heard, i) }
  }

  var starts = List<Moment>()
  for i, visit in heard {
    if bridge_to(view, heard, i) is none { starts.push(visit.span.from) }
  }

  starts
}

// Returns the time between the visit at `i` and the one before it, if they count as one.
fn bridge_to(view: View, heard: [Visit], i: Size) -> Span? {
  require i < heard.size
  claim (result is not none) == runs_on(view, heard, i)
  claim if result is some(gap) {
    gap.from == heard[i - 1].span.to and gap.to == heard[i].span.from
  }

  if i == 0 or heard[i - 1].receiver != heard[i].receiver { return none }
  gap = Span { from: heard[i - 1].span.to, to: heard[i].span.from }
  if view.time_listened(heard[i].receiver, gap) <= visits.max_pause { gap } else { none }
}

// ## Which arrivals are flights

// Whether the arrival is 40 km away or more, and a bird last heard at `last` could have got there
// at 200 km/h, after allowing 40 km for the receivers' range.
pub spec fn could_fly(last: Moment, arrival: Arrival) -> Bool {
  hours = (arrival.at - last).float_seconds() / 3_600.0
  last < arrival.at and 40.0 <= arrival.route.km <= 40.0 + 200.0 * hours
}

// Whether a bird that left as soon as it arrived could have been back at `back`, at the same speed.
pub spec fn could_return(arrival: Arrival, back: Moment) -> Bool {
  hours = (back - arrival.at).float_seconds() / 3_600.0
  arrival.route.km <= 40.0 + 200.0 * hours
}

// Returns the first arrival before `until` that shows that a bird last heard at `last` flew away.
// `back` is when it was next heard at the site that it left. The arrivals have to be in order.
pub fn first_flight(arrivals: [Arrival], last: Moment, until: Moment, back: Moment?) -> Arrival? {
  claim if result is some(arrival) {
    arrivals.has(arrival)
      and arrival.at < until
      and could_fly(last, arrival)
      and if back is some(time) { could_return(arrival, time) }
  }

  claim if are_in_order(arrivals) {
    every other in arrivals {
      has_time = if back is some(time) { could_return(other, time) }
      if other.at < until and could_fly(last, other) and has_time {
        result is some(first) and first.at <= other.at
      }
    }
  }

  for arrival in arrivals[arrivals.partition_point(each => each.at <= last)..] {
    if arrival.at >= until { break }
    if is_flight(arrival, last, back) { return arrival }
  }

  none
}

// A journey that's too fast for a bird suggests another tag, which nobody has registered.
fn is_flight(arrival: Arrival, last: Moment, back: Moment?) -> Bool {
  km = arrival.route.km
  if back is some(time) and not is_in_reach(km, time - arrival.at) { return false }
  last < arrival.at and min_km <= km and is_in_reach(km, arrival.at - last)
}

fn is_in_reach(km: F64, time: Duration) -> Bool {
  hours = time.float_seconds() / 3_600.0
  km <= min_km + max_km_per_hour * hours
}
