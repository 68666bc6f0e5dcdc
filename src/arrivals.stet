// A bird that's heard far away has left, whatever the receivers at its old site were doing.
import ./names { Name }
import ./sites { Route }

// Receivers reach about 20 km, so a bird could be heard at two sites closer than this without
// moving.
pub const min_km = 40.0

const max_km_per_hour = 200.0  // With a gale behind it.

// The start of a visit at another site, and the way there.
pub data Arrival { site: Name, at: Moment, route: Route }

// Whether the arrival is 40 km away or more, and a bird last heard at `last` could have got there
// at 200 km/h, after allowing 40 km for the receivers' range.
pub spec fn could_fly(last: Moment, arrival: Arrival) -> Bool {
  hours = (arrival.at - last).float_seconds() / 3_600.0
  last < arrival.at and 40.0 <= arrival.route.km <= 40.0 + 200.0 * hours
}

// Whether a bird that left as soon as it arrived could have been back at `back`, at the same speed.
pub spec fn could_return(arrival: Arrival, back: Moment) -> Bool {
  hours = (back - arrival.at).float_seconds() / 3_600.0
  arrival.route.km <= 40.0 + 200.0 * hours
}

pub spec fn are_in_order(arrivals: [Arrival]) -> Bool {
  every j, later in arrivals {
    every i in 0..j { arrivals[i].at <= later.at }
  }
}

// Returns the first arrival before `until` that shows that a bird last heard at `last` flew away.
// `back` is when it was next heard at the site that it left. The arrivals have to be in order.
pub fn first_flight(arrivals: [Arrival], last: Moment, until: Moment, back: Moment?) -> Arrival? {
  claim if result is some(arrival) {
    arrivals.has(arrival)
      and arrival.at < until
      and could_fly(last, arrival)
      and if back is some(time) { could_return(arrival, time) }
  }

  claim if are_in_order(arrivals) {
    every other in arrivals {
      has_time = if back is some(time) { could_return(other, time) }
      if other.at < until and could_fly(last, other) and has_time {
        result is some(first) and first.at <= other.at
      }
    }
  }

  for arrival in arrivals[arrivals.partition_point(each => each.at <= last)..] {
    if arrival.at >= until { break }
    if is_flight(arrival, last, back) { return arrival }
  }

  none
}

// A journey that's too fast for a bird suggests another tag, which nobody has registered.
fn is_flight(arrival: Arrival, last: Moment, back: Moment?) -> Bool {
  km = arrival.route.km
  if back is some(time) and not is_in_reach(km, time - arrival.at) { return false }
  last < arrival.at and min_km <= km and is_in_reach(km, arrival.at - last)
}

fn is_in_reach(km: F64, time: Duration) -> Bool {
  hours = time.float_seconds() / 3_600.0
  km <= min_km + max_km_per_hour * hours
}
