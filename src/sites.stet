// Where receivers stand.
import ./names { Name }
import ./pulses { Bearing }

// In degrees, with north and east positive.
pub type Latitude = F64 where -90.0 <= it <= 90.0
pub type Longitude = F64 where -180.0 <= it <= 180.0

// A place where birds stop over. A bird that moves between a site's receivers hasn't left it.
pub data Site { latitude: Latitude, longitude: Longitude }

// Departures from a site wait for all of its receivers, so one that's gone for good is retired.
pub data Receiver { site: Name, is_retired: Bool = false }

const earth_radius_km = 6_371.0

// The shortest way from one site to another. `bearing` is the one that it sets off on.
pub data Route { km: F64, bearing: Bearing }

pub fn Site.route_to(self, other: Site) -> Route {
  (from, to) = (@latitude.to_radians(), other.latitude.to_radians())
  across = (other.longitude - @longitude).to_radians()

  // The other site's place on a unit sphere, as seen from this one.
  east = to.cos() * across.sin()
  north = from.cos() * to.sin() - from.sin() * to.cos() * across.cos()
  up = from.sin() * to.sin() + from.cos() * to.cos() * across.cos()

  Route { km: earth_radius_km * east.hypot(north).atan2(up), bearing: bearing_of(east, north) }
}

pub fn bearing_of(east: F64, north: F64) -> Bearing {
  degrees = east.atan2(north).to_degrees().round().to_int(-180, 180) else panic("they're numbers")
  degrees.floor_mod(360)
}
