// Where receivers stand.
import ./names { Name }

// In degrees, with north and east positive.
pub type Latitude = F64 where -90.0 <= it <= 90.0
pub type Longitude = F64 where -180.0 <= it <= 180.0

// A place where birds stop over. A bird that moves between a site's receivers hasn't left it.
pub data Site { latitude: Latitude, longitude: Longitude }

// Departures from a site wait for all of its receivers, so one that's gone for good is retired.
pub data Receiver { site: Name, is_retired: Bool = false }
