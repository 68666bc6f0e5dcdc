fn route(from: (Latitude, Longitude), to: (Latitude, Longitude)) -> (F64, Int) {
  found =
    Site { latitude: from.0, longitude: from.1 }.route_to(Site { latitude: to.0, longitude: to.1 })
  (found.km.round(), found.bearing)
}

test "routes follow great circles" {
  expect route((39.0, -75.0), (38.0, -75.0)) == (111.0, 180)
  expect route((0.0, -179.5), (0.0, 179.5)) == (111.0, 270)   // Across the date line.
  expect route((35.0, 45.0), (35.0, 135.0)) == (7_872.0, 60)  // Baghdad to Osaka.
}

test "any two sites have a route, even at the poles or in one spot" (from: Site, to: Site) {
  expect 0.0 <= from.route_to(to).km <= 20_016.0
  expect from.route_to(from).km < 0.001
}
