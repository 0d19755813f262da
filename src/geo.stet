// Places on the earth, and the distances between them.

// Coordinates are exact, so that two paths either share a point or don't. Seven places is about a
// centimeter, and is what OpenStreetMap stores.
pub type Degrees = Decimal(7)

// Lengths are whole centimeters, so that they add up exactly.
pub type Centimeters = Int

pub const meter: Centimeters = 100
const earth_radius = 637_100_880.0

pub data Point { latitude: Degrees, longitude: Degrees }
  where -90 <= latitude <= 90, -180 <= longitude <= 180

// Returns none if there's no such place on the earth.
pub fn Point.of(latitude: F64, longitude: F64) -> Point? {
  north = try Degrees.from_float(latitude, :half_even)
  east = try Degrees.from_float(longitude, :half_even)
  if not (-90 <= north <= 90 and -180 <= east <= 180) { return none }
  Point { latitude: north, longitude: east }
}

// The great-circle distance, by the haversine formula.
pub fn Point.distance_to(self, other: Point) -> Centimeters {
  claim result >= 0

  across = F64(@latitude).to_radians().cos() * F64(other.latitude).to_radians().cos()
  share = haversine(other.latitude - @latitude) + across * haversine(other.longitude - @longitude)

  // Rounding can take `share` just past 1 for points on opposite sides of the earth.
  distance = 2.0 * earth_radius * min(share, 1.0).sqrt().asin()
  distance.round().to_int(low: 0) else panic("a distance on the earth is finite")
}

fn haversine(angle: Degrees) -> F64 { (F64(angle).to_radians() / 2.0).sin().powi(2) }

// The point that's this fraction of the way to `other`.
pub fn Point.toward(self, other: Point, fraction: F64) -> Point {
  require 0.0 <= fraction <= 1.0

  latitude = F64(@latitude) + fraction * F64(other.latitude - @latitude)
  longitude = F64(@longitude) + fraction * F64(other.longitude - @longitude)
  Point.of(latitude, longitude) else panic("a point between two others is on the earth")
}

// What fraction of the way from `from` to `to` this lies beside. It's below 0 or over 1 if it lies
// beyond them. The earth is taken to be flat around this point.
pub fn Point.fraction_along(self, from: Point, to: Point) -> F64 {
  if from == to { return 0.0 }
  shrink = F64(@latitude).to_radians().cos()
  (east, north) = (F64(to.longitude - from.longitude) * shrink, F64(to.latitude - from.latitude))
  along = F64(@longitude - from.longitude) * shrink * east + F64(@latitude - from.latitude) * north
  along / (east * east + north * north)
}

// The distance to the nearest point of the straight line from `from` to `to`, if that's near enough
// for the earth to be flat.
pub fn Point.distance_to_line(self, from: Point, to: Point) -> Centimeters {
  fraction = @fraction_along(from, to).clamp(0.0, 1.0)
  north = F64(from.latitude - @latitude) + fraction * F64(to.latitude - from.latitude)
  east = F64(from.longitude - @longitude) + fraction * F64(to.longitude - from.longitude)
  across = east * F64(@latitude).to_radians().cos()
  distance = earth_radius * (north * north + across * across).sqrt().to_radians()
  distance.round().to_int(low: 0) else panic("a distance on the earth is finite")
}

// To about a meter, in the form that map sites take.
pub fn Point.text(self) -> Text { "{F64(@latitude).to_fixed(5)},{F64(@longitude).to_fixed(5)}" }

test "a degree of longitude shrinks toward the pole" {
  origin = Point { latitude: 52, longitude: 5 }
  expect origin.distance_to(Point { latitude: 53, longitude: 5 }) / meter == 111_195
  expect origin.distance_to(Point { latitude: 52, longitude: 6 }) / meter == 68_457
  expect origin.distance_to(Point { latitude: -52, longitude: -175 }) / (1000 * meter) == 20_015
}

test "a point has to be on the earth" {
  expect Point.of(52.1234567, -5.0)?.text() == "52.12346,-5.00000"
  expect Point.of(each(90.001, -1e300, F64.infinity()), 5.0) is none
  expect Point.of(52.0, 180.001) is none
}

test "any two points have a distance, and points between them" (a: Point, b: Point) {
  expect a.distance_to(b) == b.distance_to(a)
  expect a.toward(b, 0.0) == a and a.toward(b, 1.0) == b
}
