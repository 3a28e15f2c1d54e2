// Places on the map, and the distances between them.
import json { Json }

const earth_radius_metres = 6_371_000.0

pub type Latitude = F64 where -90.0 <= it <= 90.0, "must be from -90 to 90"
pub type Longitude = F64 where -180.0 <= it <= 180.0, "must be from -180 to 180"
pub data Location is Json { latitude: Latitude, longitude: Longitude }

// Unlike `==`, this tells 0 from -0, so a proof knows that every distance is the same too.
pub fn Location.is_same(self, other: Location) -> Bool {
  claim result == identical(self, other)

  @latitude.bits() == other.latitude.bits() and @longitude.bits() == other.longitude.bits()
}

// The distance as the crow flies, by the haversine formula.
pub fn Location.metres_to(self, other: Location) -> Int {
  north = ((other.latitude - @latitude).to_radians() / 2.0).sin()
  east = ((other.longitude - @longitude).to_radians() / 2.0).sin()
  narrowing = @latitude.to_radians().cos() * other.latitude.to_radians().cos()

  // Rounding can take this just past 1 for places on opposite sides of the earth.
  half_chord = (north * north + narrowing * east * east).sqrt().clamp(0.0, 1.0)
  metres = 2.0 * earth_radius_metres * half_chord.asin()
  metres.round().to_int() else panic("a distance on earth is finite")
}

test "known distances" {
  paris = Location { latitude: 48.8566, longitude: 2.3522 }
  rennes = Location { latitude: 48.1173, longitude: -1.6778 }
  expect paris.metres_to(rennes) / 1000 == 308

  north_pole = Location { latitude: 90.0, longitude: 0.0 }
  expect north_pole.metres_to(Location { latitude: -90.0, longitude: 0.0 }) == 20_015_087
}

test "a distance is the same both ways" (a: Location, b: Location) {
  expect a.metres_to(b) == b.metres_to(a)
  expect a.metres_to(a) == 0
}

// The proofs take `metres_to` as what distance means, so this checks it by another formula.
test "a distance agrees with the angle between the two places" (a: Location, b: Location) {
  (north_a, north_b) = (a.latitude.to_radians(), b.latitude.to_radians())
  east = (b.longitude - a.longitude).to_radians()
  across = north_b.cos() * east.sin()
  along = north_a.cos() * north_b.sin() - north_a.sin() * north_b.cos() * east.cos()
  cosine = north_a.sin() * north_b.sin() + north_a.cos() * north_b.cos() * east.cos()
  angle = (across * across + along * along).sqrt().atan2(cosine)
  expect (F64(a.metres_to(b)) - 6_371_000.0 * angle).abs() <= 1.0
}
