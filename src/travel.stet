// Estimates how long a unit takes to reach a place.
import sql { Row }

pub type Latitude = F64 where -90.0 <= it <= 90.0
pub type Longitude = F64 where -180.0 <= it <= 180.0
pub data Position is Row { latitude: Latitude, longitude: Longitude }

pub type Seconds = u32

const earth_radius_miles = 3958.8

// How much longer a trip is by road than in a straight line.
const detour_factor = 1.3

// The RAND Corporation's formula for fire apparatus, which is 0.65 minutes plus 1.7 for each mile.
const seconds_to_get_moving = 39.0
const seconds_per_mile = 102.0

pub fn seconds(from: Position, to: Position) -> Seconds {
  road_miles = great_circle_miles(from, to) * detour_factor
  estimate = seconds_to_get_moving + seconds_per_mile * road_miles
  Seconds(estimate.round().to_int() else panic("a distance on the Earth is finite"))
}

// This is Vincenty's form for a sphere. Unlike the haversine's, its rounding can't leave the domain
// of an inverse function when two places are opposite each other.
fn great_circle_miles(from: Position, to: Position) -> F64 {
  (start, end) = (from.latitude.to_radians(), to.latitude.to_radians())
  across = (to.longitude - from.longitude).to_radians()
  east = end.cos() * across.sin()
  north = start.cos() * end.sin() - start.sin() * end.cos() * across.cos()
  up = start.sin() * end.sin() + start.cos() * end.cos() * across.cos()
  earth_radius_miles * east.hypot(north).atan2(up)
}
