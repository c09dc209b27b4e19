// What the trips to a site say about its drive time.
import ./units { Minutes }

// The times of an order's latest trips, in the order that they were heard.
pub type TripTimes = List<Minutes> where it.size <= 3

// Returns a trip's time to the nearest minute, or none if that's less than 1.
pub fn to_minutes(took: Duration) -> Minutes? {
  claim (result is none) == (took < 30s)
  claim if result is some(minutes) {
    1m * minutes - 30s <= took and (took < 1m * minutes + 30s or minutes == 1440)
  }

  Minutes.of((min(took, 24h) + 30s) / 1m)
}

// Returns the only time, the shorter of two, or the middle one of three.
pub fn typical(times: TripTimes) -> Minutes {
  require not times.is_empty()
  claim times.has(result)
  claim times.count(time => time >= result) >= min(times.size, 2)
  claim times.count(time => time <= result) >= times.size - 1

  times.sorted()[(times.size - 1) / 2]
}

test "a trip is rounded to the nearest minute, halves up, and to a day at most" {
  expect to_minutes(each(-1h, -31s, 0s, 29_999ms)) is none
  expect to_minutes(each(30s, 89_999ms)) == 1 and to_minutes(90s) == 2
  expect to_minutes(each(24h - 30s, 24h + 30s, 1000h)) == 1440
}
