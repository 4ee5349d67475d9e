// Pairs of cameras whose distance suggests a mistake in the files.
import ./cameras { Cameras }
import ./input { Mistake, Point }
import ./stations
import ./survey { History }

const longest_move_meters = 50_000.0
pub const facing_meters = 50.0
const widest_station_meters = 100.0

// Two cameras, in order of name, and the distance between them.
pub data Pair { first: Text, second: Text, meters: F64 }

// This is to the micrometer, so that the error in a coordinate's decimals doesn't break a tie, or
// take a distance past a limit that it just meets.
fn meters_apart(one: Point, other: Point) -> F64 { (one.distance(other) * 1e6).round() / 1e6 }

spec fn are_far_apart(one: Point, other: Point) -> Bool { meters_apart(one, other) > 50_000.0 }

pub spec fn was_seen_far_apart(history: History, cameras: Cameras) -> Bool {
  any first, _ in history {
    any second, _ in history {
      first < second
        and cameras.get(first) is some(one)
        and cameras.get(second) is some(other)
        and are_far_apart(one.position, other.position)
    }
  }
}

// Either the pair that was found is far apart, or no pair before (first, second) is.
spec fn is_right_so_far(found: (Int, Int)?, points: [Point], first: Int, second: Int) -> Bool {
  if found is some((a, b)) {
    return 0 <= a < b < points.size and are_far_apart(points[a], points[b])
  }

  every a in 0..points.size {
    every b in a + 1..points.size {
      if a < first or (a == first and b < second) { not are_far_apart(points[a], points[b]) }
    }
  }
}

// The indexes of the two farthest points, if they're too far apart for one cat. Of tied pairs, it
// takes the first.
fn farthest_pair(points: [Point]) -> (Int, Int)? {
  claim is_right_so_far(result, points, points.size, 0)

  var farthest: (Int, Int)? = none, most = longest_move_meters
  for first in 0..points.size {
    invariant if farthest is none { most == 50_000.0 } else { most > 50_000.0 }

    for second in first + 1..points.size {
      invariant is_right_so_far(farthest, points, first, second)

      meters = meters_apart(points[first], points[second])
      if meters > most {
        farthest = (first, second)
        most = meters
      }
    }
  }

  farthest
}

pub fn long_move(history: History, cameras: Cameras) -> Pair? {
  proved require every camera, _ in history { cameras.has(camera) }
  claim (result is not none) == was_seen_far_apart(history, cameras)

  names = history.keys().sorted()
  points = names.map(name => cameras[name].position)
  (first, second) = try farthest_pair(points)
  Pair {
    first: names[first],
    second: names[second],
    meters: meters_apart(points[first], points[second]),
  }
}

fn square_index(meters: F64) -> Int {
  (meters / facing_meters).floor().to_int() else panic("a camera is on the grid")
}

fn square_of(point: Point) -> (Int, Int) { (square_index(point.x), square_index(point.y)) }

// The first two cameras that worked together, close enough to record the same passes. A camera is
// only compared with those in its own square and the eight around it.
pub fn first_facing(cameras: Cameras) -> Pair? {
  names = cameras.keys().sorted()
  points = names.map(name => cameras[name].position)
  var squares = Map<(Int, Int), List<Int>>()
  for index, point in points { squares.get_or_insert(square_of(point), []).push(index) }
  for first, point in points {
    (east, north) = square_of(point)
    var nearby = List<Int>()
    for column in east - 1..=east + 1 {
      for row in north - 1..=north + 1 {
        if squares.get((column, row)) is some(indexes) {
          nearby.append(indexes.filter(index => index > first))
        }
      }
    }

    for second in nearby.sorted() {
      meters = meters_apart(point, points[second])
      if meters < facing_meters and cameras[names[first]].shares_a_day(cameras[names[second]]) {
        return Pair { first: names[first], second: names[second], meters }
      }
    }
  }

  none
}

// Refuses a station if any two of its cameras are too far apart to see the same pass.
pub fn check_stations(cameras: Cameras) fails Mistake {
  for station, names in stations.members(cameras) {
    points = names.map(name => cameras[name].position)
    for first in 0..points.size {
      for second in first + 1..points.size {
        if meters_apart(points[first], points[second]) > widest_station_meters {
          fail Mistake {
            line: none,
            message: "cameras {names[first]} and {names[second]} of station {station} are over {widest_station_meters} m apart",
          }
        }
      }
    }
  }
}
