// Pairs of cameras whose distance suggests a mistake in the files.
import ./cameras { Cameras }
import ./input { Point }
import ./survey { History }

const longest_move_meters = 50_000.0

// Two cameras, in order of name, and the distance between them.
pub data Pair { first: Text, second: Text, meters: F64 }

// This is to the micrometer, so that the error in a coordinate's decimals doesn't break a tie, or
// take a distance past a limit that it just meets.
fn meters_apart(one: Point, other: Point) -> F64 { (one.distance(other) * 1e6).round() / 1e6 }

spec fn are_far_apart(one: Point, other: Point) -> Bool { meters_apart(one, other) > 50_000.0 }

pub spec fn was_seen_far_apart(history: History, cameras: Cameras) -> Bool {
  any first, _ in history {
    any second, _ in history {
      first < second
        and cameras.get(first) is some(one)
        and cameras.get(second) is some(other)
        and are_far_apart(one.position, other.position)
    }
  }
}

// Either the pair that was found is far apart, or no pair before (first, second) is.
spec fn is_right_so_far(found: (Int, Int)?, points: [Point], first: Int, second: Int) -> Bool {
  if found is some((a, b)) {
    return 0 <= a < b < points.size and are_far_apart(points[a], points[b])
  }

  every a in 0..points.size {
    every b in a + 1..points.size {
      if a < first or (a == first and b < second) { not are_far_apart(points[a], points[b]) }
    }
  }
}

// The indexes of the two farthest points, if they're too far apart for one cat. Of tied pairs, it
// takes the first.
fn farthest_pair(points: [Point]) -> (Int, Int)? {
  claim is_right_so_far(result, points, points.size, 0)

  var farthest: (Int, Int)? = none, most = longest_move_meters
  for first in 0..points.size {
    invariant if farthest is none { most == 50_000.0 } else { most > 50_000.0 }
    invariant is_right_so_far(farthest, points, first, 0)

    for second in first + 1..points.size {
      invariant if farthest is none { most == 50_000.0 } else { most > 50_000.0 }
      invariant is_right_so_far(farthest, points, first, second)

      meters = meters_apart(points[first], points[second])
      if meters > most {
        farthest = (first, second)
        most = meters
      }
    }
  }

  farthest
}

pub fn long_move(history: History, cameras: Cameras) -> Pair? {
  proved require every camera, _ in history { cameras.has(camera) }
  claim (result is not none) == was_seen_far_apart(history, cameras)

  names = history.keys().sorted()
  points = names.map(name => cameras[name].position)
  (first, second) = try farthest_pair(points)
  Pair {
    first: names[first],
    second: names[second],
    meters: meters_apart(points[first], points[second]),
  }
}
