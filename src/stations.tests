import random
import ./cameras { Period }
import ./input { Mistake, Point }
import ./pairs
import ./samples { day, lattice_point, names }

// The grid's corner is at 612,000 and 4,731,000.
fn placed(text: Str, with_stations: Bool = true) -> Cameras {
  cameras.parse_positions(text, samples.open_country(1, 1), with_stations)
}

test "a camera's station is the one in its cell, or else its own name" {
  text = """
    camera, Station ,x,y
    C2,Cave,612000,4731000
    Ridge,,612000,4731000
    C10,Cave\u{a0},612000,4731000
    Spur,Ridge,612000,4731000
    Cave,Gully,612000,4731000
    Pass,\u{200b},612000,4731000
    """
  expect members(placed(text)).map((station, own) => "{station}: {own.join(" ")}")
    == ["Cave: C2 C10", "Ridge: Ridge Spur", "Gully: Cave", "Pass: Pass"]
}

test "without the column, each camera is a station" {
  all = placed("camera,x,y\nB,612000,4731000\nA,612001,4731000")
  expect merged(all) == all
}

test "two station columns are refused, but only where stations are read" {
  text = "camera,station,x,y,station\nA,Cave,612000,4731000,Cave"
  expect placed(text) fails Mistake { line: 1, message: "two columns are named station" }
  expect placed(text, with_stations: false)["A"].station is none
}

// The cameras are in any order, and up to 140 m apart each way.
fn any_cameras(seed: u32) -> Cameras {
  var rng = random.new(seed)
  var all = names.map(name => {
    position = lattice_point(20 * rng.below(8), 20 * rng.below(8))
    periods = List.filled_by(rng.below(3), _ => {
      first = rng.below(10)
      Period { first: day(first), last: day(first + rng.below(4)) }
    })

    station: Text? = if rng.chance(0.6) { names[rng.below(names.size)] } else { none }
    (copy name, Camera { position, periods, station })
  })

  rng.shuffle(edit all)
  Map.of_pairs(all)
}

fn cameras_in(all: Cameras, station: Text) -> List<Camera> {
  names.filter(name => (all[name].station else name) == station).map(name => all[name])
}

test "a station stands at its first camera, and works when any of them does" (seed: u32) {
  all = any_cameras(seed)
  stations = merged(all)
  for name in names {
    own = cameras_in(all, name)
    expect stations.has(name) == not own.is_empty()
    station = stations.get(name) else continue
    expect station.position == own[0].position
    for date in day(-1).through(day(14)) {
      expect station.was_working(date) == own.any(camera => camera.was_working(date))
    }
  }
}

fn are_too_far(one: Point, other: Point) -> Bool {
  (one.x - other.x).round().powi(2) + (one.y - other.y).round().powi(2) > 10_000.0
}

test "just a station with two cameras over 100 m apart is refused, by its name" (seed: u32) {
  all = any_cameras(seed)
  wide = names.filter(name => {
    own = cameras_in(all, name)
    own.any(one => own.any(other => are_too_far(one.position, other.position)))
  })

  pairs.check_stations(all) catch mistake {
    expect wide.any(name => mistake.message.contains(" station {name} "))
    return
  }

  expect wide.is_empty()
}
