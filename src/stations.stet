// Stations: cameras that stand together, and count as one.
import time { Date }
import ./cameras { Camera, Cameras, is_working }

pub fn station_of(cameras: Cameras, camera: Text) -> Text {
  claim if cameras.get(camera) is some(own) { result == (own.station else camera) }

  cameras.get(camera)?.station else camera
}

// Each station's cameras, in order of name. The stations are in the order of the cameras file.
pub fn members(cameras: Cameras) -> Map<Text, List<Text>> {
  claim every name, _ in cameras {
    result.get(station_of(cameras, name)) is some(names) and names.has(name)
  }

  claim every station, names in result {
    names.size > 0
      and every name in names { cameras.has(name) and station_of(cameras, name) == station }
  }

  var stations = cameras.keys().group_by(name => station_of(cameras, name))
  for _, edit names in stations { names.sort() }
  stations
}

spec fn works_with(station: Camera, names: [Text], cameras: Cameras) -> Bool {
  every date: Date {
    (any period in station.periods { period.first <= date <= period.last })
      == any name in names { is_working(cameras, name, date) }
  }
}

// A station stands where its first camera does, and works when any of them does.
fn as_one(names: [Text], cameras: Cameras) -> Camera {
  proved require names.size > 0, every name in names { cameras.has(name) }
  claim works_with(result, names, cameras)

  Camera {
    position: cameras[names[0]].position,
    periods: names.flat_map(name => cameras[name].periods),
  }
}

// Each station as one camera.
pub fn merged(cameras: Cameras) -> Cameras {
  claim every name, _ in cameras { result.has(station_of(cameras, name)) }
  claim every station: Text {
    every date: Date {
      is_working(result, station, date) == any name, _ in cameras {
        station_of(cameras, name) == station and is_working(cameras, name, date)
      }
    }
  }

  var stations = Cameras()
  all = members(cameras)
  for station, names in all {
    invariant every done, one in stations { all.has(done) and works_with(one, all[done], cameras) }

    stations[station] = as_one(names, cameras)
  }

  stations
}
