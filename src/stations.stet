// Stations: cameras that stand together, and count as one.
import time { Date }
import ./cameras { Camera, Cameras, has_date, is_working }

pub fn station_of(cameras: Cameras, camera: Text) -> Text {
  claim if cameras.get(camera) is some(own) { result == (own.station else camera) }

  cameras.get(camera)?.station else camera
}

spec fn is_first(first: Text, station: Text, cameras: Cameras) -> Bool {
  station_of(cameras, first) == station and every name, _ in cameras {
    if station_of(cameras, name) == station { first <= name }
  }
}

// Each station's cameras. Both are in the order of the cameras file.
pub fn members(cameras: Cameras) -> Map<Text, List<Text>> {
  claim every name, _ in cameras {
    result.get(station_of(cameras, name)) is some(names) and names.has(name)
  }

  claim every station, names in result {
    names.size > 0
      and every name in names { cameras.has(name) and station_of(cameras, name) == station }
  }

  cameras.keys().group_by(name => station_of(cameras, name))
}

spec fn works_with(station: Camera, names: [Text], cameras: Cameras) -> Bool {
  every date: Date {
    has_date(station.periods, date) == any name in names { is_working(cameras, name, date) }
  }
}

spec fn stands_at_first(station: Camera, names: [Text], cameras: Cameras) -> Bool {
  names.min() is some(first)
    and cameras.get(first) is some(camera)
    and identical(station.position, camera.position)
}

// A station stands where its first camera by name does, and works when any of them does.
fn as_one(names: [Text], cameras: Cameras) -> Camera {
  proved require names.size > 0, every name in names { cameras.has(name) }
  claim works_with(result, names, cameras), stands_at_first(result, names, cameras)

  first = names.min() else panic("a station has a camera")
  Camera {
    position: cameras[first].position,
    periods: names.flat_map(name => cameras[name].periods),
  }
}

// Each station as one camera.
pub fn merged(cameras: Cameras) -> Cameras {
  claim every name, _ in cameras { result.has(station_of(cameras, name)) }
  claim every station: Text {
    every date: Date {
      is_working(result, station, date) == any name, _ in cameras {
        station_of(cameras, name) == station and is_working(cameras, name, date)
      }
    }
  }

  claim every station, one in result {
    any first, camera in cameras {
      is_first(first, station, cameras) and identical(one.position, camera.position)
    }
  }

  var stations = Cameras()
  all = members(cameras)
  for station, names in all {
    invariant every done, one in stations {
      all.has(done)
        and works_with(one, all[done], cameras)
        and stands_at_first(one, all[done], cameras)
    }

    stations[station] = as_one(names, cameras)
  }

  prove every station, names in all {
    names.min() is some(first) and is_first(first, station, cameras)
  }

  stations
}
