// Stations: cameras that stand together, and count as one.
import ./cameras { Camera, Cameras }

pub fn station_of(cameras: Cameras, camera: Text) -> Text {
  cameras.get(camera)?.station else camera
}

// Each station's cameras, in order of name. The stations are in the order of the cameras file.
pub fn members(cameras: Cameras) -> Map<Text, List<Text>> {
  var stations = cameras.keys().group_by(name => station_of(cameras, name))
  for _, edit names in stations { names.sort() }
  stations
}

// Each station as one camera, which stands where its first one does and works when any of them
// does.
pub fn merged(cameras: Cameras) -> Cameras {
  var stations = Cameras()
  for station, names in members(cameras) {
    stations[station] = Camera {
      position: cameras[names[0]].position,
      periods: names.flat_map(name => cameras[name].periods),
    }
  }

  stations
}
