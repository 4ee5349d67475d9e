import random
import ./samples

fn cautions_for(habitat: Habitat, column: Int, row: Int, range: F64, days: Int = 30) -> List<Text> {
  about_grid(
    habitat,
    Map.of_pairs([("ridge", samples.camera_at(habitat.center(column, row), days))]),
    range,
  ).map(caution => caution.message())
}

test "a range below one cell gets a caution" {
  habitat = samples.open_country(21, 21)
  expect cautions_for(habitat, 10, 10, 1000.0).is_empty()
  expect cautions_for(habitat, 10, 10, 999.0) is [caution] and caution.contains("finer grid")
}

test "habitat on any edge within three ranges of a working camera gets a caution" {
  habitat = samples.open_country(21, 21)
  (column, row) = each((5, 10), (15, 10), (10, 5), (10, 15))
  expect cautions_for(habitat, column, row, 1650.0).is_empty()
  expect cautions_for(habitat, column, row, 1700.0) == [
    "the grid ends within 5.10 km of a camera, so if the habitat goes on, the density is too high",
  ]
  expect cautions_for(habitat, column, row, 1700.0, days: 0).is_empty()
}

test "habitat that ends before the grid does gets none" {
  island = samples.country(3, List.filled_by(9, index => F64(Int(index == 4))))
  expect cautions_for(island, 1, 1, 5000.0).is_empty()
}

test "the edge cells near a camera give the answer that all of them would" (seed: u32) {
  var rng = random.new(seed)
  habitat = samples.patchy_country(edit rng)
  camera = samples.any_point(edit rng, habitat)
  var least = F64.infinity()
  for index, share in habitat.shares.list() {
    (column, row) = (index % habitat.columns, index / habitat.columns)
    is_inside = 0 < column < habitat.columns - 1 and 0 < row < habitat.rows - 1
    if not is_inside and share > 0.0 {
      least = min(least, camera.distance(habitat.center(column, row)))
    }
  }

  expect not is_cut_off(habitat, camera, least)
  expect is_cut_off(habitat, camera, least + each(1e-6, 1e4, 1e300))
}
