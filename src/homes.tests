import random
import ./plain
import ./samples

test "at any detection, each cell's homes are the plain ones" (seed: u32) {
  var rng = random.new(seed)
  (survey, habitat) = samples.arbitrary_survey(edit rng, most_animals: 3)
  (cameras, histories) = (survey.cameras, survey.animals.values())
  detection = samples.any_detection(edit rng)
  whole = Model.of(survey, habitat)
  evaluation = whole.evaluate(detection) else return
  per_cell = F64(histories.size) / plain.effective_cells(cameras, habitat, detection)
  logs = histories.map(history => plain.log_likelihood(history, cameras, habitat, detection))
  tolerance = 1e-9 + 1e-13 * logs.sum(log => log.abs())
  for index, homes in samples.cells_of(Homes.of(whole, detection, evaluation), habitat) {
    share = habitat.shares.at(index)
    if share == 0.0 {
      expect homes == 0.0
      continue
    }

    home = plain.home_at(habitat, index % habitat.columns, index / habitat.columns)
    var expected = per_cell * (-plain.expected_sightings(cameras, home, detection)).exp()
    for at, history in histories {
      expected += (plain.log_chance(history, cameras, home, detection) - logs[at]).exp()
    }

    expect homes.is_near(share * expected, tolerance * share * expected + 1e-150)
  }
}
