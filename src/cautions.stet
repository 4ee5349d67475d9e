// Reasons to doubt the estimate, which end the report. They change nothing else in it.
import printf
import time { Date }
import unicode
import ./cameras { Cameras }
import ./habitat { Habitat }
import ./input { Point }
import ./mask
import ./pairs { Pair, was_seen_far_apart }
import ./report { rounded }
import ./survey { Survey }

// At three ranges, detection has faded to about 1% of its peak.
const reach_in_ranges = 3.0

const longest_survey_days = 366

// With fewer cats seen in two places, made-up surveys' intervals held the truth too seldom.
const enough_movers = 7

pub data WorkingDay { date: Date, camera: Text }

pub type Caution =
  | coarse_grid
  | grid_ends(reach: F64)
  | long_move(animal: Text, Pair)
  | two_cases(first: Text, second: Text)
  | long_survey(start: WorkingDay, end: WorkingDay)
  | facing(Pair, are_stations: Bool)
  | habitat_ends(reach: F64)
  | few_movers

fn in_km(meters: F64) -> Text { "{rounded(meters / 1000.0)} km" }

pub fn Caution.message(self) -> Text {
  words = match self {
    :coarse_grid => "the detection range is less than one cell, so don't trust this estimate until a finer grid confirms it"
    :grid_ends(reach) => "the grid ends within {in_km(reach)} of a camera, so if the habitat goes on, the density is too high"
    :long_move(animal, pair) => "{animal} was seen at {pair.first} and {pair.second}, {in_km(pair.meters)} apart, so check that it's one cat"
    :two_cases(first, second) =>
      "{first} and {second} differ only in case, so check that they're two cats"
    :long_survey(start, end) => "the survey runs from {start.date} ({start.camera}) to {end.date} ({end.camera}), which is over a year, so check these dates"
    :facing(pair, are_stations) => {
      remedy = if are_stations { "make them one station" } else { "enter such cameras as one" }
      "{pair.first} and {pair.second} worked together under {pairs.facing_meters} m apart, so {remedy}"
    }
    :habitat_ends(reach) => "the habitat ends within {in_km(reach)} of the cameras, so if it goes on, the density is too high"
    :few_movers =>
      "fewer than {enough_movers} cats were seen in two places, so the intervals may be too narrow"
  }

  printf.replace_control_chars(words)
}

// The first and last of `count` columns or rows that may be within reach, with one to spare.
fn nearby(center: F64, reach: F64, count: Int) -> (Int, Int) {
  (
    (center - reach - 1.0).to_int_clamped(0, count - 1),
    (center + reach + 1.0).to_int_clamped(0, count - 1),
  )
}

// Whether habitat touches the grid's edge within reach of the camera, and so may go on beyond it.
fn is_cut_off(habitat: Habitat, camera: Point, reach: F64) -> Bool {
  spot = habitat.spot_of(camera)
  (west, east) = nearby(spot.column, reach / habitat.cell_size, habitat.columns)
  (north, south) = nearby(spot.row, reach / habitat.cell_size, habitat.rows)
  for row in [north, south] {
    if 0 < row < habitat.rows - 1 { continue }
    for column in west..=east {
      if is_in_reach(habitat, column, row, camera, reach) { return true }
    }
  }

  for column in [west, east] {
    if 0 < column < habitat.columns - 1 { continue }
    for row in north..=south {
      if is_in_reach(habitat, column, row, camera, reach) { return true }
    }
  }

  false
}

fn is_in_reach(habitat: Habitat, column: Int, row: Int, camera: Point, reach: F64) -> Bool {
  habitat.share(column, row) != 0.0 and camera.distance(habitat.center(column, row)) < reach
}

fn about_grid(habitat: Habitat, cameras: Cameras, range: F64) -> List<Caution> {
  var cautions = List<Caution>()
  if range < habitat.cell_size { cautions.push(:coarse_grid) }
  reach = reach_in_ranges * range
  if cameras.any(
    (_, camera) => camera.ever_worked() and is_cut_off(habitat, camera.position, reach)
  ) {
    cautions.push(:grid_ends(reach))
  }

  cautions
}

spec fn names_animal(cautions: [Caution], animal: Text) -> Bool {
  any caution in cautions { caution is :long_move(named, _) and named == animal }
}

spec fn is_far_cat(survey: Survey, animal: Text) -> Bool {
  survey.animals.get(animal) is some(history) and was_seen_far_apart(history, survey.cameras)
}

// Every cat that was seen over 50 km apart is named, and no other.
spec fn names_far_cats(cautions: [Caution], survey: Survey) -> Bool {
  every animal: Text { names_animal(cautions, animal) == is_far_cat(survey, animal) }
}

fn long_moves(survey: Survey) -> List<Caution> {
  claim names_far_cats(result, survey)

  names = survey.animals.keys().sorted()
  var cautions = List<Caution>()
  for at, name in names {
    invariant every animal: Text {
      names_animal(cautions, animal) == (names[..at].has(animal) and is_far_cat(survey, animal))
    }

    if pairs.long_move(survey.animals[name], survey.cameras) is some(pair) {
      cautions.push(:long_move(name, pair))
    }
  }

  cautions
}

// Names differ only in case if either of their keys is the same. The second key is for alphabets
// like the Turkish one, where the capital of i is İ, and the capital of ı is I.
fn case_keys(name: Str) -> (Text, Text) {
  (unicode.name_key(name), unicode.name_key(name.replace("I", "ı").replace("İ", "i")))
}

fn differ_only_in_case(one: Str, other: Str) -> Bool {
  (keys, others) = (case_keys(one), case_keys(other))
  keys.0 == others.0 or keys.1 == others.1
}

fn names_in_two_cases(survey: Survey) -> List<Caution> {
  claim every caution in result { caution is :two_cases(_, _) }

  names = survey.animals.keys().sorted()
  var first_usual = Map<Text, Int>(), first_turkish = Map<Text, Int>(), cautions = List<Caution>()
  for at, name in names {
    (usual, turkish) = case_keys(name)
    (one, other) = (first_usual.get_or_insert(usual, at), first_turkish.get_or_insert(turkish, at))
    (first, next) = (min(one, other), max(one, other))
    if first < at { cautions.push(:two_cases(names[first], name)) }

    // kIr could be Kir or Kır, and nothing pairs those two with each other.
    if next < at and not differ_only_in_case(names[first], names[next]) {
      cautions.push(:two_cases(names[next], name))
    }
  }

  cautions
}

fn long_survey(cameras: Cameras) -> Caution? {
  var ends = List<WorkingDay>()
  for name, camera in cameras {
    for period in camera.periods {
      for date in [period.first, period.last] { ends.push(WorkingDay { date, camera: name }) }
    }
  }

  start = try ends.min_by(day => (day.date.day_number(), day.camera[..]))
  end = try ends.min_by(day => (-day.date.day_number(), day.camera[..]))
  days = end.date.day_number() - start.date.day_number() + 1
  if days > longest_survey_days { :long_survey(start, end) } else { none }
}

// The cautions in the report's order. `range` is none if the command declines to estimate.
pub fn about(survey: Survey, habitat: Habitat, range: F64?) -> List<Caution> {
  claim names_far_cats(result, survey)

  var cautions = List<Caution>()
  if range is some(meters) { cautions = about_grid(habitat, survey.cameras, meters) }
  cautions.append(long_moves(survey))
  cautions.append(names_in_two_cases(survey))
  if long_survey(survey.cameras) is some(caution) { cautions.push(caution) }
  if pairs.first_facing(survey.cameras) is some(pair) {
    cautions.push(:facing(pair, are_stations: survey.thinning is not none))
  }

  reach = reach_in_ranges * (range else return cautions)
  if not cautions.any(caution => caution is :grid_ends(_))
      and mask.is_all_in_reach(habitat, survey.cameras, reach) {
    cautions.push(:habitat_ends(reach))
  }

  if survey.moved_count() < enough_movers { cautions.push(:few_movers) }
  cautions
}
