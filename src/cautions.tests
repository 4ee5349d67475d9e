import random { Rng }
import ./cameras { Camera, Period }
import ./samples { day, lattice_point, names }
import ./sightings { Sighting }
import ./survey { History }

fn cautions_for(habitat: Habitat, column: Int, row: Int, range: F64, days: Int = 30) -> List<Text> {
  about_grid(
    habitat,
    Map.of_pairs([("ridge", samples.camera_at(habitat.center(column, row), days))]),
    range,
  ).map(caution => caution.message())
}

test "a range below one cell gets a caution" {
  habitat = samples.open_country(21, 21)
  expect cautions_for(habitat, 10, 10, 1000.0).is_empty()
  expect cautions_for(habitat, 10, 10, 999.0) is [caution] and caution.contains("finer grid")
}

test "habitat on any edge within three ranges of a working camera gets a caution" {
  habitat = samples.open_country(21, 21)
  (column, row) = each((5, 10), (15, 10), (10, 5), (10, 15))
  expect cautions_for(habitat, column, row, 1650.0).is_empty()
  expect cautions_for(habitat, column, row, 1700.0) == [
    "the grid ends within 5.10 km of a camera, so if the habitat goes on, the density is too high",
  ]
  expect cautions_for(habitat, column, row, 1700.0, days: 0).is_empty()
}

test "habitat that ends before the grid does isn't cut off by its edge" {
  island = samples.country(3, List.filled_by(9, index => F64(Int(index == 4))))
  expect cautions_for(island, 1, 1, 5000.0).is_empty()
}

test "the edge cells near a camera give the answer that all of them would" (seed: u32) {
  var rng = random.new(seed)
  habitat = samples.patchy_country(edit rng)
  camera = samples.any_point(edit rng, habitat)
  var least = F64.infinity()
  for index, share in habitat.shares.list() {
    (column, row) = (index % habitat.columns, index / habitat.columns)
    is_inside = 0 < column < habitat.columns - 1 and 0 < row < habitat.rows - 1
    if not is_inside and share > 0.0 {
      least = min(least, camera.distance(habitat.center(column, row)))
    }
  }

  expect not is_cut_off(habitat, camera, least)
  expect is_cut_off(habitat, camera, least + each(1e-6, 1e4, 1e300))
}

// A camera on a small lattice, where ties are common and distances can be worked out exactly. Its
// runs of working days are offsets for `day`.
data Site { name: Text, east: Int, north: Int, runs: List<(Int, Int)> }

fn Site.square_to(self, other: Site) -> Int {
  (@east - other.east).pow(2) + (@north - other.north).pow(2)
}

fn any_sites(edit rng: Rng, side: Int) -> List<Site> {
  names[..rng.between(1, names.size)].map(name => Site {
    name,
    east: rng.below(side),
    north: rng.below(side),
    runs: [(0, 30)],
  })
}

// The first pair comes first.
fn pairs_of(sites: [Site]) -> List<(Site, Site)> {
  var pairs = List<(Site, Site)>()
  for at, one in sites {
    for other in sites[at + 1..] { pairs.push((one, other)) }
  }

  pairs
}

// The cameras are in any order.
fn cameras_at(edit rng: Rng, sites: [Site], step: Int) -> Cameras {
  var cameras = sites.map(site => {
    position = lattice_point(step * site.east, step * site.north)
    periods = site.runs.map(((first, last)) => Period { first: day(first), last: day(last) })
    (copy site.name, Camera { position, periods })
  })

  rng.shuffle(edit cameras)
  Map.of_pairs(cameras)
}

// The cautions that have these words, which have to be the same with and without an estimate.
fn messages_with(words: Str, survey: Survey) -> List<Text> {
  (habitat, ranges) = (samples.open_country(1, 1), [none, some(5000.0)])
  found = ranges.map(range => {
    about(survey, habitat, range).map(each => each.message()).filter(each => each.contains(words))
  })

  expect found[0] == found[1]
  found[0]
}

test "just the cats seen over 50 km apart are named, in order, with their first farthest pair" (
  seed: u32,
) {
  var rng = random.new(seed), sightings = List<Sighting>(), expected = List<Text>()
  sites = any_sites(edit rng, 7)
  for animal in names {
    visited = sites.filter(_ => rng.chance(0.7))
    for site in visited {
      sightings.push(Sighting { line: 0, animal, camera: site.name, date: day(0) })
    }

    pairs = pairs_of(visited)
    most = pairs.map(((one, other)) => one.square_to(other)).max() else continue
    if most > 25
        and pairs.first_where(pair => pair.0.square_to(pair.1) == most) is some((one, other)) {
      km = (10.0 * F64(most).sqrt()).to_fixed(1)
      expected.push(
        "{animal} was seen at {one.name} and {other.name}, {km} km apart, so check that it's one cat"
      )
    }
  }

  rng.shuffle(edit sightings)
  survey = Survey.of(cameras_at(edit rng, sites, 10_000), sightings)
  expect messages_with("was seen at", survey) == expected
}

// Each row is a word, in some of the ways that it can be written by changing only its case.
const words_in_any_case: List<List<Text>> = [
  ["SL16", "Sl16", "sl16"],
  ["SL 16", "sl 16"],
  ["SL1"],
  ["Zoe", "zoe"],
  ["ZOË", "Zoë", "zoë"],
  ["БАРС", "Барс", "барс"],
  ["ΦΩΣ", "Φως", "φως"],
  ["WEISS", "Weiß", "weiß"],
  ["İPEK", "İpek", "ipek"],
  ["IŞIK", "Işık", "ışık"],
  ["KIR", "Kir", "kir"],
  ["KIR", "Kır", "kır"],
  ["雪豹"],
]

fn are_one_word(one: Text, other: Text) -> Bool {
  one != other and words_in_any_case.any(word => word.has(one) and word.has(other))
}

fn case_cautions(animals: [Text]) -> List<Text> {
  cameras: Cameras = Map.of_pairs([("ridge", samples.camera_at(Point { x: 0.0, y: 0.0 }, 1))])
  sightings =
    animals.map(animal => Sighting { line: 0, animal, camera: "ridge", date: samples.first_day })
  messages_with("only in case", Survey.of(cameras, sightings))
}

test "each name that differs only in case from an earlier one is paired with the first, in order" (
  seed: u32,
) {
  var rng = random.new(seed)
  var animals = Set.of(words_in_any_case.flat_map(word => word)).keys().filter(_ => rng.chance(0.6))
  expected = animals.sorted().filter_map(name => {
    first = try animals.filter(other => other < name and are_one_word(other, name)).min()
    "{first} and {name} differ only in case, so check that they're two cats"
  })

  rng.shuffle(edit animals)
  expect case_cautions(animals) == expected
}

test "a name that could be either of two words leaves neither without a caution" {
  expect case_cautions(["Kir", "Kır", "kIr"]).map(message => message.words().list()[..3].join(" "))
    == ["Kir and kIr", "Kır and kIr"]
}

// Gives each site up to two runs, which start and end on any of these days.
fn with_any_runs(edit rng: Rng, sites: [Site], days: [Int]) -> List<Site> {
  sites.map(site => {
    runs = List.filled_by(rng.below(3), _ => {
      (one, other) = (days[rng.below(days.size)], days[rng.below(days.size)])
      (min(one, other), max(one, other))
    })

    Site { ..site, runs }
  })
}

test "just a survey of over 366 days gets a caution, with the first camera at each end" (
  seed: u32,
) {
  var rng = random.new(seed), expected = List<Text>()
  placed = any_sites(edit rng, 1)
  sites = with_any_runs(edit rng, placed, [0, 1, 200, 365, each(366, 367)])
  ends = sites.flat_map(site => site.runs).flat_map(((first, last)) => [first, last])
  if ends.min() is some(start) and ends.max() is some(end) and end - start >= 366 {
    starters = sites.filter(site => site.runs.any(run => run.0 == start))
    enders = sites.filter(site => site.runs.any(run => run.1 == end))
    expected.push(
      "the survey runs from {day(start)} ({starters[0].name}) to {day(end)} ({enders[0].name}), which is over a year, so check these dates"
    )
  }

  expect messages_with("over a year", Survey.of(cameras_at(edit rng, sites, 1), [])) == expected
}

fn Site.works_on(self, offset: Int) -> Bool {
  @runs.any(((first, last)) => first <= offset <= last)
}

test "just the first pair of cameras that worked together under 50 m apart is named" (seed: u32) {
  var rng = random.new(seed)
  placed = any_sites(edit rng, each(2, 7, 14))
  days = [0, 1, 2, 3, 4]
  sites = with_any_runs(edit rng, placed, days)
  facing = pairs_of(sites).filter(((one, other)) => {
    one.square_to(other) < 25
      and days.any(offset => one.works_on(offset) and other.works_on(offset))
  })

  expected = facing.first_items(1).map(((one, other)) => {
    "{one.name} and {other.name} worked together under 50 m apart, so enter such cameras as one"
  })

  expect messages_with("together", Survey.of(cameras_at(edit rng, sites, 10), [])) == expected
}

test "the habitat ends just if its farthest cell is within three ranges, and the grid doesn't" (
  seed: u32,
) {
  var rng = random.new(seed), farthest = 0.0
  patches = samples.patchy_country(edit rng)
  border = each(0, 1)
  columns = patches.columns + 2 * border
  var shares = List.filled(columns * (patches.rows + 2 * border), 0.0)
  for index, share in patches.shares.list() {
    shares[(index / patches.columns + border) * columns + index % patches.columns + border] = share
  }

  habitat = samples.country(columns, shares)
  survey = Survey.of(samples.scattered_cameras(edit rng, habitat), [])
  working = survey.cameras.values().filter(camera => camera.working_days() > 0)
  for index, share in shares {
    center = habitat.center(index % columns, index / columns)
    nearest = working.map(camera => camera.position.distance(center)).min() else panic("one worked")
    if share > 0.0 { farthest = max(farthest, nearest) }
  }

  for factor in [0.5, 0.999_999, 1.000_001, 2.0, 1e300] {
    messages = about(survey, habitat, factor * farthest / 3.0).map(caution => caution.message())
    expect messages.any(message => message.starts_with("the habitat ends"))
      == (factor > 1.0 and not messages.any(message => message.starts_with("the grid ends")))
  }
}

test "an estimate is thin just if fewer than 7 cats moved, however many others were seen" {
  (movers, others, range) = (each(0..=9), each(0, 10), each(none, some(5000.0)))
  habitat = samples.open_country(2, 1)
  cameras: Cameras = Map.of_pairs([
    ("ridge", samples.camera_at(habitat.center(0, 0), 30)),
    ("twin", samples.camera_at(habitat.center(0, 0), 30)),
    ("pass", samples.camera_at(habitat.center(1, 0), 30)),
  ])

  moved: History = Map.of_pairs([("ridge", 2), ("twin", 1), ("pass", 3)])
  stayed: History = Map.of_pairs([("ridge", 2), ("twin", 1)])
  survey = samples.survey_of(cameras, List.filled(movers, moved) + List.filled(others, stayed))
  expect about(survey, habitat, range).any(caution => caution.message().contains("too narrow"))
    == (movers < 7 and range is not none)
}

test "the grid's cautions come first, and the others follow in their order" {
  is_island = each(false, true)
  shares = List.filled_by(9, index => F64(Int(index == 4 or not is_island)))
  habitat = Habitat { ..samples.country(3, shares), cell_size: 30_000.0 }
  cameras: Cameras = Map.of_pairs([
    ("ridge", samples.camera_at(habitat.center(0, 1), 367)),
    ("twin", samples.camera_at(habitat.center(0, 1), 30)),
    ("pass", samples.camera_at(habitat.center(2, 1), 30)),
  ])

  survey = samples.survey_of(cameras, [Map.of_pairs([("ridge", 1), ("pass", 1)])])
  all: List<Text> = [
    "the detection", "the grid", "cat 0", "the survey", "ridge and", "the habitat", "fewer than",
  ]
  left_out = if is_island { "the grid" } else { "the habitat" }
  expect about(survey, habitat, 20_000.0).map(each => each.message().words().list()[..2].join(" "))
    == all.filter(words => words != left_out)
}
