// The words and numbers that the command prints.
import unicode
import ./estimate { Estimate, Interval }
import ./habitat { Habitat }
import ./survey { Survey }

// Three significant digits, or all of those before the point.
pub fn rounded(number: F64) -> Text {
  if number == 0.0 { return "0" }
  number.to_fixed((2.0 - number.log10().floor()).to_int_clamped(0, 100))
}

// Shares with two decimals can add up to a tie, such as 1234.5, which a sum's last bit decides.
// That goes by the sum in the file's order, so that it doesn't depend on how the shares are kept.
fn area_text(habitat: Habitat) -> Text {
  km2 = habitat.area_km2()
  if rounded(km2 * (1.0 - 1e-8)) == rounded(km2 * (1.0 + 1e-8)) { return rounded(km2) }
  rounded(habitat.shares.sum_in_order() * habitat.cell_km2())
}

// From photos, it has a column for those too.
fn animal_table(survey: Survey) -> Text {
  var header: List<Text> = ["Animal", "Sightings", "Cameras"], photos = Map<Text, Int>()
  if survey.thinning is some(thinning) {
    header = ["Animal", "Photos", "Sightings", "Stations"]
    for sighting in thinning.sightings {
      photos.get_or_insert(sighting.animal, 0) += sighting.photos
    }
  }

  var rows: List<List<Text>> = [header]
  for name in survey.animals.keys().sorted() {
    history = survey.animals[name]
    var row: List<Text> = [name, "{history.values().sum()}", "{history.size}"]
    if survey.thinning is not none { row.insert(1, "{photos[name]}") }
    rows.push(row)
  }

  unicode.format_table(rows, [:left, :right, :right, :right])
}

pub fn totals(survey: Survey, habitat: Habitat) -> Text {
  days = survey.cameras.values().sum(camera => camera.working_days())
  var seen: List<List<Text>> = [
    ["Sightings", "{survey.sighting_count()}"],
    ["Animals seen", "{survey.animals.size}"],
    ["Seen in two places or more", "{survey.moved_count()}"],
  ]

  if survey.season.has_an_end() {
    seen.insert(0, ["Out-of-season sightings", "{survey.out_of_season}"])
  }

  var summary = List<List<Text>>()
  if survey.thinning is some(thinning) {
    summary.push(["Photos", "{thinning.photos}"])
    summary.push(["Unidentified photos", "{thinning.unidentified}"])
    summary.push(["Repeat photos", "{thinning.repeats}"])
    summary.append(seen)
    summary.push(["Cameras", "{thinning.cameras}"])
    summary.push(["Stations", "{survey.cameras.size}"])
    summary.push(["Working station-days", "{days}"])
  } else {
    summary.append(seen)
    summary.push(["Cameras", "{survey.cameras.size}"])
    summary.push(["Working camera-days", "{days}"])
  }

  summary.push(["Habitat, km²", area_text(habitat)])
  animal_table(survey) + "\n" + unicode.format_table(summary, [:left, :right])
}

fn interval_row(label: Str, interval: Interval, unit: F64 = 1.0) -> List<Text> {
  [
    label,
    rounded(interval.best / unit),
    "{rounded(interval.low / unit)} to {rounded(interval.high / unit)}",
  ]
}

pub fn results(estimate: Estimate) -> Text {
  rows: List<List<Text>> = [
    ["", "Estimate", "95% interval"],
    interval_row("Density, per 100 km²", estimate.density),
    interval_row("Animals in the habitat", estimate.animals),
    interval_row("Detection rate, per day", estimate.rate),
    interval_row("Detection range, km", estimate.range, unit: 1000.0),
    ["Effective area, km²", rounded(estimate.effective_km2)],
  ]

  unicode.format_table(rows, [:left, :right, :left])
}
