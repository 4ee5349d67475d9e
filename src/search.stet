// Chooses among the likelihood's peaks, to find the detection that makes the sightings most likely.
//
// It climbs once from the first guess (guess.stet), by Newton's method (newton.stet), and on a
// large grid by way of a coarse one (shortcut.stet). If that peak is clear-cut, it's the answer.
// Otherwise the scout looks for other high places (scout.stet), and each that might be the best is
// climbed.
import ./curve { Curve }
import ./exposure { Detection }
import ./fit { Fit }
import ./guess { first_guess, shared_out, spread }
import ./model { Model }
import ./scout
import ./shortcut { ascend_quickly, coarse_scale, widest_cell }

// Whether the sightings pin this peak down so well that no other is worth looking for. These limits
// were found by trial, on made-up surveys.
fn is_clear_cut(model: Model, fit: Fit) -> Bool {
  (range, cell_size) = (fit.detection.range, model.habitat.cell_size)
  moved = model.animals.count(animal => animal.scatter.sqrt() > cell_size)

  // Cells that are wider than the animals' bells leave bumps, which take more animals to even out.
  is_smooth = if widest_cell(model, range) >= 1.0 {
    moved >= 12
  } else {
    moved >= 100 and range >= cell_size
  }

  // With cameras everywhere, each repeat sighting would add 4 to the information on the range. It
  // adds less the more that the cameras' layout cuts the moves short.
  information = 1.0 / fit.variance_of(Curve { value: 0.0, by_range: 1.0 })
  sees_whole_moves = model.traps.size >= 20
    and information >= 2.0 * model.animals.sum(animal => animal.sightings - 1.0)

  // Gaps in the habitat sharpen a peak too, even one that puts the homes in the wrong patch. So the
  // moves themselves have to show most of the range.
  fit.is_on_peak() and is_smooth and sees_whole_moves and spread(model) >= 0.7 * range
}

// A scouted place is climbed on the real grid unless it's this far below the best so far.
const scouting_error = 1.0

// The highest end of a climb, from `first` or from any place that the scout finds, if that's a
// peak.
fn highest_peak(model: Model, first: Fit?, guess: Detection) -> Fit? {
  var ends = List<Fit>()
  if first is some(fit) { ends.push(fit) }
  near = scout.same_hill(model)
  for place in scout.high_places(model, guess, first?.height()) {
    if ends.any(end => place.height() < end.height() - scouting_error) { break }

    // A climb that ran out of steps may have ended just short of this place's peak.
    if ends.any(end => end.is_on_peak() and scout.distance(place.detection, end.detection) < near) {
      continue
    }

    if ascend_quickly(model, place.detection) is some(end) { ends.push(end) }
  }

  top = try ends.max_by(end => end.height())
  try ends.first_where(end => end.is_on_peak() and end.height() >= top.height() - 1e-9)
}

// Returns none if the likelihood is highest where it has no peak, as when sightings don't fade with
// distance.
pub fn best(model: Model) -> Fit? {
  require model.animals.any(animal => animal.sightings > 1.0)

  guess = first_guess(model)
  start = if coarse_scale(model, guess.range) is none { guess } else { shared_out(model, guess) }
  first = ascend_quickly(model, start)
  if first is some(fit) and is_clear_cut(model, fit) { return first }
  highest_peak(model, first, guess)
}
