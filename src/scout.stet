// Looks all over the likelihood for high ground, since a climb only finds the peak above its start.
// A survey with few cameras or few moves often has two peaks, or rises again toward an endless
// range.
//
// It makes two rounds of quick climbs. Each round begins with a list of starts that looks for
// hills:
// 1. `starts_across_ranges` tries every range, mostly at the guess's rate or far above it.
// 2. `starts_at_lower_rates` tries the rates below the guess's, which close cameras need.
//
// Each round then looks for higher bumps around every end that's nearly the highest, including the
// new ends that this turns up:
// - `starts_around` takes wide steps from such an end.
// - `starts_close_around` adds short ones, if the hills are small.
//
// A climb stops where it meets an earlier one's path, so the order of the starts can change which
// ends are found. Nothing here is derived: the starts and the limits only came from trial, on
// made-up surveys. search.tests keeps the hardest of those.
import ./coarse
import ./curve { Step }
import ./exposure { Detection }
import ./fit { Fit }
import ./guess { shared_out }
import ./habitat { Habitat }
import ./model { Model }
import ./newton
import ./shortcut

// An animal that was seen very often makes the hills small, and close together.
fn has_small_hills(model: Model) -> Bool { model.animals.any(animal => animal.sightings >= 50.0) }

// Two detections that are this close, in their logs, are taken to be on the same hill.
pub fn same_hill(model: Model) -> F64 {
  if has_small_hills(model) { 0.02 } else { 0.05 }
}

pub fn distance(one: Detection, other: Detection) -> F64 {
  (one.rate / other.rate).ln().hypot(2.0 * (one.range / other.range).ln())
}

// The ranges go from a quarter of the guess, where only an absurd rate could explain the animals'
// moves, to well beyond the grid. Much higher rates can have peaks of their own, with homes in a
// ring around the cameras, but only where such a ring fits.
fn starts_across_ranges(model: Model, guess: Detection) -> List<Detection> {
  (rate, diagonal) = (guess.rate, model.habitat.diagonal())
  var all = List<Detection>(), range = guess.range / 4.0
  while range < 4.0 * diagonal {
    all.push(Detection { rate, range })
    if range < diagonal / 6.0 {
      all.extend([50.0, 150_000.0].map(factor => Detection { rate: factor * rate, range }))
    }

    range *= 2.0.sqrt()
  }

  // From this far, every camera sees an animal alike, and they share its sightings.
  all.push(Detection { rate: rate / F64(model.traps.size), range: 30.0 * diagonal })
  all
}

// Close cameras share an animal's sightings, so the guess's rate puts its home far from them. Each
// lower rate puts it in nearer habitat, and if there are gaps in that, each patch has its own peak.
fn starts_at_lower_rates(model: Model, guess: Detection) -> List<Detection> {
  var all = List<Detection>(), range = guess.range
  while range < model.habitat.diagonal() / 2.0 {
    var rate = shared_out(model, Detection { ..guess, range }).rate
    while rate < guess.rate / 2.0 {
      all.push(Detection { rate, range })
      rate *= 3.0
    }

    range *= 2.0.sqrt()
  }

  all
}

// Where single cells matter, a hill has bumps. These are starts around one of them, as steps in the
// logs of the rate and the range.
fn starts_around(top: Detection) -> List<Detection> {
  [(-1.0, 0.0), (1.0, 0.0), (0.0, -0.2), (0.0, 0.2), (3.0, -0.3), (10.0, -0.3), (-3.0, 0.3)].map(
    ((rate, range)) => top.moved(Step { rate, range })
  )
}

// Two rings of eight starts, at a `distance` of 0.12 and of 0.35. The four directions are 45° apart
// by that measure, which counts the range twice, and each is taken both ways. The rings lie inside
// the steps of `starts_around`, which pass over small hills. Their sizes only came from trial.
fn starts_close_around(top: Detection) -> List<Detection> {
  [(1.0, 0.0), (0.7, 0.35), (0.0, 0.5), (-0.7, 0.35)].flat_map(((rate, range)) => {
    [0.12, -0.12, 0.35, -0.35].map(size => top.moved(Step { rate, range }.times(size)))
  })
}

// It looks around each end that's less than this far below the highest.
const worth_exploring = 2.0

// A grid with fewer cells than this is quick enough at any range.
const least_cells_to_halve = 4096

// Each is twice as coarse as the one before.
fn coarser_grids(habitat: Habitat) -> List<Habitat> {
  var grids = List<Habitat>()
  loop {
    finer = grids.last() else habitat
    if finer.shares.count() < least_cells_to_halve { break }
    grid = coarse.grid(finer, 2) else break
    if 2 * grid.shares.count() > finer.shares.count() { break }
    grids.push(grid)
  }

  grids
}

// From this far below the highest place, a grid's errors may grow in step with the drop.
const far_below = 30.0

type Scout {
  // on ever coarser grids, so that a long range costs no more than a short one
  models: List<Model>,
  highest: F64,  // the best height so far, from these climbs or any other
  passed: List<Detection> = [],
  ends: List<Fit> = [],
  explored: List<F64> = [],  // the heights of the ends that it has looked around
}

// Low ground only has to show which way is up, so on a large grid it gets a coarser model.
fn Scout.model_for(self, range: F64, height: F64) -> read Model {
  finest = @models[0]
  is_low = shortcut.is_large(finest) and height < @highest - far_below
  leeway = if is_low { (@highest - height) / far_below } else { 1.0 }
  widest = shortcut.widest_cell(finest, range, leeway) * finest.habitat.cell_size
  @models.last_where(model => model.habitat.cell_size <= widest) else finest
}

// Takes the start for low ground until a glance shows otherwise.
fn Scout.look_at(self, start: Detection) -> Fit? {
  coarsest = @model_for(start.range, -F64.infinity())
  glance = Fit.at(coarsest, start)
  model = @model_for(start.range, glance?.height() else @highest)
  if model.habitat.cell_size == coarsest.habitat.cell_size { glance } else { Fit.at(model, start) }
}

// Climbs nearly to the top, unless it meets the path of an earlier climb.
fn Scout.climb_from(edit self, start: Detection) {
  var here = @look_at(start) else return
  (earlier, near) = (@passed.size, same_hill(@models[0]))
  for _ in 0..newton.max_steps {
    if @passed[..earlier].any(place => distance(place, here.detection) < near) { return }
    @passed.push(here.detection)
    if fit.is_peak(here.evaluation.log_likelihood, within: 0.01) { break }
    if newton.is_flat(@models[0], here.detection) { break }
    here =
      newton.step_up(@model_for(here.detection.range, here.height()), here, halvings: 10) else break
  }

  if here.height().is_finite() {
    @highest = max(@highest, here.height())
    @ends.push(here)
  }
}

// The highest end that may be a bump on a higher hill, and that it hasn't looked around yet.
fn Scout.next_to_explore(self) -> Fit? {
  top = try @ends.max_by(end => end.height())
  unexplored = @ends.filter(end => {
    end.height() > top.height() - worth_exploring
      and @explored.all(height => (end.height() - height).abs() > 0.01)
  })

  unexplored.max_by(end => end.height())
}

fn Scout.climb_from_all(edit self, starts: [Detection]) {
  for start in starts { @climb_from(start) }
  while @next_to_explore() is some(end) {
    @explored.push(end.height())
    for start in starts_around(end.detection) { @climb_from(start) }
    if has_small_hills(@models[0]) {
      for start in starts_close_around(end.detection) { @climb_from(start) }
    }
  }
}

// Returns where each climb ended, with the highest first. `known` is a height that's been reached.
pub fn high_places(model: Model, guess: Detection, known: F64?) -> List<Fit> {
  grids = coarser_grids(model.habitat)

  // A grid that's large enough to be worth halving is also slow enough to be worth summing roughly,
  // and the caller climbs the best places again with full care. A small one is quick as it is.
  is_slow = not grids.is_empty()
  var scout = Scout {
    models: [Model { ..model, is_rough: is_slow }],
    highest: known else -F64.infinity(),
  }

  for grid in grids { scout.models.push(model.roughly_on(grid)) }
  scout.climb_from_all(starts_across_ranges(model, guess))
  scout.climb_from_all(starts_at_lower_rates(model, guess))
  scout.ends.sorted_by(end => -end.height())
}
