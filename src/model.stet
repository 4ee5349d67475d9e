// The likelihood of a whole survey (spatial capture-recapture, as in Borchers and Efford, 2008).
//
// Homes are scattered at random over the habitat. For any detection, the best density is the number
// of animals seen over the effective area, so the likelihood here is that of the sightings given
// that each of those animals was seen at all.
import math { pi }
import parallel
import ./animal { Animal, Curves, Weight }
import ./bell { Bell, Factors, Sweep }
import ./curve { Curve, Step }
import ./exposure { Detection, Exposer, Exposure, Trap }
import ./habitat { Habitat, Home }
import ./survey { Survey }
import ./tiles { Tile, side }

// A term whose log is this far below a sum's changes only its last digit or two, and is left out.
pub const negligible = 32.0
const roughly_negligible = 16.0

pub data Model {
  habitat: read Habitat,
  traps: List<Trap>,
  animals: List<Animal>,
  nearest_homes: List<Home>,  // to each animal's center
  is_rough: Bool = false,     // whether it may leave out terms that only change the seventh digit
}

pub fn Model.of(survey: Survey, habitat: Habitat) -> Model {
  animals = survey.animals.map((_, history) => Animal.of(history, survey.cameras))
  Model {
    habitat,
    traps: exposure.traps_of(survey.cameras),
    nearest_homes: parallel.map(animals, each => habitat.home_nearest(each.center)),
    animals,
  }
}

// The same survey on a coarse grid, with less care.
pub fn Model.roughly_on(self, coarse: Habitat) -> Model {
  Model {
    habitat: coarse,
    traps: @traps,
    animals: @animals,
    nearest_homes: parallel.map(@animals, each => coarse.home_nearest(each.center)),
    is_rough: true,
  }
}

pub data Evaluation {
  log_likelihood: Curve,

  // The effective area in cells: each cell's share times the chance that its animal is ever seen.
  effective_cells: Curve,

  // For each animal, the log of the sum of its weights.
  log_weights: List<Curve> = [],
}

// The evaluation a small step away. `start` and `end` are rough ones at the step's two ends.
pub fn Evaluation.moved(self, step: Step, start: Evaluation, end: Evaluation) -> Evaluation {
  Evaluation {
    log_likelihood: @log_likelihood.moved(step, end.log_likelihood.minus(start.log_likelihood)),
    effective_cells: @effective_cells.moved(step, end.effective_cells.minus(start.effective_cells)),
    log_weights: List.filled_by(@log_weights.size, index => {
      @log_weights[index].moved(step, end.log_weights[index].minus(start.log_weights[index]))
    }),
  }
}

// If an animal should have been seen this many times as often as it was, a rough model doesn't
// follow its bell any further out. At an absurd rate, that could take in the whole grid.
const most_rough_excess = 50.0

// Each animal's bell. No weight is above the bell, and their sum is at least the weight of the
// nearest home, so the bell is cut off where it's negligible beside that.
fn Model.animal_bells(self, detection: Detection) -> List<Bell> {
  trap_bells = exposure.bells_of(@traps, @habitat, detection, 0.0)
  reach = exposure.quick_reach(trap_bells)
  parallel.filled_by(@animals.size, index => {
    (whole, home) = (@animals[index].bell(@habitat, detection), @nearest_homes[index])
    var expected = exposure.quick_sum_at(home.spot, trap_bells, reach)
    if @is_rough {
      expected = min(expected, most_rough_excess * @animals[index].sightings)
    }

    least = whole.log_at(home.spot) + home.share.ln() - expected
    Bell { ..whole, log_cutoff: least - if @is_rough { roughly_negligible } else { negligible } }
  })
}

// What some cells add to the effective area, and to the weights of the animals with these indexes.
data Sums { effective_cells: Curve, weights: List<(Int, Weight)> }

// An animal that's being weighed along a band.
data Weighing { down: Factors, weight: Weight }

// This isn't a simd function, so that its kernels aren't inlined. If they were, the compiler would
// do part of a faint animal's work for every tile.
fn sum_band(habitat: Habitat, first_row: Int, trap_bells: [Bell], animal_bells: [Bell]) -> Sums {
  var exposer = Exposer(trap_bells, first_row, habitat.columns)
  var sweep =
    Sweep<Weighing>.new(animal_bells, Tile { first_column: 0, first_row }, habitat.columns)
  var shares = tiles.zeros, exposed = Exposure {}, missed = animal.blank_missed()
  var seen = Curves {}, weights = List<(Int, Weight)>()
  for first_column in 0..habitat.columns by side {
    tile = Tile { first_column, first_row }
    if not exposer.may_reach(tile) and not sweep.may_reach(tile) { continue }
    if not tile.load(habitat, edit shares) { continue }
    exposer.expose(tile, edit exposed)
    animal.divide_shares(shares, exposed, edit missed, edit seen)
    sweep.move_to(
      tile,
      index => Weighing { down: animal_bells[index].down(tile), weight: Weight {} },
      (index, done) => weights.push((index, done.weight)),
    )

    for at in 0..sweep.spans.size {
      each = animal_bells[sweep.spans[at].bell]
      edit weighing = sweep.states[at]
      weighing.weight = weighing.weight.plus(
        if animal.is_faint(each) {
          animal.weigh_faint(each, tile, shares, exposed)
        } else {
          Weight { log_unit: 0.0, sum: animal.weigh(missed, each.across(tile), weighing.down) }
        }
      )
    }
  }

  for at, span in sweep.spans { weights.push((span.bell, sweep.states[at].weight)) }
  Sums { effective_cells: seen.total(), weights }
}

// The sums are taken in order, so the result is the same on any number of cores.
pub fn Model.evaluate_down_to(self, detection: Detection, log_cutoff: F64) -> Evaluation {
  trap_bells = exposure.bells_of(@traps, @habitat, detection, log_cutoff)
  animal_bells = @animal_bells(detection)
  bands = parallel.filled_by(
    @habitat.rows.ceil_div(side),
    band => sum_band(@habitat, band * side, trap_bells, animal_bells),
  )

  var effective_cells = Curve { value: 0.0 }, weights = List.filled(animal_bells.size, Weight {})
  for band in bands {
    effective_cells = effective_cells.plus(band.effective_cells)
    for (index, weight) in band.weights { weights[index] = weights[index].plus(weight) }
  }

  log_weights = weights.map(weight => weight.ln())
  var log_likelihood = effective_cells.ln().times(-F64(@animals.size))
  for index, each in @animals {
    log_likelihood = log_likelihood.plus(log_weights[index].plus(each.log_scale(detection)))
  }

  Evaluation { log_likelihood, effective_cells, log_weights }
}

// Below this log, an expected count is always taken as 0, which keeps slow subnormal floats out.
const log_vanishing = -500.0

// Much below this, the exposures that were taken as 0 would matter, and the likelihood is 0 over 0.
const least_effective_cells = 1e-150

// The effective area may lose this part of itself to the traps' cutoff.
const area_precision = 2e-12

// Returns none if, with this detection, no camera could see an animal from anywhere in the habitat.
pub fn Model.evaluate(self, detection: Detection) -> Evaluation? {
  if @is_rough {
    rough = @evaluate_down_to(detection, -roughly_negligible)
    return if rough.log_likelihood.value.is_finite() { rough } else { none }
  }

  // What lies beyond a bell's cutoff adds up to about that cutoff in this many cells. It only
  // matters if the cameras see very little of the habitat, or if many of them see far.
  tail_cells = min(pi / detection.fade(@habitat) + 8.0, F64(@habitat.shares.count()))
  per_cell = area_precision / (tail_cells * F64(@traps.size))

  // The first cutoff is enough if the effective area is so large that a second pass would be slow.
  cutoff = min((per_cell * 100_000.0).ln(), -negligible)
  var evaluation = @evaluate_down_to(detection, cutoff)
  enough = (per_cell * max(evaluation.effective_cells.value, 0.0)).ln()
  if enough < cutoff {
    evaluation = @evaluate_down_to(detection, max(enough, log_vanishing))
  }

  if evaluation.effective_cells.value < least_effective_cells { none } else { evaluation }
}
