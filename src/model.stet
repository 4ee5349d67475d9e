// The likelihood of a whole survey (spatial capture-recapture, as in Borchers and Efford, 2008).
//
// Homes are scattered at random over the habitat. For any detection, the best density is the number
// of animals seen over the effective area, so the likelihood here is that of the sightings given
// that each of those animals was seen at all.
import parallel
import ./animal { Animal }
import ./curve { Curve }
import ./exposure { Detection, Exposure, Trap }
import ./habitat { Habitat }
import ./survey { Survey }
import ./tiles { Tile, side }

pub data Model { grid: List<Tile>, traps: List<Trap>, animals: List<Animal> }

pub fn Model.of(survey: Survey, habitat: Habitat) -> Model {
  Model {
    grid: tiles.cut(habitat),
    traps: exposure.traps_of(survey.cameras),
    animals: survey.animals.map((_, history) => Animal.of(history, survey.cameras)),
  }
}

pub data Evaluation {
  log_likelihood: Curve,

  // The effective area in cells: each cell's share times the chance that its animal is ever seen.
  effective_cells: Curve,
}

fn effective_cells_in(tile: Tile, exposed: Exposure) -> Curve {
  var total = Curve { value: 0.0 }
  for row in 0..side {
    for k in 0..side {
      (expected, slope) = (exposed.expected[row][k], exposed.slope[row][k])
      seen = -(-expected).expm1()
      missed = 1.0 - seen
      chance = Curve {
        value: seen,
        by_rate: missed * expected,
        by_range: missed * slope,
        by_rate_twice: missed * expected * (1.0 - expected),
        by_both: missed * slope * (1.0 - expected),
        by_range_twice: missed * (exposed.bend[row][k] - slope * slope),
      }

      total = total.plus(chance.times(tile.shares[row][k]))
    }
  }

  total
}

fn Model.exposures(self, detection: Detection) -> List<Exposure> {
  parallel.map(@grid, tile => exposure.expose(tile, @traps, detection))
}

// Much below this, the exposures that were taken as 0 would matter, and the likelihood is 0 over 0.
const least_effective_cells = 1e-150

// Returns none if, with this detection, no camera could see an animal from anywhere in the habitat.
// The sums are taken in order, so the result is the same on any number of cores.
pub fn Model.evaluate(self, detection: Detection) -> Evaluation? {
  exposures = @exposures(detection)
  effective_cells = curve.sum(
    parallel.filled_by(@grid.size, index => effective_cells_in(@grid[index], exposures[index]))
  )

  if effective_cells.value < least_effective_cells { return none }
  sighted =
    curve.sum(parallel.map(@animals, each => each.log_likelihood(@grid, exposures, detection)))
  Evaluation {
    log_likelihood: sighted.plus(effective_cells.ln().times(-F64(@animals.size))),
    effective_cells,
  }
}

// The expected number of homes in each cell, laid out like the habitat's shares. That's the chance
// that each animal seen lives there, plus those that could live there and have been missed.
pub fn Model.homes(self, habitat: Habitat, detection: Detection, homes_per_cell: F64) -> List<F64> {
  exposures = @exposures(detection)
  logs = parallel.map(@animals, each => each.log_likelihood(@grid, exposures, detection).value)
  blocks = parallel.filled_by(@grid.size, index => {
    tile = @grid[index]
    exposed = exposures[index]
    var block = tile.shares
    for row in 0..side {
      for k in 0..side {
        block[row][k] *= homes_per_cell * (-exposed.expected[row][k]).exp()
      }
    }

    for at, each in @animals {
      each.add_home(tile, exposed, detection, logs[at], edit block)
    }

    block
  })

  tiles.join(@grid, blocks, habitat)
}
