// Guesses at the detection from the sightings alone, as places for a climb to start.
import ./exposure { Detection }
import ./model { Model }

// How far each animal's sightings spread. With cameras everywhere, that would be the range.
pub fn spread(model: Model) -> F64 {
  repeats = model.animals.sum(animal => animal.sightings - 1.0)
  (model.animals.sum(animal => animal.scatter) / (2.0 * repeats)).sqrt()
}

// The range is guessed from how each animal's sightings spread, and the rate as if each animal
// lived at one camera. The guess is at least a cell, since the likelihood is bumpy below that.
pub fn first_guess(model: Model) -> Detection {
  animals = F64(model.animals.size)
  sightings = model.animals.sum(animal => animal.sightings)
  mean_days = model.traps.sum(trap => trap.log_days.exp()) / F64(model.traps.size)
  range = max(spread(model), model.habitat.cell_size)
  Detection { rate: sightings / animals / mean_days, range }
}

// The guess, with its rate shared among all the cameras that would see an animal. At a long range
// those are hundreds, and a coarse grid can't follow the likelihood at a rate that much too high.
pub fn shared_out(model: Model, guess: Detection) -> Detection {
  trap_bells = exposure.bells_of(model.traps, model.habitat, guess, 0.0)
  reach = exposure.quick_reach(trap_bells)
  expected = model.nearest_homes.sum(home => exposure.quick_sum_at(home.spot, trap_bells, reach))
  excess = expected / model.animals.sum(animal => animal.sightings)
  Detection { ..guess, rate: guess.rate / max(excess, 1.0) }
}
