import random

test "a sweep has each bell wherever it's above its cutoff" (seed: u32) {
  var rng = random.new(seed)
  bells = List.filled_by(3, _ => Bell {
    center: Spot { column: 1500.0 * rng.float(), row: 60.0 * rng.float() },
    fade: 10.0.pow(1.0 - 7.0 * rng.float()),
    log_height: 10.0 * rng.float(),
    log_cutoff: -(10.0.pow(2.7 * rng.float())),
  })

  start = Tile { first_column: side * rng.below(40), first_row: side }
  var sweep = Sweep<Int>.new(bells, start, 1500)
  skip_chance = if rng.chance(0.5) { 0.0 } else { 0.2 }
  for first_column in start.first_column..1500 by side {
    if rng.chance(skip_chance) { continue }
    tile = Tile { ..start, first_column }
    may_reach = sweep.may_reach(tile)
    sweep.move_to(tile, index => index, (_, _) => {})
    for index, bell in bells {
      nearest = Spot {
        column: bell.center.column.round()
          .clamp(F64(first_column), F64(min(first_column + side, 1500) - 1)),
        row: bell.center.row.round().clamp(F64(side), F64(2 * side - 1)),
      }

      if bell.log_at(nearest) > bell.log_cutoff {
        expect may_reach and sweep.spans.count(span => span.bell == index) == 1
      }
    }

    expect sweep.states == sweep.spans.map(span => span.bell)
  }
}
