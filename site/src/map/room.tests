import random

fn any_rect(edit rng: random.Rng, largest: Int) -> Rect {
  (left, top) = (F64(rng.below(15) - 12), F64(rng.below(15) - 12))
  Rect { left, top, right: left + F64(rng.below(largest)), bottom: top + F64(rng.below(largest)) }
}

// The edges are whole numbers, so the best shift is too.
test "the least shift is as short as any that a search of every point finds" (seed: u32) {
  var rng = random.new(seed), lengths = List<F64>()
  allowed = any_rect(edit rng, 28)
  barred = List.filled_by(rng.below(14), _ => any_rect(edit rng, 18))
  for x in -12..=30 {
    for y in -12..=30 {
      shift = Point { x: F64(x), y: F64(y) }
      if is_free(shift, allowed, barred) { lengths.push(F64(x * x + y * y)) }
    }
  }

  expect least_shift(allowed, barred).map(found => found.x * found.x + found.y * found.y)
    == lengths.min()
}
