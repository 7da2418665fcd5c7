// The river trade, which booms and slumps every few decades whatever the player does.
import math { tau }
import random

const swing = 6

// Returns how many pounds a workshop's goods fetch above their usual price. The trade is at its
// usual level, and rising, when the town is founded.
pub fn level(seed: Int, town_age: Int) -> Int {
  var rng = random.new(seed)
  period = rng.between(40, 56)
  phase = F64(town_age % period) / F64(period)
  (F64(swing) * (tau * phase).sin()).round().to_int_clamped(-swing, swing)
}

pub table describe(level: Int) -> Str {
  ..=-4  => "slack"
  -3..=3 => "steady"
  else   => "brisk"
}

test "every town sees a boom and a slump in its first sixty years" (seed: Int) {
  levels = List.filled_by(60, age => level(seed, age))
  expect levels[0] == 0 and levels.max() == swing and levels.min() == -swing
}
