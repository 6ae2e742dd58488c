// Draws the numbers for generated jobs.
import random

// Ends in a random number of zeros, so that round numbers and ties come up as well as long numbers.
pub fn draw(edit rng: random.Rng, low: Int, high: Int) -> Int {
  number = rng.between(low, high)
  max(number - number % 10.pow(rng.below("{number}".size)), low)
}

pub fn draw_fineness(edit rng: random.Rng, low: Int) -> Int {
  if rng.chance(0.3) {
    draw(edit rng, low, 24_000_000)
  } else {
    24 * draw(edit rng, low.ceil_div(24), 1_000_000)
  }
}
