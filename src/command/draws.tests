// Draws the numbers for generated jobs.
import random
import ../goldsmith { Metal, Order }

// Ends in a random number of zeros, so that round numbers and ties come up as well as long numbers.
pub fn draw(edit rng: random.Rng, low: Int, high: Int) -> Int {
  number = rng.between(low, high)
  max(number - number % 10.pow(rng.below("{number}".size)), low)
}

pub fn draw_fineness(edit rng: random.Rng, low: Int) -> Int {
  if rng.chance(0.3) {
    draw(edit rng, low, 24_000_000)
  } else {
    24 * draw(edit rng, low.ceil_div(24), 1_000_000)
  }
}

// A karat, fine gold, and a scale and scrap that suit a melt of up to `heaviest`. The caller adds a
// weight, pieces or both.
pub fn draw_order(edit rng: random.Rng, heaviest: Int) -> Order {
  var order = Order {
    weight: none,
    karat: draw_fineness(edit rng, 1),
    step: draw(edit rng, 1, max(heaviest / 10.pow(rng.between(1, 8)), 1)),
    fine_gold: draw_fineness(edit rng, if rng.chance(0.5) { 23_000_000 } else { 0 }),
    scrap: [],
  }

  for _ in 0..rng.below(7) {
    weight = draw(edit rng, 0, heaviest / 3)
    order.scrap.push(Metal { weight, fineness: draw_fineness(edit rng, 0) })
  }

  order
}

pub fn draw_piece(edit rng: random.Rng, heaviest: Int, step: Int) -> Metal {
  weight = draw(edit rng, 1, heaviest).round_up(step)
  Metal { weight, fineness: draw_fineness(edit rng, 0) }
}
