// Runs the command on generated jobs, and has the goldsmith check each answer.
import random
import server/scenarios { run_command }
import ../goldsmith { Metal, Order, Spelling }
import ../main { with_tool }
import ../measures { Fineness, PositiveWeight }
import ../recipes { Lot, Target }
import ./draws { draw, draw_fineness, draw_order, draw_piece }

fn check_answer(order: Order, spelling: Spelling) {
  with_tool(() => {
    run = run_command(order.arguments(spelling))
    order.check(run)
    stamped = order.stamped(run)

    // The answer is the same, word for word, however the target is written.
    for target_spelling in Spelling.all {
      arguments = order.arguments(spelling, target_spelling)
      expect run_command(arguments) == run
      expect run_command("{arguments} --stamp") == stamped
    }

    expect run_command("{order.arguments(spelling)} --stamp") == stamped
  })

  // That was only a wrong option, so try the job that was meant too.
  if order.weight is some(asked) and asked < order.step {
    check_answer(Order { ..order, weight: order.step, step: asked }, spelling)
  }
}

type Thousandths = Int where 0 <= it <= 50_000
type Step = Int where 1 <= it <= 500
type Hallmark = Int where 101 <= it <= 1000
type Karat = Int where 1 <= it <= 24

test "the printed answer keeps the rules, for whole karats and hallmarks" (
  weight: Thousandths,
  karat: Karat,
  step: Step,
  fine_gold: Hallmark,
  lots: List<(Thousandths, Hallmark)>,
) with scenarios {
  order = Order {
    weight: (weight + 1) * 1000,
    karat: karat * 1_000_000,
    step: step * 1000,
    fine_gold: fine_gold * 24_000,
    scrap: lots.map(lot => Metal { weight: lot.0 * 1000, fineness: lot.1 * 24_000 }),
  }

  check_answer(order, :per_thousand)
}

test "the printed answer keeps the rules, for any job" (
  weight: PositiveWeight,
  karat: Target,
  step: PositiveWeight,
  fine_gold: Fineness,
  scrap: List<Lot>,
  spelling: Spelling,
) with scenarios {
  order = Order {
    weight: weight.units,
    karat,
    step: step.units,
    fine_gold,
    scrap: scrap.map(lot => Metal { weight: lot.weight.units, fineness: lot.fineness }),
  }

  check_answer(order, spelling)
}

// Generated values lean to the ends of their ranges, where one lot or one step is the whole melt.
// Here the weights are in proportion, at any size, so that several lots are blended.
test "the printed answer keeps the rules, for blends to any decimal place" (
  seed: u64,
  spelling: Spelling,
) with scenarios {
  var rng = random.new(seed)
  heaviest = 10.pow(rng.between(2, 18))
  order = Order { ..draw_order(edit rng, heaviest), weight: draw(edit rng, 1, heaviest) }
  check_answer(order, spelling)
}

type FewSteps = Int where 0 <= it <= 40
type AnyKarat = Int where 0 <= it <= 24
type FewMetals = List<(FewSteps, AnyKarat)> where it.size <= 4

// With so few values, ties are common: pieces at the karat, scrap of 0k, a melt of just the pieces.
test "the printed answer keeps the rules, for pieces of whole karats" (
  weight: FewSteps,
  karat: Karat,
  fine_gold: AnyKarat,
  lots: FewMetals,
  first_piece: (FewSteps, AnyKarat),
  other_pieces: FewMetals,
) with scenarios {
  order = Order {
    weight: if weight == 0 { none } else { (weight + 1) * 50_000 },
    karat: karat * 1_000_000,
    step: 100_000,
    fine_gold: fine_gold * 1_000_000,
    scrap: lots.map(lot => Metal { weight: lot.0 * 50_000, fineness: lot.1 * 1_000_000 }),
    pieces: ([first_piece] + other_pieces).map(piece => Metal {
      weight: (piece.0 + 1) * 100_000,
      fineness: piece.1 * 1_000_000,
    }),
  }

  check_answer(order, :karats)
}

test "the printed answer keeps the rules, for pieces to any decimal place" (
  seed: u64,
  spelling: Spelling,
) with scenarios {
  var rng = random.new(seed)
  heaviest = 10.pow(if rng.chance(0.3) { 18 } else { rng.between(2, 18) })
  var order = draw_order(edit rng, heaviest)
  if rng.chance(0.7) { order.weight = draw(edit rng, order.step, heaviest) }
  for _ in 0..rng.between(1, 4) {
    order.pieces.push(draw_piece(edit rng, heaviest / 3, order.step))
  }

  check_answer(order, spelling)
}

// The target is up to 6 parts per thousand from a mark, and the scale may be coarse enough to carry
// the melt past it.
test "the printed answer keeps the rules, for targets near a mark" (seed: u64, spelling: Spelling)
    with scenarios {
  var rng = random.new(seed)
  mark = [333, 375, 417, 585, 750, 875, 916, 999][rng.below(8)]
  karat = (mark + rng.between(-6, 6)) * 24_000 + [-24, -1, 0, 0, 1, 24][rng.below(6)]
  step = 10.pow(rng.between(3, 6))
  var order = Order {
    weight: draw(edit rng, step, 20_000_000),
    karat: min(karat, 24_000_000),
    step,
    fine_gold: 23_997_600,
    scrap: [Metal { weight: draw(edit rng, 0, 20_000_000), fineness: mark * 24_000 }],
  }

  if rng.chance(0.5) { order.pieces.push(draw_piece(edit rng, 20_000_000, step)) }

  check_answer(order, spelling)
}

test "pieces that are rounded as the message says keep the real melt at its karat" (
  seed: u64,
  spelling: Spelling,
) with scenarios {
  var rng = random.new(seed)
  step = draw(edit rng, 2, 1_000_000)
  var real = Order {
    weight: draw(edit rng, step, 100 * step),
    karat: draw_fineness(edit rng, 1),
    step,
    fine_gold: 23_997_600,
    scrap: [Metal { weight: draw(edit rng, 0, 50 * step), fineness: draw_fineness(edit rng, 0) }],
  }

  for _ in 0..rng.between(1, 4) {
    weight = rng.below(30) * step + rng.between(1, step - 1)
    fineness = if rng.chance(0.2) { real.karat } else { draw_fineness(edit rng, 0) }
    real.pieces.push(Metal { weight, fineness })
  }

  with_tool(() => {
    typed = real.rounded_as_told(run_command(real.arguments(spelling)))
    typed.check_real_melt(run_command(typed.arguments(spelling)), real.pieces)
  })
}
