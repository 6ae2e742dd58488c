fn lot(weight: Weight, fineness: Str) -> Lot {
  Lot {
    weight,
    fineness: measures.read_fineness(fineness) else panic("a test's fineness is valid"),
  }
}

// 10 units of metal, on a scale that reads hundredths, with fine gold of 999.9.
fn job_for(karat: Int, scrap: List<Lot> = []) -> Job {
  Job { weight: 10, target: karat * 1_000_000, step: 0.01, fine_gold: 23_997_600, scrap }
}

// The recipe's steps: master alloy, then each lot from the poorest, then fine gold.
fn amounts(job: Job) -> List<Int> {
  mix = plan(job)
  var steps: List<Int> = [mix.master_alloy]
  for portion in mix.scrap { steps.push(portion.steps) }
  steps.push(mix.fine_gold)
  steps
}

test "7.50 of fine gold is a hair short of 18k, so it takes 7.51" {
  expect amounts(job_for(18)) == [249, 751]
  expect amounts(Job { ..job_for(18), fine_gold: 24_000_000 }) == [250, 750]
}

test "poor scrap is raised with fine gold, and the richest lot goes first" {
  expect amounts(job_for(18, [lot(50, "14k"), lot(50, "9k")])) == [0, 0, 599, 401]
}

test "rich scrap is lowered with master alloy, and the poorest lot goes first" {
  expect amounts(job_for(14, [lot(50, "22k"), lot(50, "18k")])) == [222, 778, 0, 0]
}

test "rich and poor scrap are blended with nothing added" {
  expect amounts(job_for(14, [lot(50, "22k"), lot(50, "9k")])) == [0, 615, 385, 0]
}

test "scrap that's already right is used by itself" {
  expect amounts(job_for(14, [lot(50, "22k"), lot(50, "14k"), lot(50, "9k")])) == [0, 0, 1000, 0, 0]
}

test "a small lot is used up, apart from what's below a step" {
  expect amounts(job_for(18, [lot(2.009, "14k"), lot(0.009, "22k")])) == [166, 200, 0, 634]
}

test "a weight between two steps is rounded up" {
  expect amounts(Job { ..job_for(18), weight: 10.001 }) == [250, 751]
  expect amounts(Job { ..job_for(18), weight: 0.001 }) == [0, 1]
}

test "scrap that's purer than the fine gold can reach a karat that the fine gold can't" {
  expect amounts(job_for(24, [lot(10, "24k"), lot(5, "22k")])) == [0, 0, 1000, 0]
  expect plan(job_for(24, [lot(9.99, "24k")])) fails :too_poor_without_pieces(_)
  expect plan(job_for(24)) fails :too_poor_without_pieces(_)
}

test "the largest weights on the finest scale" {
  most = lot(1_000_000_000_000, "12k")
  job = Job {
    weight: 1_000_000_000_000,
    target: 18_000_000,
    step: 0.000001,
    fine_gold: 24_000_000,
    scrap: List.filled(20, most),
  }

  expect amounts(job).last_items(2) == [500_000_000_000_000_000, 500_000_000_000_000_000]
}

fn piece(steps: PieceSteps, karat: Int) -> Piece { Piece { steps, fineness: karat * 1_000_000 } }

test "the rest of the melt makes up for what the pieces lack, or have to spare" {
  expect amounts(Job { ..job_for(18), pieces: [piece(200, 9)] }) == [124, 676]
  expect amounts(Job { ..job_for(14, [lot(50, "14k")]), pieces: [piece(200, 21)] }) == [100, 700, 0]
}

test "pieces that weigh more than was asked for all go in" {
  expect amounts(Job { ..job_for(18), pieces: [piece(700, 18), piece(800, 18)] }) == [0, 0]
}

test "rich pieces are thinned as far as their gold goes, with scrap of 0k before master alloy" {
  job = Job { ..job_for(18), pieces: [piece(1000, 22)] }
  expect amounts(Job { ..job, scrap: [lot(5, "9k")] }) == [222, 0, 0]
  expect amounts(Job { ..job, scrap: [lot(5, "9k"), lot(1, "0k")] }) == [122, 100, 0, 0]
  expect amounts(Job { ..job, scrap: [lot(5, "9k"), lot(5, "0k")] }) == [0, 222, 0, 0]
}

test "poor pieces get the lightest melt that brings them up" {
  job = Job { ..job_for(18), pieces: [piece(1000, 9)] }
  expect amounts(job) == [0, 1501]

  // Scrap makes it lighter only if it's purer than the fine gold.
  expect amounts(Job { ..job, scrap: [lot(50, "22k")] }) == [0, 1, 1500]
  expect amounts(Job { ..job, scrap: [lot(50, "24k")] }) == [0, 1500, 0]
}

test "scrap can bring pieces up when the fine gold can't, but only within a range of weights" {
  job = Job { ..job_for(18, [lot(6, "22k")]), fine_gold: 17_000_000, pieces: [piece(400, 14)] }
  expect amounts(Job { ..job, weight: 1 }) == [0, 400, 0]
  expect amounts(Job { ..job, weight: 18 }) == [0, 600, 800]
  expect plan(Job { ..job, weight: 18.01 }) fails :too_little
  expect plan(Job { ..job, scrap: [lot(3.999, "22k")] }) fails :pieces_too_poor
}

test "pieces that never reach the karat aren't blamed on the weight, and the other way round" {
  job = Job { ..job_for(24), fine_gold: 24_000_000, pieces: [piece(500, 18)] }
  most = lot(1_000_000_000_000, "24k")
  expect plan(job) fails :pieces_too_poor
  expect plan(Job { ..job, scrap: [most, most] }) fails :pieces_too_poor

  nearly = Job { ..job, target: 23_999_999, pieces: [piece(100_000_000, 18)] }
  expect plan(nearly) fails :too_heavy
  expect plan(Job { ..nearly, fine_gold: 0, scrap: List.filled(6, most) }) fails :too_heavy
  expect plan(Job { ..nearly, fine_gold: 0, scrap: List.filled(5, most) }) fails :pieces_too_poor
}

test "pure pieces and scrap may be too little for the weight" {
  job = Job { ..job_for(24), pieces: [piece(600, 24)] }
  expect amounts(Job { ..job, scrap: [lot(4, "24k")] }) == [0, 400, 0]
  expect plan(Job { ..job, scrap: [lot(3.99, "24k")] }) fails :too_little
}

test "a melt with pieces may weigh a trillion, and no more" {
  job = Job { ..job_for(12), step: 1, pieces: [piece(500_000_000_000, 24)] }
  expect amounts(job) == [500_000_000_000, 0]
  expect plan(Job { ..job, pieces: job.pieces + [piece(1, 12)] }) fails :too_heavy
  expect plan(Job { ..job, pieces: List.filled(20, piece(Int.max_value(), 24)) }) fails :too_heavy
  expect plan(Job {
    ..job,
    weight: 1_000_000_000_000,
    step: 3,
    pieces: [piece(1, 12)],
  }) fails :too_heavy
}

// Jobs small enough to try every mix, in whole karats and whole units of weight.
type SmallKarat = Int where 0 <= it <= 24
type SmallTarget = Int where 1 <= it <= 24
type SmallWeight = Int where 0 <= it <= 12
type SmallStep = Int where 1 <= it <= 3
data SmallLot { weight: SmallWeight, karat: SmallKarat }
type SmallLots = List<SmallLot> where it.size <= 4

// A choice of scrap: what it weighs, and its weight times its karat.
data Choice { weight: Int, gold: Int }

fn every_choice(lots: [SmallLot], step: Int) -> Set<Choice> {
  var choices = Set.of([Choice { weight: 0, gold: 0 }])
  for each_lot in lots {
    for choice in choices.keys() {
      for steps in 1..=each_lot.weight / step {
        weight = steps * step
        choices.add(Choice {
          weight: choice.weight + weight,
          gold: choice.gold + weight * each_lot.karat,
        })
      }
    }
  }

  choices
}

// The least fine gold in any weighable mix that's heavy and pure enough, up to twice the weight.
fn least_fine_gold(weight: Int, karat: Int, step: Int, fine_karat: Int, lots: [SmallLot]) -> Int? {
  choices = every_choice(lots, step)
  heaviest = 2 * weight + step
  for fine_steps in 0..=heaviest / step {
    fine = fine_steps * step
    for choice in choices {
      var total = choice.weight + fine
      while total < weight { total += step }  // This adds master alloy.
      if total <= heaviest and choice.gold + fine * fine_karat >= total * karat { return fine }
    }
  }

  none
}

test "agrees with a search of every mix" (
  weight_less_one: SmallWeight,
  karat: SmallTarget,
  step: SmallStep,
  fine_karat: SmallKarat,
  lots: SmallLots,
) {
  weight = weight_less_one + 1
  job = Job {
    weight: Weight(weight),
    target: karat * 1_000_000,
    step: Weight(step),
    fine_gold: fine_karat * 1_000_000,
    scrap: lots.map(small => lot(Weight(small.weight), "{small.karat}k")),
  }

  least = least_fine_gold(weight, karat, step, fine_karat, lots) else {
    expect plan(job) fails :too_poor_without_pieces(_)
    return
  }

  mix = plan(job)
  expect mix.fine_gold * step == least

  var total = (mix.master_alloy + mix.fine_gold) * step, gold = mix.fine_gold * step * fine_karat
  for portion in mix.scrap {
    expect Weight(portion.steps * step) <= portion.lot.weight
    total += portion.steps * step
    gold += portion.steps * step * (portion.lot.fineness / 1_000_000)
  }

  expect weight <= total < weight + step
  expect total * karat <= gold < total * karat + step * 24
}

type SmallSteps = Int where 1 <= it <= 4
type SmallPieces = List<(SmallSteps, SmallKarat)> where 1 <= it.size <= 3

// The least fine gold in a mix that weighs `weight` and has `gold`, on a scale that reads 1.
fn least_fine_gold_in(weight: Int, gold: Int, fine_karat: Int, choices: [Choice]) -> Int? {
  for fine in 0..=weight {
    if choices.any(c => c.weight + fine <= weight and c.gold + fine * fine_karat >= gold) {
      return fine
    }
  }

  none
}

test "with pieces, agrees with a search of every weight and every mix" (
  weight_less_one: SmallWeight,
  karat: SmallTarget,
  fine_karat: SmallKarat,
  lots: SmallLots,
  pieces: SmallPieces,
) {
  job = Job {
    weight: Weight(weight_less_one + 1),
    target: karat * 1_000_000,
    step: 1,
    fine_gold: fine_karat * 1_000_000,
    scrap: lots.map(small => lot(Weight(small.weight), "{small.karat}k")),
    pieces: pieces.map(small => piece(small.0, small.1)),
  }

  // Only the richest choice of each weight can need the least fine gold.
  choices = every_choice(lots, 1).keys()
  var richest = choices.sorted_by(choice => (choice.weight, -choice.gold))
  richest.dedup_by(choice => choice.weight)

  // No melt is heavier than 24 times the most that the pieces can weigh.
  own_weight = pieces.sum(small => small.0)
  own_gold = pieces.sum(small => small.0 * small.1)
  for melt in max(max(weight_less_one + 1, own_weight), own_gold / karat)..=24 * 12 {
    (room, needed) = (melt - own_weight, melt * karat - own_gold)
    least = least_fine_gold_in(room, needed, fine_karat, richest) else continue
    mix = plan(job)
    scrap_weight = mix.scrap.sum(portion => portion.steps)
    gold = mix.fine_gold * fine_karat
      + mix.scrap.sum(portion => portion.steps * (portion.lot.fineness / 1_000_000))
    expect mix.master_alloy + scrap_weight + mix.fine_gold == room
    expect mix.fine_gold == least
    expect needed <= gold < needed + 24
    expect mix.master_alloy == 0
      or choices.all(choice => choice.weight <= scrap_weight or choice.gold > gold)
    return
  }

  if choices.any(choice => own_gold + choice.gold >= (own_weight + choice.weight) * karat) {
    expect plan(job) fails :too_little
  } else {
    expect plan(job) fails :pieces_too_poor
  }
}
