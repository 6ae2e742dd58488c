import ./measures { PositiveWeight }

const ten_of_18k = Job {
  weight: 10,
  target: 18_000_000,
  step: 0.01,
  fine_gold: 23_997_600,
  scrap: [],
}

fn answer(job: Job) -> Text {
  mix = recipes.plan(job) catch e { return refusal(job, e) }
  recipe(job, mix, with_mark: false)
}

test "a recipe lists every ingredient, with the richest scrap first" {
  scrap: List<Lot> = [
    Lot { weight: 30, fineness: 9_000_000 },
    Lot { weight: 4.205, fineness: 14_040_000 },
  ]

  expect answer(Job { ..ten_of_18k, scrap }) == """
    Ingredient       Karat  Fineness  On hand  Weigh out
    Scrap           14.04k       585    4.205       4.20
    Scrap               9k       375    30.00       1.21
    Fine gold     23.9976k     999.9                4.59
    Master alloy        0k         0                0.00

    Weight: 10.00, exactly the target
    Purity: 18k (750.029 fine), which is less than 0.001k over the target

    """
}

test "an excess of weight or purity is shown" {
  expect answer(Job { ..ten_of_18k, weight: 9.95, step: 0.1 }).lines().last_items(2) == [
    "Weight: 10.0, which is 0.05 over the target",
    "Purity: 18.238k (759.924 fine), which is 0.238k over the target",
  ]
}

test "only an exact purity is called exact" {
  expect answer(Job { ..ten_of_18k, fine_gold: 24_000_000 })
    .ends_with("Purity: 18k (750 fine), exactly the target\n")
  expect answer(Job { ..ten_of_18k, target: 17_998_199 })
    .ends_with("Purity: 17.9982k (749.925 fine), which is 0.000001k over the target\n")
}

test "a refusal says whether scrap that's pure enough is missing or short" {
  job = Job { ..ten_of_18k, target: 24_000_000 }
  start = "can't make 10.00 of 24k: the fine gold is only 23.9976k, and"
  richest = "The richest weighable mix of 10.00 or more is"
  expect answer(Job { ..job, scrap: [Lot { weight: 0.009, fineness: 24_000_000 }] })
    == "{start} no weighable scrap is pure enough. {richest} 23.997k (999.9 fine)."
  expect answer(Job { ..job, scrap: [Lot { weight: 9.99, fineness: 24_000_000 }] })
    == "{start} too little of the scrap is pure enough. {richest} 23.999k (999.999 fine)."
}

test "a refusal adds up more pure scrap than an Int holds" {
  job = Job {
    ..ten_of_18k,
    weight: 1_000_000_000_000,
    target: 24_000_000,
    step: 600_000_000_000,
    scrap: [Lot { weight: 600_000_000_000, fineness: 24_000_000 }]
      + List.filled(20, Lot { weight: 599_000_000_000, fineness: 24_000_000 }),
  }

  expect answer(job).contains("falls short when it's weighed in whole scale steps")
}

test "the karat that's shown is on the same side of the target as the mix" (
  drawn: Job,
  weight: PositiveWeight,
) {
  job = if each(true, false) { drawn } else { Job { ..drawn, weight, pieces: [] } }
  mix = recipes.plan(job) catch e {
    if e is :too_poor_without_pieces(richest) { expect shown_fineness(job, richest) < job.target }
    return
  }

  expect shown_fineness(job, mix) >= job.target
}
