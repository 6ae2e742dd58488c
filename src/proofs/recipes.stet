part of recipes

spec fn steps_of(job: Job, lots: [Lot]) -> Int {
  lots.sum(lot => lot.weight.units / job.step.units)
}

spec fn within(position: Int, available: Int) -> Int { max(0, min(position, available)) }

// The gold in the first `position` steps of the scrap.
spec fn gold_before(job: Job, lots: [Lot], position: Int) -> Int {
  claim if position <= 0 { result == 0 }

  last = lots.last() else return 0
  rest = lots[..lots.size - 1]
  gold_before(job, rest, position)
    + within(position - steps_of(job, rest), last.weight.units / job.step.units) * last.fineness
}

// The gold in the stretch of the row that `mix_at` takes.
spec fn gold_at(job: Job, lots: [Lot], end: Int) -> Int {
  size = job.melt_steps()
  gold_before(job, lots, end)
    - gold_before(job, lots, end - size)
    + within(end - steps_of(job, lots), size) * job.fine_gold
}

proof fn gold_in_one_step(job: Job, lots: [Lot], position: Int) {
  claim 0 <= gold_before(job, lots, position + 1) - gold_before(job, lots, position) <= 24_000_000
  claim if position >= steps_of(job, lots) {
    gold_before(job, lots, position + 1) == gold_before(job, lots, position)
  }

  if lots.size > 0 { gold_in_one_step(job, lots[..lots.size - 1], position) }
}

proof fn sliding_adds_one_step(job: Job, lots: [Lot], end: Int) {
  claim gold_at(job, lots, end + 1) <= gold_at(job, lots, end) + 24_000_000

  gold_in_one_step(job, lots, end)
  gold_in_one_step(job, lots, end - job.melt_steps())
}
