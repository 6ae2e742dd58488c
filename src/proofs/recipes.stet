part of recipes

spec fn steps_of(job: Job, lots: [Lot]) -> Int {
  lots.sum(lot => lot.weight.units / job.step.units)
}

spec fn within(position: Int, available: Int) -> Int { max(0, min(position, available)) }
