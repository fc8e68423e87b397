import random
import ./model
import ./samples

fn cross_all(index: Index) -> (List<Likely>, Crossing) {
  likely = pairs.likely_mates(index, index.roots())
  var crossed = Crossing.new(index.shelves)
  crossed.cross(index.shelves, index.roots(), likely)
  (likely, crossed)
}

// Tests have only one thread, so this does what several would: it starts some jobs, and finishes
// them in a random order.
test "the result is the same however jobs are split, and whichever finishes first" (seed: Int) {
  var rng = random.new(seed)
  threads = rng.between(2, 9)
  job_work = [0, 300, 2000][rng.below(3)]
  lines = samples.random_lines(seed, 300)
  index = samples.index_of(lines, 2)

  (likely, crossed) = cross_all(index)
  var agenda = Agenda { roots: index.roots() }, running = List<Job>()
  loop {
    while running.size < threads { running.push(agenda.take_job() else break) }
    if running.is_empty() { break }
    agenda.finish(
      running.swap_remove(rng.below(running.size)).run(index, likely, crossed, job_work)
    )
  }

  found = (take agenda.progress.found).into_report()
  expect samples.listed(found) == samples.listed(find_combinations(index, threads: 1))
  expect samples.named(index, found) == model.combinations(model.receipts_in(lines), 2)
}

test "a job that runs out of work hands back the rest of its branch" {
  index = samples.index_of(["a,b,c", "a,b,d", "a,c,d", "b,c,d"], 1)
  (likely, crossed) = cross_all(index)
  whole = Job.root(3).run(index, likely, crossed, default_job_work)
  expect whole.found.size() == 7 and whole.open.is_empty()

  var split = Job.root(3).run(index, likely, crossed, 1), jobs = 0
  while split.take_job() is not none { jobs += 1 }
  expect split.found.size() == 1 and jobs == 3
}

test "the result is the same however roots are grouped" (seed: Int, group_bytes: u8) {
  lines = samples.random_lines(seed, 300)
  index = samples.index_of(lines, 2)
  found = find_combinations(index, threads: 1, group_bytes: 4 * Int(group_bytes))
  expect samples.named(index, found) == model.combinations(model.receipts_in(lines), 2)
}
