// Shares the search among threads.
//
// A few branches can hold most of the work, and nothing says in advance which. So a job explores
// for a fixed amount of work, and then hands back the branches that it hasn't finished. Each of
// their remaining children is a new job, for any thread, and may be split again in the same way.
import parallel
import system
import ./combinations { Combinations }
import ./crossing { Crossing }
import ./groups
import ./index { Index, Product }
import ./pairs { Likely }
import ./search { Branch }

// About a millisecond, in the units of `Branch.work_for`.
const default_job_work = 1 << 20

type Job = root(Product) | child(Frozen<Branch>, Int)

// A branch whose children from `next` on haven't been started. There's at least one of those.
type Open { branch: Frozen<Branch>, next: Int = 0 }

// What has been found so far, and what's left of the branches that have been started.
type Progress { found: Combinations = Combinations.new(), open: List<Open> = [] }

// `roots` haven't been started. No job is, while more than `pause_at` combinations are held.
type Agenda {
  roots: List<Product>,
  progress: Progress = Progress {},
  pause_at: Int = system.no_limit,
}

// Returns every closed frequent combination, commonest first.
pub fn find_combinations(
  index: Index,
  threads: Int,
  job_work: Int = default_job_work,
  group_bytes: Int? = none,
) -> Combinations {
  roots = index.roots()
  likely = pairs.likely_mates(index, roots)
  found = search_all(index, roots, likely, none, threads, job_work, group_bytes)
  (found else panic("it has no limit")).into_report()
}

// The same, or none if there are more than `most`. Each combination has only its roots, which stand
// in for their twins. A standing order can have hundreds of those, in millions of combinations.
pub fn find_at_most(
  index: Index,
  most: Size,
  threads: Int,
  job_work: Int = default_job_work,
) -> Combinations? {
  roots = index.roots()
  wanted = Set.of(roots)
  likely = pairs.likely_mates(index, roots).map(each => each.among(wanted))
  found = (try search_all(index, roots, likely, most, threads, job_work, none)).into_report()
  if found.size() <= most { found } else { none }
}

// Returns none if it stops early, because the report would have more than `most`.
//
// What's found can't just be counted, since a combination is also found without its worst sellers.
// But of any two versions, one covers the other. So a report of any part of what's found has each
// at most once, and is no longer than the whole report, whichever jobs have finished.
fn search_all(
  index: Index,
  roots: [Product],
  likely: [Likely],
  most: Size?,
  threads: Int,
  job_work: Int,
  group_bytes: Int?,
) -> Combinations? {
  var agenda = Agenda { roots: [] }, crossed = Crossing.new(index.shelves)
  if most is some(limit) { agenda.pause_at = limit + limit / 2 }
  for group in groups.split(
    roots,
    group_bytes else groups.default_group_bytes(index),
    root => crossing.bytes_for(index, root, likely[root]),
  ) {
    crossed.cross(index.shelves, group, likely)
    agenda.roots = group.reversed()
    loop {
      agenda = parallel.work_through(
        agenda,
        at_once: threads,
        next: (edit waiting) => waiting.take_job(),
        run: (take job) => job.run(index, likely, crossed, job_work),
        finish: (edit waiting, take finished) => waiting.finish(finished),
      )

      if not agenda.is_paused() { break }
      agenda.progress.found = (take agenda.progress.found).into_report()
      if most is some(limit) and agenda.progress.found.size() > limit { return none }
    }
  }

  take agenda.progress.found
}

fn Agenda.is_paused(self) -> Bool { @progress.found.size() > @pause_at }

// Open branches come before new products, so that few are in memory at once.
fn Agenda.take_job(edit self) -> Job? {
  if @is_paused() { return none }
  if take @progress.take_job() is some(job) { return job }
  :root(try @roots.pop())
}

fn Agenda.finish(edit self, take progress: Progress) {
  @progress.found.add_all(progress.found)
  @progress.open.append(take progress.open)
}

fn Progress.take_job(edit self) -> Job? {
  edit latest = try @open.last()
  job = Job.child(latest.branch, latest.next)
  latest.next += 1
  if latest.next == latest.branch.child_count() { @open.pop() }
  job
}

// Explores depth first, until nothing is left or it has done `work_limit` of work.
fn Job.run(
  take self,
  index: Index,
  likely: [Likely],
  crossed: Crossing,
  work_limit: Int,
) -> Progress {
  var progress = Progress {}, work = 0, job = self
  loop {
    (grown, cost) = match job {
      :root(product) => {
        (mates, grid) = crossed.grid_of(product, likely[product], index.min_count)
        count = index.sales[product]
        found = Branch.of_root(product, count, mates, grid, index.min_count, edit progress.found)
        (found, Int(count))
      }
      :child(parent, at) => (parent.child(at, edit progress.found), parent.work_for(at))
    }

    if take grown is some(branch) { progress.open.push(Open { branch: Frozen.of(branch) }) }
    work += cost
    if work >= work_limit { return progress }
    job = progress.take_job() else return progress
  }
}
