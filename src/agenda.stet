// Shares the search among threads.
//
// A few branches can hold most of the work, and nothing says in advance which. So a job explores
// for a fixed amount of work, and then hands back the branches that it hasn't finished. Each of
// their remaining children is a new job, for any thread, and may be split again in the same way.
import parallel
import ./combinations { Combinations }
import ./crossing { Crossing }
import ./groups
import ./index { Index, Product }
import ./pairs { Likely }
import ./search { Branch }

// About a millisecond, in the units of `Branch.work_for`.
pub const default_job_work = 1 << 20

type Job = root(Product) | child(Frozen<Branch>, Int)

// A branch whose children from `next` on haven't been started. There's at least one of those.
type Open { branch: Frozen<Branch>, next: Int = 0 }

// What has been found so far, and what's left of the branches that have been started.
type Progress { found: Combinations = Combinations.new(), open: List<Open> = [] }

// `roots` haven't been started.
type Agenda { roots: List<Product> = [], progress: Progress = Progress {} }

// The roots' bitmaps are made a group at a time. `crossed` has the current group's, and `waiting`
// has the later groups, with the next one last.
pub type Search {
  index: read Index,
  likely: [Likely],
  job_work: Int,
  waiting: List<[Product]>,
  crossed: Crossing,
  agenda: Agenda = Agenda {},
}

// Returns every closed frequent combination, commonest first.
pub fn find_combinations(
  index: Index,
  threads: Int,
  job_work: Int = default_job_work,
  group_bytes: Int? = none,
) -> Combinations {
  roots = index.roots()
  likely = pairs.likely_mates(index, roots)
  var search = Search.new(index, roots, likely, job_work, group_bytes)
  while not search.is_finished() { search.run(threads, pauses: _ => false) }
  search.into_found().into_report()
}

pub fn Search.new(
  index: Index,
  roots: [Product],
  likely: [Likely],
  job_work: Int,
  group_bytes: Int? = none,
) -> Search {
  grouped = groups.split(roots, group_bytes else groups.default_group_bytes(index), root => {
    crossing.bytes_for(index, root, likely[root])
  })

  Search {
    index,
    likely,
    job_work,
    waiting: grouped.reversed(),
    crossed: Crossing.new(index.shelves),
  }
}

pub fn Search.is_finished(self) -> Bool { @waiting.is_empty() and @agenda.is_empty() }

// Works to the end of a group. It returns sooner if it `pauses` at the number of combinations that
// it holds, once the jobs that are running have finished.
pub fn Search.run(edit self, threads: Int, pauses: pure fn(Size) -> Bool) {
  if @agenda.is_empty() {
    group = @waiting.pop() else return
    @crossed.cross(@index.shelves, group, @likely)
    @agenda.roots = group.reversed()
  }

  @agenda = parallel.work_through(
    replace(edit @agenda, Agenda {}),
    at_once: threads,
    next: (edit agenda) => if pauses(agenda.progress.found.size()) {
      none
    } else {
      agenda.take_job()
    },
    run: (take job) => job.run(@index, @likely, @crossed, @job_work),
    finish: (edit agenda, take finished) => agenda.finish(finished),
  )
}

// How many combinations it holds. Some may be versions of others, without their worst sellers.
pub fn Search.held(self) -> Size { @agenda.progress.found.size() }

// Drops those versions, where it holds the longer one too.
pub fn Search.drop_covered(edit self) {
  @agenda.progress.found = replace(edit @agenda.progress.found, Combinations.new()).into_report()
}

// This frees the roots' bitmaps, which makes room to sort what was found.
pub fn Search.into_found(take self) -> Combinations { take @agenda.progress.found }

fn Agenda.is_empty(self) -> Bool { @roots.is_empty() and @progress.open.is_empty() }

// Open branches come before new products, so that few are in memory at once.
fn Agenda.take_job(edit self) -> Job? {
  if take @progress.take_job() is some(job) { return job }
  :root(try @roots.pop())
}

fn Agenda.finish(edit self, take progress: Progress) {
  @progress.found.add_all(progress.found)
  @progress.open.append(take progress.open)
}

fn Progress.take_job(edit self) -> Job? {
  edit latest = try @open.last()
  job = Job.child(latest.branch, latest.next)
  latest.next += 1
  if latest.next == latest.branch.child_count() { @open.pop() }
  job
}

// Explores depth first, until nothing is left or it has done `work_limit` of work.
fn Job.run(
  take self,
  index: Index,
  likely: [Likely],
  crossed: Crossing,
  work_limit: Int,
) -> Progress {
  var progress = Progress {}, work = 0, job = self
  loop {
    (grown, cost) = match job {
      :root(product) => {
        (mates, grid) = crossed.grid_of(product, likely[product], index.min_count)
        count = index.sales[product]
        found = Branch.of_root(product, count, mates, grid, index.min_count, edit progress.found)
        (found, Int(count))
      }
      :child(parent, at) => (parent.child(at, edit progress.found), parent.work_for(at))
    }

    if take grown is some(branch) { progress.open.push(Open { branch: Frozen.of(branch) }) }
    work += cost
    if work >= work_limit { return progress }
    job = progress.take_job() else return progress
  }
}
