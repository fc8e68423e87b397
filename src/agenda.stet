// Shares the search among threads.
//
// A few branches can hold most of the work, and nothing says in advance which. So a job explores
// for a fixed amount of work, and then hands back the branches that it hasn't finished. Each of
// their remaining children is a new job, for any thread, and may be split again in the same way.
import parallel
import ./combinations { Combinations }
import ./index { Index, Product }
import ./pairs
import ./search { Branch }

// About a millisecond, in the units of `Branch.work_for`.
const default_job_work = 1 << 20

type Job = root(Product) | child(Frozen<Branch>, Int)

// A branch whose children from `next` on haven't been started. There's at least one of those.
type Open { branch: Frozen<Branch>, next: Int = 0 }

// What has been found so far, and what's left of the branches that have been started.
type Progress { found: Combinations = Combinations.new(), open: List<Open> = [] }

type Agenda { product_count: Int, next_product: Product = 0, progress: Progress = Progress {} }

// Returns every closed frequent combination, commonest first.
pub fn find_combinations(
  index: Index,
  threads: Int,
  job_work: Int = default_job_work,
) -> Combinations {
  parallel
    .work_through(
      Agenda { product_count: index.names.size },
      at_once: threads,
      next: (edit agenda) => agenda.take_job(),
      run: (take job) => job.run(index, job_work),
      finish: (edit agenda, take progress) => agenda.finish(progress),
    )
    .into_combinations()
}

// Open branches come before new products, so that few are in memory at once.
fn Agenda.take_job(edit self) -> Job? {
  if take @progress.take_job() is some(job) { return job }
  if @next_product == @product_count { return none }
  @next_product += 1
  :root(@next_product - 1)
}

fn Agenda.finish(edit self, take progress: Progress) {
  @progress.found.add_all(progress.found)
  @progress.open.append(take progress.open)
}

fn Agenda.into_combinations(take self) -> Combinations { (take @progress.found).into_report() }

fn Progress.take_job(edit self) -> Job? {
  edit latest = try @open.last()
  job = Job.child(latest.branch, latest.next)
  latest.next += 1
  if latest.next == latest.branch.child_count() { @open.pop() }
  job
}

// Explores depth first, until nothing is left or it has done `work_limit` of work.
fn Job.run(take self, index: Index, work_limit: Int) -> Progress {
  var progress = Progress {}, work = 0, job = self
  loop {
    (grown, cost) = match job {
      :root(product) => (start(index, product, edit progress.found), Int(index.sales[product]))
      :child(parent, at) => (parent.child(at, edit progress.found), parent.work_for(at))
    }

    if take grown is some(branch) { progress.open.push(Open { branch: Frozen.of(branch) }) }
    work += cost
    if work >= work_limit { return progress }
    job = progress.take_job() else return progress
  }
}

// A product has no closed combinations of its own if a worse seller is in all of its baskets.
fn start(index: Index, root: Product, edit found: Combinations) -> Branch? {
  count = index.sales[root]
  is_covered = index.basket(root, 0).any(other => {
    other > root and every number in 1..count { index.basket(root, number).has(other) }
  })

  if is_covered { return none }
  (partners, grid) = pairs.partners_of(index, root)
  Branch.of_root(root, count, partners, grid, index.min_count, edit found)
}
