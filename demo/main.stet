// A feed builder whose four tasks share one link. It's run without guessing, and then with it.
// Then one task merges lists, with one stream and with several, and last with its lookups named.

import prefetch { Options, Page, Pager, Region, Report, StreamCount, TaskId }
import random
import unicode

const posts = Region { first: 0, end: 1_000_000 }
const rankings = Region { first: 2_000_000, end: 3_000_000 }
const profiles = Region { first: 4_000_000, end: 5_000_000 }

const touches_per_job = 20_000

// How long a task works on a page once it has it, in nanoseconds.
const work_per_page = 3000

// How many touches there are in a round of the merge.
const round_length = 5

// A job that `names_profiles` follows each lookup by naming the profile of the next round.
data Job { name: Text, pages: List<Page>, streams: StreamCount = 1, names_profiles: Bool = false }

type Worker { task: TaskId, done: Size = 0, ready_at: Int = 0, waited: Int = 0 }

fn feed_jobs() -> List<Job> {
  var rng = random.new(2027)
  var timeline = List<Page>()
  var threads = List<Page>()
  var friends = List<Page>()
  for i in 0..touches_per_job {
    // A scan of recent posts, which stops now and then to look up an author.
    timeline.push(if rng.below(12) == 0 { any_page(edit rng, profiles) } else { posts.first + i })
    friends.push(any_page(edit rng, profiles))
  }

  // Comment threads are short scans that begin anywhere.
  while threads.size < touches_per_job {
    start = rng.between(posts.first, posts.end - 40)
    for page in start..start + rng.between(5, 40) { threads.push(page) }
  }

  threads.truncate(touches_per_job)
  [
    Job { name: "timeline", pages: timeline },
    Job { name: "ranking", pages: List.filled_by(touches_per_job, i => rankings.end - 1 - 7 * i) },
    Job { name: "threads", pages: threads },
    Job { name: "friends", pages: friends },
  ]
}

// Takes a page from each of four lists in turn, and then looks up a profile.
fn merge_job(streams: StreamCount) -> Job {
  var rng = random.new(2027), pages = List<Page>()
  for i in 0..touches_per_job / round_length {
    for start in [0, 130_000, 420_000, 870_000] { pages.push(posts.first + start + i) }
    pages.push(any_page(edit rng, profiles))
  }

  Job { name: streams.with_noun("stream", "streams"), pages, streams }
}

fn naming_job() -> Job {
  Job { ..merge_job(5), name: "5, named", names_profiles: true }
}

fn any_page(edit rng: random.Rng, region: Region) -> Page {
  region.first + rng.below(region.end - region.first)
}

// Returns each job's report, and how long it waited.
fn run(jobs: [Job], options: Options) -> List<(Report, Int)> {
  var pager = Pager.new(options), workers = List<Worker>()
  for job in jobs {
    task = pager.add_task(job.streams)
    for region in [posts, rankings, profiles] { pager.map(task, region) }
    workers.push(Worker { task })
  }

  // The clock only goes forward, so the worker that's ready soonest always goes next.
  while workers.find_min_by(worker => (worker.done == touches_per_job, worker.ready_at))
      is some(i) {
    edit worker = workers[i]
    page = jobs[i].pages.get(worker.done) else break
    touch = pager.touch(worker.task, page, worker.ready_at)
    if jobs[i].names_profiles
        and profiles.has(page)
        and jobs[i].pages.get(worker.done + round_length) is some(next) {
      pager.name_page(worker.task, next)
    }

    worker.waited += touch.ready_at - worker.ready_at
    worker.ready_at = touch.ready_at + work_per_page
    worker.done += 1
  }

  workers.map(worker => (pager.task_report(worker.task).settled(), worker.waited))
}

fn milliseconds(nanoseconds: Int) -> Text { "{(F64(nanoseconds) / 1e6).to_fixed(1)} ms" }

// Runs the jobs together, and returns a row for each.
fn rows_for(jobs: [Job]) -> List<List<Text>> {
  unaided = jobs.map(job => Job { ..job, names_profiles: false })
  without = run(unaided, Options { frames: 4096, max_reach: 0 })
  var rows = List<List<Text>>()
  for i, (report, waited) in run(jobs, Options { frames: 4096 }) {
    counts = [report.misses, report.useful, report.late, report.wasted].map(n => n.with_commas())
    rows.push([jobs[i].name] + counts + [milliseconds(waited), milliseconds(without[i].1)])
  }

  rows
}

fn print_table(title: Text, rows: List<List<Text>>) {
  heading: List<Text> = [title, "misses", "useful", "late", "wasted", "waited", "unaided"]
  alignments: List<unicode.Align> = [:left, :right, :right, :right, :right, :right, :right]
  Console.print(unicode.format_table([heading] + rows, alignments).trim_end())
}

fn main() {
  print_table("task", rows_for(feed_jobs()))
  Console.print("")
  merges = [merge_job(1), merge_job(4), merge_job(5), naming_job()]
  print_table("merge", merges.flat_map(job => rows_for([job])))
}
