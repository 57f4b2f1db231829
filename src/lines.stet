// Whose turn it is among each clerk's own tasks.
//
// That only matters when a burst ends or a task joins the line. So each line has a plan, a number
// of ticks of which only the last can end a burst, and the caller just counts it down. The turns
// are taken all at once, when the plan runs out or the line changes.
//
// A plan can only go round and round a short line. So in a long one, the jobs that it passes are
// tied into a bundle, which takes its turns as one job and may be bundled again. The line is soon
// short, and a bundle is only untied when a plan ends in it or a task joins in the middle of it.
import ./numbers { Natural }
import ./tree { Id }
import ./workload { Task }

// A plan looks no further than this, so a long line is as cheap to join as a short one.
const jobs_in_plan = 8

// Jobs with so little left aren't worth bundling, since they'd soon be untied again.
const few_ticks = 8

// A plan that would be longer is made in several parts, which keeps its sums from overflowing.
const longest_plan = 1 << 50

// A position in `Lines.jobs`, whose first item isn't used.
pub type JobId = u32
const no_job: JobId = 0

// Copies of one task that have got equally far, and are next to each other in their clerk's line.
//
// A job with `members` is a bundle, with the sum of their `copies` and the least `ticks_left`. They
// stay as they were when it was tied, and its `run` is the ticks that it had left then.
data Job {
  task: Size,
  clerk: Id,
  run: Natural,
  sleep: Natural,
  copies: Natural,
  ticks_left: Natural,
  bursts_left: Natural,
  next: JobId = no_job,
  members: JobId = no_job,  // The first, whose `next` leads to the others.
}

// A clerk's ready jobs, as they stood when the plan was made.
data Line {
  first: JobId = no_job,
  last: JobId = no_job,
  planned: Size = 0,
  round: Natural = 0,     // If the plan goes round the line, the ticks that one round takes.
  ticks_at_end: Int = 0,  // The ticks that the clerk will have run by the end of the plan.
}

pub type Lines { jobs: List<Job>, unused: List<JobId> = [], lines: List<Line> }

// For each account, the ticks that it will have run when its countdown ends.
pub spec fn Lines.totals(self) -> [Int] { @lines.map(line => line.ticks_at_end) }

pub spec fn Lines.has_job(self, clerk: Id) -> Bool {
  @lines.get(clerk) is some(line) and line.first != no_job
}

// True if one clerk's total has moved by this much, and nobody else's has.
spec fn moves_total(before: [Int], after: [Int], clerk: Int, ticks: Int) -> Bool {
  0 <= clerk < before.size and after == before.with_item_at(clerk, before[clerk] + ticks)
}

// A job that has left its line, and has to join it again after this many ticks.
pub data Sleeper { job: JobId, sleep: Natural }

pub fn Lines.new(account_count: Size) -> Lines {
  claim result.totals().size == account_count and every total in result.totals() { total == 0 }

  Lines { jobs: [Job.of(0, Task { clerk: 0, run: 1 })], lines: List.filled(account_count, Line {}) }
}

// Makes a job for the task at this position in the script. It isn't in a line yet.
pub fn Lines.add_task(edit self, index: Size, task: Task) -> JobId {
  claim @totals() == old @totals()

  @add(Job.of(index, task))
}

fn Job.of(index: Size, task: Task) -> Job {
  Job {
    task: index,
    clerk: task.clerk,
    run: task.run,
    sleep: task.sleep,
    copies: task.copies,
    ticks_left: task.run,
    bursts_left: task.repeat,
  }
}

pub fn Lines.task_of(self, id: JobId) -> Size { @jobs[id].task }

pub fn Lines.clerk_of(self, id: JobId) -> Id { @jobs[id].clerk }

// Returns the ticks that a clerk will have run when their countdown ends.
pub fn Lines.ticks_at_end(self, clerk: Id) -> Int {
  claim clerk < @totals().size and result == @totals()[clerk]

  @lines[clerk].ticks_at_end
}

// Puts a job at the back of its clerk's line, and sets their countdown for a new plan.
pub fn Lines.join(edit self, id: JobId, edit countdown: Natural) {
  claim countdown > 0
  claim moves_total(old @totals(), @totals(), (old self).clerk_of(id), countdown - old countdown)

  clerk = @jobs[id].clerk
  if countdown > 0 {
    // The plan hasn't run out, so no burst ends in these turns.
    @lines[clerk].ticks_at_end -= countdown
    _ = @take_turns(clerk, @lines[clerk].planned - countdown)
  }

  @push_back(clerk, id)
  countdown = @plan(clerk)
}

// Follows a countdown that has ended with another, unless that leaves the line empty.
pub fn Lines.end_plan(edit self, clerk: Id, edit countdown: Natural) -> Sleeper? {
  require countdown == 0
  claim moves_total(old @totals(), @totals(), clerk, countdown)
  claim (countdown > 0) == @has_job(clerk)

  sleeper = @take_turns(clerk, @lines[clerk].planned)
  if @lines[clerk].first != no_job { countdown = @plan(clerk) }
  sleeper
}

// Plans up to the first tick that may end a burst, or to the last job that's looked at. In a bundle
// that's the first tick of its last round, and taking that turn unties it.
fn Lines.plan(edit self, clerk: Id) -> Size {
  claim result > 0 and moves_total(old @totals(), @totals(), clerk, result)

  var id = @lines[clerk].first, last = id, round = 0, fewest_left = Int.max_value(), ticks_ahead = 0
  for _ in 0..jobs_in_plan {
    job = @jobs[id]
    if job.ticks_left < fewest_left { (fewest_left, ticks_ahead) = (job.ticks_left, round) }
    round += min(job.copies, longest_plan)
    (last, id) = (id, job.next)
    if id == no_job { break }
  }

  if id != no_job and fewest_left > few_ticks and round < longest_plan {
    @tie(@lines[clerk].first, last, copies: round, ticks_left: fewest_left)
  }

  to_burst_end = i128(fewest_left - 1) * round + ticks_ahead + 1
  in_sight = if id == no_job { longest_plan } else { min(round, longest_plan) }
  @lines[clerk].start_plan(Int(min(to_burst_end, i128(in_sight))), round)
}

inline fn Lines.first_job(self, clerk: Id) -> Job { @jobs[@lines[clerk].first] }

inline fn Job.is_bundle(self) -> Bool { @members != no_job }

// Makes a bundle of some jobs that have others after them. It takes the place of the first.
fn Lines.tie(edit self, first: JobId, last: JobId, copies: Natural, ticks_left: Natural) {
  next = replace(edit @jobs[last].next, no_job)
  members = @add(@jobs[first])
  @jobs[first] = Job { ..@jobs[first], run: ticks_left, copies, ticks_left, next, members }
}

// Replaces the bundle at the front of a line with its members, and brings them up to date.
fn Lines.untie_first(edit self, clerk: Id) {
  claim @totals() == old @totals()

  bundle = @first_job(clerk)
  edit line = @lines[clerk]
  @unused.push(replace(edit line.first, bundle.members))
  var id = bundle.members, last = id
  while id != no_job {
    @jobs[id].ticks_left -= bundle.run - bundle.ticks_left
    (last, id) = (id, @jobs[id].next)
  }

  @jobs[last].next = bundle.next
  if bundle.next == no_job { line.last = last }
}

inline fn Line.start_plan(edit self, ticks: Size, round: Natural) -> Size {
  require ticks > 0

  (@planned, @round) = (ticks, round)
  @ticks_at_end += ticks
  ticks
}

// Brings a line up to date with some ticks of its plan.
fn Lines.take_turns(edit self, clerk: Id, ticks_run: Size) -> Sleeper? {
  claim @totals() == old @totals()

  line = @lines[clerk]
  var ticks: Int = ticks_run
  if ticks > line.round {
    rounds = (ticks - 1) / line.round
    ticks -= rounds * line.round
    var id = line.first
    while id != no_job {
      @jobs[id].ticks_left -= rounds
      id = @jobs[id].next
    }
  }

  while ticks > 0 {
    while @first_job(clerk).is_bundle() and @first_job(clerk).copies > ticks { @untie_first(clerk) }

    id = @pop_copies(clerk, ticks)
    ticks -= @jobs[id].copies
    @jobs[id].ticks_left -= 1
    if @jobs[id].ticks_left == 0 { return @end_burst(id) }
    @push_back(clerk, id)
  }

  none
}

inline fn Lines.end_burst(edit self, id: JobId) -> Sleeper? {
  edit job = @jobs[id]
  job.bursts_left -= 1
  job.ticks_left = job.run
  if job.bursts_left > 0 { return Sleeper { job: id, sleep: job.sleep } }

  @unused.push(id)
  none
}

// Takes up to this many copies of the first job out of a line.
inline fn Lines.pop_copies(edit self, clerk: Id, most: Natural) -> JobId {
  id = @lines[clerk].first
  if @jobs[id].copies > most {
    @jobs[id].copies -= most
    return @add(Job { ..@jobs[id], copies: most, next: no_job })
  }

  @lines[clerk].first = replace(edit @jobs[id].next, no_job)
  id
}

inline fn Lines.push_back(edit self, clerk: Id, id: JobId) {
  edit line = @lines[clerk]
  if line.first == no_job {
    (line.first, line.last) = (id, id)
  } else if @jobs[line.last].is_level_with(@jobs[id]) {
    @jobs[line.last].copies += @jobs[id].copies
    @unused.push(id)
  } else {
    @jobs[line.last].next = id
    line.last = id
  }
}

fn Job.is_level_with(self, other: Job) -> Bool {
  @task == other.task
    and @ticks_left == other.ticks_left
    and @bursts_left == other.bursts_left
    and not (@is_bundle() or other.is_bundle())
}

fn Lines.add(edit self, job: Job) -> JobId {
  if @unused.pop() is some(id) {
    @jobs[id] = job
    return id
  }

  @jobs.push(job)
  JobId(@jobs.size - 1)
}
