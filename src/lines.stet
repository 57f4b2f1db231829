// Whose turn it is among each clerk's own tasks.
//
// That only matters when a burst ends or a task joins the line. So each line has a plan, a number
// of ticks of which only the last can end a burst, and the caller just counts it down. The turns
// are taken all at once, when the plan runs out or the line changes.
//
// A plan can only go round and round a short line. So in a long one, the entries that it passes are
// tied into a bundle, which takes its turns as one entry and may be bundled again. The line is soon
// short, and a bundle is only untied when a plan ends in it or a task joins in the middle of it.
import ./numbers { Natural }
import ./tree { Id }
import ./workload { Task }

// A plan looks no further than this, so a long line is as cheap to join as a short one.
const entries_in_plan = 8

// Entries with so little left aren't worth bundling, since they'd soon be untied again.
const few_rounds = 8

// A plan that would be longer is made in several parts, which keeps its sums from overflowing.
const longest_plan = 1 << 50

// A position in `Lines.entries`, whose first item isn't used.
pub type EntryId = u32
const no_entry: EntryId = 0

// What stands in a line, and takes some turns in a row in each round of it.
data Entry {
  turns: Natural,        // One for each copy of a task that's in it.
  rounds_left: Natural,  // Until the first of their bursts ends.
  next: EntryId = no_entry,
  content: Content,
}

type Content = job(Job) | bundle(Bundle)

// Copies of one task that have got equally far, and are next to each other in their clerk's line.
// The ids are narrow so that an entry is no larger than a cache line.
data Job { task: u32, clerk: u32, run: Natural, sleep: Natural, bursts_left: Natural }

// Entries that take their turns as one. They stay as they were when it was tied, and are brought up
// to date by how far its `rounds_left` has fallen since.
data Bundle { first_member: EntryId, rounds_when_tied: Natural }

// A clerk's entries, as they stood when the plan was made.
data Line {
  first: EntryId = no_entry,
  last: EntryId = no_entry,
  planned: Size = 0,
  round: Natural = 0,     // If the plan goes round the line, the ticks that one round takes.
  ticks_at_end: Int = 0,  // The ticks that the clerk will have run by the end of the plan.
}

// The first few entries of a line, which are all that a plan looks at.
data Front {
  first: EntryId,
  last: EntryId,
  is_whole_line: Bool,
  turns: Int,        // All that they take in a round.
  rounds_left: Int,  // The fewest that any of them has.
  turns_ahead: Int,  // Those that are taken ahead of the first entry that has so few.
}

pub type Lines { entries: List<Entry>, unused: List<EntryId> = [], lines: List<Line> }

// For each account, the ticks that it will have run when its countdown ends.
pub spec fn Lines.totals(self) -> [Int] { @lines.map(line => line.ticks_at_end) }

pub spec fn Lines.has_job(self, clerk: Id) -> Bool {
  @lines.get(clerk) is some(line) and line.first != no_entry
}

// True if one clerk's total has moved by this much, and nobody else's has.
spec fn moves_total(before: [Int], after: [Int], clerk: Int, ticks: Int) -> Bool {
  0 <= clerk < before.size and after == before.with_item_at(clerk, before[clerk] + ticks)
}

// A job that has left its line, and has to join it again after this many ticks.
pub data Sleeper { job: EntryId, sleep: Natural }

pub fn Lines.new(account_count: Size) -> Lines {
  claim result.totals().size == account_count and every total in result.totals() { total == 0 }

  Lines {
    entries: [Entry.of(0, Task { clerk: 0, run: 1 })],
    lines: List.filled(account_count, Line {}),
  }
}

// Makes a job for the task at this position in the script. It isn't in a line yet.
pub fn Lines.add_task(edit self, index: Size, task: Task) -> EntryId {
  claim @totals() == old @totals()

  @add(Entry.of(index, task))
}

fn Entry.of(index: Size, task: Task) -> Entry {
  job = Job {
    task: u32(index),
    clerk: u32(task.clerk),
    run: task.run,
    sleep: task.sleep,
    bursts_left: task.repeat,
  }

  Entry { turns: task.copies, rounds_left: task.run, content: :job(job) }
}

pub fn Lines.task_of(self, id: EntryId) -> Size { @job(id).task }

pub fn Lines.clerk_of(self, id: EntryId) -> Id { @job(id).clerk }

inline fn Lines.job(self, id: EntryId) -> Job {
  :job(job) = @entries[id].content else panic("a bundle never leaves its line")
  job
}

// Returns the ticks that a clerk will have run when their countdown ends.
pub fn Lines.ticks_at_end(self, clerk: Id) -> Int {
  claim clerk < @totals().size and result == @totals()[clerk]

  @lines[clerk].ticks_at_end
}

// Puts a job at the back of its clerk's line, and sets their countdown for a new plan.
pub fn Lines.join(edit self, id: EntryId, edit countdown: Natural) {
  claim countdown > 0
  claim moves_total(old @totals(), @totals(), (old self).clerk_of(id), countdown - old countdown)

  clerk = @clerk_of(id)
  if countdown > 0 {
    // The plan hasn't run out, so no burst ends in these turns.
    @lines[clerk].ticks_at_end -= countdown
    _ = @take_turns(clerk, @lines[clerk].planned - countdown)
  }

  @push_back(clerk, id)
  countdown = @tie_and_plan(clerk)
}

// Follows a countdown that has ended with another, unless that leaves the line empty.
pub fn Lines.end_plan(edit self, clerk: Id, edit countdown: Natural) -> Sleeper? {
  require countdown == 0
  claim moves_total(old @totals(), @totals(), clerk, countdown)
  claim (countdown > 0) == @has_job(clerk)

  sleeper = @take_turns(clerk, @lines[clerk].planned)
  if @lines[clerk].first != no_entry { countdown = @tie_and_plan(clerk) }
  sleeper
}

// Starts a plan for the front of a line, and returns its ticks. If the line is long, it also ties
// the front into a bundle, so that later plans see further.
fn Lines.tie_and_plan(edit self, clerk: Id) -> Size {
  claim result > 0 and moves_total(old @totals(), @totals(), clerk, result)

  front = @front(clerk)
  if front.is_worth_tying() { @tie(front) }
  @lines[clerk].start_plan(front.ticks_to_plan(), front.turns)
}

inline fn Lines.front(self, clerk: Id) -> Front {
  first = @lines[clerk].first
  var id = first, last = first, turns = 0, rounds_left = Int.max_value(), turns_ahead = 0
  for _ in 0..entries_in_plan {
    entry = @entries[id]
    if entry.rounds_left < rounds_left { (rounds_left, turns_ahead) = (entry.rounds_left, turns) }
    turns += min(entry.turns, longest_plan)
    (last, id) = (id, entry.next)
    if id == no_entry { break }
  }

  Front { first, last, is_whole_line: id == no_entry, turns, rounds_left, turns_ahead }
}

inline fn Front.is_worth_tying(self) -> Bool {
  not @is_whole_line and @rounds_left > few_rounds and @turns < longest_plan
}

// Counts up to the first tick that may end a burst, or else to the end of what's in sight. In a
// bundle that's the first tick of its last round, and taking that turn unties it.
inline fn Front.ticks_to_plan(self) -> Int {
  to_burst_end = i128(@rounds_left - 1) * @turns + @turns_ahead + 1
  in_sight = if @is_whole_line { longest_plan } else { min(@turns, longest_plan) }
  Int(min(to_burst_end, i128(in_sight)))
}

// Makes a bundle of a line's front, which has others after it. It takes the first entry's place.
inline fn Lines.tie(edit self, front: Front) {
  Front { first, last, turns, rounds_left, .. } = front
  next = replace(edit @entries[last].next, no_entry)
  bundle = Bundle { first_member: @add(@entries[first]), rounds_when_tied: rounds_left }
  @entries[first] = Entry { turns, rounds_left, next, content: :bundle(bundle) }
}

inline fn Lines.first_entry(self, clerk: Id) -> Entry { @entries[@lines[clerk].first] }

// Replaces the bundle at the front of a line with its members, and brings them up to date.
fn Lines.untie_first(edit self, clerk: Id, bundle: Bundle) {
  claim @totals() == old @totals()

  Entry { rounds_left, next, .. } = @first_entry(clerk)
  edit line = @lines[clerk]
  @unused.push(replace(edit line.first, bundle.first_member))
  var id = bundle.first_member, last = id
  while id != no_entry {
    @entries[id].rounds_left -= bundle.rounds_when_tied - rounds_left
    (last, id) = (id, @entries[id].next)
  }

  @entries[last].next = next
  if next == no_entry { line.last = last }
}

inline fn Line.start_plan(edit self, ticks: Size, round: Natural) -> Size {
  require ticks > 0

  (@planned, @round) = (ticks, round)
  @ticks_at_end += ticks
  ticks
}

// Brings a line up to date with some ticks of its plan.
fn Lines.take_turns(edit self, clerk: Id, ticks_run: Size) -> Sleeper? {
  claim @totals() == old @totals()

  line = @lines[clerk]
  var ticks: Int = ticks_run
  if ticks > line.round {
    rounds = (ticks - 1) / line.round
    ticks -= rounds * line.round
    var id = line.first
    while id != no_entry {
      @entries[id].rounds_left -= rounds
      id = @entries[id].next
    }
  }

  while ticks > 0 {
    while @first_entry(clerk).turns > ticks and @first_entry(clerk).content is :bundle(bundle) {
      @untie_first(clerk, bundle)
    }

    id = @pop_first(clerk, ticks)
    ticks -= @entries[id].turns
    @entries[id].rounds_left -= 1
    if @entries[id].rounds_left == 0 { return @end_burst(id) }
    @push_back(clerk, id)
  }

  none
}

inline fn Lines.end_burst(edit self, id: EntryId) -> Sleeper? {
  edit entry = @entries[id]
  :job(job) = edit entry.content else panic("a bundle is untied before a burst ends in it")
  job.bursts_left -= 1
  entry.rounds_left = job.run
  if job.bursts_left > 0 { return Sleeper { job: id, sleep: job.sleep } }

  @unused.push(id)
  none
}

// Takes the first entry out of a line, or just this many of a job's copies if it has more.
inline fn Lines.pop_first(edit self, clerk: Id, most: Natural) -> EntryId {
  id = @lines[clerk].first
  if @entries[id].turns > most {
    @entries[id].turns -= most
    return @add(Entry { ..@entries[id], turns: most, next: no_entry })
  }

  @lines[clerk].first = replace(edit @entries[id].next, no_entry)
  id
}

inline fn Lines.push_back(edit self, clerk: Id, id: EntryId) {
  edit line = @lines[clerk]
  if line.first == no_entry {
    (line.first, line.last) = (id, id)
  } else if @entries[line.last].is_level_with(@entries[id]) {
    @entries[line.last].turns += @entries[id].turns
    @unused.push(id)
  } else {
    @entries[line.last].next = id
    line.last = id
  }
}

// True if both are copies of the same task, and have got equally far.
fn Entry.is_level_with(self, other: Entry) -> Bool {
  @rounds_left == other.rounds_left
    and @content is :job(job)
    and other.content is :job(other_job)
    and job.task == other_job.task
    and job.bursts_left == other_job.bursts_left
}

fn Lines.add(edit self, entry: Entry) -> EntryId {
  if @unused.pop() is some(id) {
    @entries[id] = entry
    return id
  }

  @entries.push(entry)
  EntryId(@entries.size - 1)
}
