// A scenario says what happens to the workers, and when. This is every kind of line:
//
//     workers 3
//     0 submit backup to 1 priority 2 work 10
//     5 change backup priority 9
//     7 cancel backup
//     8 crash 2 for 20
//     9 isolate 3 for 30
//
// The text numbers workers from 1, and the program from 0.
import ./jobs { Change, Job, JobId, Priority, Tick, Ticks, WorkerId }

pub type WorkerCount = u16 where it >= 1

pub type Action =
  | submit(job: Job, named: WorkerId)
  | change(job: JobId, change: Change)
  | crash(worker: WorkerId, length: Ticks)
  | isolate(worker: WorkerId, length: Ticks)

pub data Event { at: Tick, action: Action }

pub type Scenario {
  pub readonly worker_count: WorkerCount,
  pub readonly job_names: List<Text>,  // By JobId.
  pub readonly events: List<Event>,    // In the order that they happen.
}

pub table Problem | message: Str {
  no_workers      | "a scenario has to begin with `workers N`, where N is from 1 to 65535"
  bad_tick        | "an event has to begin with a tick from 0 to 4294967295"
  unknown_action  | "expected submit, change, cancel, crash or isolate after the tick"
  bad_submit      | "expected `TICK submit JOB to WORKER priority N work TICKS`"
  bad_change      | "expected `TICK change JOB priority N`"
  bad_cancel      | "expected `TICK cancel JOB`"
  bad_crash       | "expected `TICK crash WORKER for TICKS`"
  bad_isolate     | "expected `TICK isolate WORKER for TICKS`"
  bad_worker      | "there's no such worker (they're numbered from 1)"
  bad_priority    | "a priority has to be a whole number from -2147483648 to 2147483647"
  bad_length      | "a length of time has to be from 1 to 4294967295 ticks"
  repeated_job    | "a job of that name has been submitted already"
  unknown         | "no job of that name has been submitted by then"
}

pub data InvalidLine { number: Int, problem: Problem }

data Line { number: Int, text: Str }

// Events may be written in any order. Those of one tick happen in the order that they're written.
pub fn parse(text: Str) -> Scenario uses nothing {
  lines = lines_without_comments(text)
  heading = lines.first() else fail InvalidLine { number: 1, problem: :no_workers }
  worker_count = parse_heading(heading.text)
    else fail InvalidLine { number: heading.number, problem: :no_workers }

  var timed = lines[1..].map(line => (tick_of(line), line))
  timed.sort_by_int(((at, _)) => at)

  var ids = Map<Text, JobId>(), events = List<Event>()
  for (at, line) in timed {
    action = parse_action(line.text.words().list()[1..], worker_count, edit ids) catch problem {
      fail InvalidLine { number: line.number, problem }
    }

    events.push(Event { at, action })
  }

  Scenario { worker_count, job_names: ids.keys(), events }
}

fn lines_without_comments(text: Str) -> List<Line> {
  var lines = List<Line>()
  for index, line in text.lines() {
    (content, _) = line.cut('#')
    if not content.is_blank() { lines.push(Line { number: index + 1, text: content }) }
  }

  lines
}

fn parse_heading(line: Str) -> WorkerCount? {
  ["workers", count] = line.words().list() else return none
  WorkerCount.of(try count.to_int())
}

fn tick_of(line: Line) -> u32 {
  if line.text.words().first()?.to_int() is some(number) and u32.of(number) is some(tick) {
    return tick
  }

  fail InvalidLine { number: line.number, problem: :bad_tick }
}

fn parse_action(words: [Str], worker_count: WorkerCount, edit ids: Map<Text, JobId>) -> Action {
  match words {
    ["submit", name, "to", named, "priority", priority, "work", work] => {
      if ids.has(name) { fail Problem.repeated_job }
      job = Job { id: ids.size, work: parse_length(work), priority: parse_priority(priority) }
      ids[name] = job.id
      :submit(job, parse_worker(named, worker_count))
    }
    ["change", name, "priority", priority] =>
      :change(find_job(ids, name), :set_priority(parse_priority(priority)))
    ["cancel", name] => :change(find_job(ids, name), :cancel)
    ["crash", worker, "for", length] =>
      :crash(parse_worker(worker, worker_count), parse_length(length))
    ["isolate", worker, "for", length] =>
      :isolate(parse_worker(worker, worker_count), parse_length(length))
    ["submit", ..] => fail Problem.bad_submit
    ["change", ..] => fail Problem.bad_change
    ["cancel", ..] => fail Problem.bad_cancel
    ["crash", ..] => fail Problem.bad_crash
    ["isolate", ..] => fail Problem.bad_isolate
    else => fail Problem.unknown_action
  }
}

fn find_job(ids: Map<Text, JobId>, name: Str) -> JobId { ids.get(name) else fail Problem.unknown }

fn parse_worker(word: Str, worker_count: WorkerCount) -> WorkerId {
  if word.to_int() is some(number) and 1 <= number <= worker_count { return number - 1 }
  fail Problem.bad_worker
}

fn parse_priority(word: Str) -> Priority {
  number = word.to_int() else fail Problem.bad_priority
  i32.of(number) else fail Problem.bad_priority
}

fn parse_length(word: Str) -> Ticks {
  number = word.to_int() else fail Problem.bad_length
  Ticks.of(number) else fail Problem.bad_length
}
