// A job's folder, which holds the journal of its events.
import bytes
import error
import io
import system
import server/wal
import ./ledger { Event, Ledger, closes }

const log_name = "history"

// A log that has lost its end looks like one whose writer crashed. So this file says how many
// records it had when it was last closed.
pub const length_name = "history-length"

// The only way to change a job. While one is open, no other command can open the job.
pub type Journal {
  pub readonly ledger: Ledger,
  log: wal.BlockingLog,
  length: Int,
  // This is held open, so that another job that takes its name is never written to.
  folder: io.Folder,
  lock: io.Lock,
}

pub type Problem = no_job | busy | damaged | cut_short | failed(Text)

fn problem_of(e: error.Error) -> Problem {
  match e.cause {
    :missing => :no_job
    :busy => :busy
    :damaged => :damaged
    else => :failed("{e}")
  }
}

fn file_problem(e: io.Error) -> Problem {
  match e.reason {
    :missing => :no_job
    :busy => :busy
    else => :failed("{e.reason}")
  }
}

fn replay(edit ledger: Ledger, record: [u8]) -> Bool {
  bytes.try_decode<Event>(record) is some(event) and ledger.apply(event)
}

// Returns 0 if the journal has never been closed.
fn saved_length(folder: Path) -> Int {
  saved = io.read("{folder}/{length_name}") catch e {
    if e.reason is :missing { return 0 }
    fail file_problem(e)
  }

  saved.trim().to_int() else fail Problem.damaged
}

// Reads the log without changing it. `handle` returns whether it could use the record.
fn each_record(folder: Path, handle: fn([u8]) -> Bool) {
  expected = saved_length(folder)  // This comes first, since a live log only grows.
  var length = 0
  wal.read(folder, log_name, record => {
    length += 1
    handle(record)
  }) catch e {
    fail if expected > 0 and e.cause is :missing { Problem.cut_short } else { problem_of(e) }
  }

  if length < expected { fail Problem.cut_short }
}

// Creates the job if it's missing. An attempt that's still open belongs to a runner that died.
pub fn open(folder: Path) -> Journal {
  // Every such attempt is ended as lost, or has its held failure upheld, and nothing else is added.
  claim if succeeds {
    every item: Text { not result.ledger.entry(item).is_running }
  }

  claim before Journal.record(_, event) {
    event is :upheld(_) or (event is :ended(_, ending, _) and ending.exit is :lost)
  }

  // Opening rewrites the log, so one that's cut short is refused first.
  if saved_length(folder) > 0 { each_record(folder, _ => true) }

  var ledger = Ledger.new(), length = 0
  log = wal.open_blocking(folder, log_name, record => {
    length += 1
    replay(edit ledger, record)
  }) catch e {
    fail problem_of(e)
  }

  // The log keeps other writers out. This lock tells readers that a writer is alive.
  lock = io.lock("{folder}/") catch e { fail file_problem(e) }
  opened = io.Folder.open_to_edit(folder) catch e { fail file_problem(e) }
  var journal = Journal { ledger, log, length, folder: opened, lock }
  now = Clock.now()
  endings = journal.ledger.closing_events(now)
  for at, event in endings {
    invariant every item: Text {
      if journal.ledger.entry(item).is_running { closes(endings[at..], item, now) }
    }

    journal.record(event)
  }

  journal
}

pub fn open_existing(folder: Path) -> Journal {
  each_record(folder, _ => true)
  open(folder)
}

// Leaves out what the library says at a new log's first record, which reads as if a history had
// been lost.
type QuietCreation {}

QuietCreation is Log {
  fn record(self, said: system.LogRecord) {
    if not said.message.ends_with("so a new empty one was created there") { Log.record(said) }
  }

  forward line, is_enabled
}

// Returns once the event is on the disk. The log is never compacted, as it's the job's history.
pub fn Journal.record(edit self, event: Event) {
  claim before wal.BlockingLog.append(_, record) { record == bytes.encode(event) }
  claim if succeeds {
    (old @ledger).allows(event) and wal.BlockingLog.append returned _
  }

  // The ledger takes in each event that was saved, and no other.
  claim if succeeds {
    Ledger.apply(event: event) returned true
  } else {
    identical(@ledger, old @ledger)
  }

  if not @ledger.allows(event) { panic("the ledger doesn't allow this event") }
  with Log = QuietCreation {} {
    @log.append(bytes.encode(event)) catch e { fail Problem.failed("{e}") }
  }

  @length += 1
  _ = @ledger.apply(event)
}

// Saves the log's length. If this fails, the length that was saved before still holds.
pub fn Journal.close(take self) {
  if not @log.is_ok() { return }  // Its records may not all be on the disk.
  @folder.save(length_name, "{@length}\n")
}

// Reads a job without changing it, even during a sitting.
pub fn read(folder: Path) -> Ledger {
  // While this is held no sitting can begin, so any open attempt has lost its runner.
  lock: io.Lock? = io.lock("{folder}/", 0s, shared: true) catch e {
    if e.reason is not :busy { fail file_problem(e) }
    none
  }

  // A writer that's opening the log copies it, which can spoil a read.
  ledger = read_log(folder) catch Problem.busy { read_log(folder) }

  // The last record may not be synced yet, and a power cut mustn't undo what a report has said.
  for suffix in ["0", "1"] {
    io.sync("{folder}/{log_name}.{suffix}") catch e { fail file_problem(e) }
  }

  if lock is none { ledger } else { ledger.without_runner(Clock.now()) }
}

fn read_log(folder: Path) -> Ledger {
  var ledger = Ledger.new()
  each_record(folder, record => replay(edit ledger, record))
  ledger
}

// Returns the events that changed an item, or a line that stands for it, oldest first.
pub fn history(folder: Path, item: Str, job: Ledger) -> List<Event> {
  var events = List<Event>(), is_before_unmarking = job.is_unmarked
  each_record(folder, record => {
    event = bytes.try_decode<Event>(record) else return false
    if event is :unmarked(_) { is_before_unmarking = false }
    if event.changes(line => job.stands_for(line, item, is_before_unmarking)) { events.push(event) }
    true
  })

  events
}
