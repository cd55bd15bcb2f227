// A job's folder, which holds the journal of its events.
import bytes
import error
import io
import server/wal
import ./ledger { Ending, Event, Ledger }

const log_name = "history"

// The only way to change a job. While one is open, no other command can open the job.
pub type Journal { pub readonly ledger: Ledger, log: wal.BlockingLog, lock: io.Lock }

pub type Problem = no_job | busy | damaged | failed(Text)

fn problem_of(e: error.Error) -> Problem {
  match e.cause {
    :missing => :no_job
    :busy => :busy
    :damaged => :damaged
    else => :failed("{e}")
  }
}

fn file_problem(e: io.Error) -> Problem {
  match e.reason {
    :missing => :no_job
    :busy => :busy
    else => :failed("{e.reason}")
  }
}

fn replay(edit ledger: Ledger, record: [u8]) -> Bool {
  bytes.try_decode<Event>(record) is some(event) and ledger.apply(event)
}

// Creates the job if it's missing. An attempt that's still open belongs to a runner that died.
pub fn open(folder: Path) -> Journal {
  // Every such attempt is ended as lost, and nothing else is added.
  claim if succeeds {
    every item: Text { not result.ledger.entry(item).is_running }
  }

  claim before Journal.record(_, event) { event is :ended(_, ending, _) and ending.exit is :lost }

  var ledger = Ledger.new()
  log = wal.open_blocking(folder, log_name, record => replay(edit ledger, record)) catch e {
    fail problem_of(e)
  }

  // The log keeps other writers out. This lock tells readers that a writer is alive.
  lock = io.lock("{folder}/") catch e { fail file_problem(e) }
  var journal = Journal { ledger, log, lock }
  now = Clock.now()
  endings = journal.ledger.lost_attempts(now)
  for at, event in endings {
    invariant every item: Text {
      if journal.ledger.entry(item).is_running {
        endings[at..].has(:ended(item, Ending { at: now, exit: :lost }, false))
      }
    }

    journal.record(event)
  }

  journal
}

pub fn open_existing(folder: Path) -> Journal {
  wal.read(folder, log_name, _ => true) catch e { fail problem_of(e) }
  open(folder)
}

// Returns once the event is on the disk. The log is never compacted, as it's the job's history.
pub fn Journal.record(edit self, event: Event) {
  claim before wal.BlockingLog.append(_, record) { record == bytes.encode(event) }
  claim if succeeds {
    (old @ledger).allows(event) and wal.BlockingLog.append returned _
  }

  // The ledger takes in each event that was saved, and no other.
  claim if succeeds {
    Ledger.apply(event: event) returned true
  } else {
    identical(@ledger, old @ledger)
  }

  if not @ledger.allows(event) { panic("the ledger doesn't allow this event") }
  @log.append(bytes.encode(event)) catch e { fail Problem.failed("{e}") }
  _ = @ledger.apply(event)
}

// Reads a job without changing it, even during a sitting.
pub fn read(folder: Path) -> Ledger {
  // While this is held no sitting can begin, so any open attempt has lost its runner.
  lock: io.Lock? = io.lock("{folder}/", 0s, shared: true) catch e {
    if e.reason is not :busy { fail file_problem(e) }
    none
  }

  // A writer that's opening the log copies it, which can spoil a read.
  ledger = read_log(folder) catch Problem.busy { read_log(folder) }

  // The last record may not be synced yet, and a power cut mustn't undo what a report has said.
  for suffix in ["0", "1"] {
    io.sync("{folder}/{log_name}.{suffix}") catch e { fail file_problem(e) }
  }

  if lock is none { ledger } else { ledger.without_runner(Clock.now()) }
}

fn read_log(folder: Path) -> Ledger {
  var ledger = Ledger.new()
  wal.read(folder, log_name, record => replay(edit ledger, record)) catch e { fail problem_of(e) }
  ledger
}

// Returns the events that changed an item, oldest first.
pub fn history(folder: Path, item: Str) -> List<Event> {
  var events = List<Event>()
  wal.read(folder, log_name, record => {
    event = bytes.try_decode<Event>(record) else return false
    if event.changes(item) { events.push(event) }
    true
  }) catch e {
    fail problem_of(e)
  }

  events
}
