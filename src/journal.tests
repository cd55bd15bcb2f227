import system { FakeDisk }
import ./ledger { Counts, Ending }

with Fs, Disk, FileInfo, FileControl = FakeDisk.new()

// Finishes a, and leaves b running.
fn half_finished_job() -> Journal {
  var journal = open("job")
  journal.record(:listed(["a", "b", "c"]))
  journal.record(:started("a", Clock.now(), false))
  journal.record(:ended("a", Ending { at: Clock.now(), exit: :code(0) }, false))
  journal.record(:started("b", Clock.now(), false))
  journal
}

test "an open attempt is running while its runner lives, and uncertain afterward" {
  journal = half_finished_job()
  expect read("job").entry("b").is_running
  expect read("job").counts() == Counts { done: 1, pending: 2 }
  expect open("job") fails Problem.busy

  _ = take journal
  expect read("job").counts() == Counts { done: 1, pending: 1, uncertain: 1 }
  expect open("job").ledger.counts() == Counts { done: 1, pending: 1, uncertain: 1 }
}

test "a held failure is running while its runner lives, and stands afterward" {
  var journal = half_finished_job()
  journal.record(:held("b", Ending { at: Clock.now(), exit: :code(1) }, false))
  expect read("job").entry("b").is_running
  expect read("job").counts() == Counts { done: 1, pending: 2 }

  _ = take journal
  expect read("job").counts() == Counts { done: 1, pending: 1, failed: 1 }
  expect open("job").ledger.counts() == Counts { done: 1, pending: 1, failed: 1 }
}

test "reading a job doesn't create it" {
  expect read("job") fails Problem.no_job
  expect not io.exists("job")
}

test "an event that couldn't be saved doesn't reach the ledger" {
  var journal = open("job")
  Fs.free_bytes = 0
  expect journal.record(:listed(["x".repeat(1 << 21)])) fails Problem.failed(_)
  expect journal.ledger.listed.is_empty()
}

test "a journal with an event that the ledger forbids is refused" {
  _ = half_finished_job()
  var log = wal.open_blocking("job", log_name, _ => true)
  log.append(bytes.encode(Event.started("a", Clock.now(), true)))
  _ = take log
  expect read("job") fails Problem.damaged
  expect open("job") fails Problem.damaged
}

test "closing a job that was removed leaves a new one in its place alone" {
  removed = half_finished_job()
  io.remove_tree("job")
  _ = open("job")
  expect removed.close() fails io.Error { .. }
  expect read("job").counts() == Counts {}
}
