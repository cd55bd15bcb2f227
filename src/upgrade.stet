// What `run` does only because a job may come from an earlier build. The ledger's part in that is
// its events `unmarked` and `trimmed_across_redos`.
import ./items
import ./journal { Journal }

// Earlier builds left byte-order marks on lines, and the clean items take over from those once.
pub fn take_over_marked_lines(edit job: Journal, lines: [Text]) {
  claim job.ledger.is_trimmed == (old job).ledger.is_trimmed

  if job.ledger.is_unmarked { return }

  // This build makes a marked item too, if --trim drops the padding in front of a mark. The
  // takeover has to come before that, or a later one would take that item for an earlier build's.
  if job.ledger.has_marked_entries() or lines.any(line => items.is_marked(line)) {
    job.record(:unmarked(items.from_lines(lines, job.ledger.is_trimmed)))
  }
}
