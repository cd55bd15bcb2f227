// A second program for scenes, which writes a job as earlier builds did.
import io
import ../items
import ../journal
import ../ledger
import ../models/trim { Name }

// Stands for a sitting of a build that kept byte-order marks. It takes each line of `list` as it
// is, or trims it if it's given an argument, and each fails if its name says so.
pub fn sit() -> u8 {
  var job = journal.open("job")
  lines = Set.of(io.read_text("list").split('\n').map(line => copy line)).into_list()
  job.record(
    if Env.args().is_empty() {
      :listed(lines)
    } else {
      :trimmed_across_redos(items.trim_all(lines))
    }
  )

  for item in job.ledger.listed.keys() {
    if not job.ledger.entry(item).may_start(false) { continue }
    code = Name.all.first_where(it => item.contains(it.name))?.exit_code else 0
    ending = ledger.Ending { at: Clock.now(), exit: :code(code), message: "no account for {item}" }
    job.record(:started(item, Clock.now(), false))
    job.record(:ended(item, ending, false))
  }

  job.close()
  0
}
