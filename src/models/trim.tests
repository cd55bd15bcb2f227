// What NOTES.md says of a job whose sittings may or may not be given --trim. It shares no code with
// the program, and never trims any text, since a line keeps its padding apart from its name.

// Each is named for what `work` does with it, whatever its padding.
pub table Name | exit_code: Int | outcome: Str {
  good         | 0              | "done"
  bad          | 1              | "failed"
  killed       | 137            | "uncertain"
}

pub table Padding | text: Str {
  bare            | ""
  space           | " "
  mixed           | "\t \t"
}

pub data Line { before: Padding = :bare, name: Name, after: Padding = :bare }

pub fn Line.text(self) -> Text { "{@before.text}{@name.name}{@after.text}" }

pub data Job {
  is_trimmed: Bool = false,
  listed: List<Line> = [],
  tried: List<Line> = [],
  // The lines that were tried before the latest redo of their unpadded items, and not since.
  outdated: List<Line> = [],
}

// Returns what the sitting's commands are given.
pub fn Job.sit(edit self, lines: [Line], should_trim: Bool) -> List<Text> {
  if lines.is_empty() { return [] }
  if should_trim and not @is_trimmed {
    @is_trimmed = true
    @tried = @tried.filter(line => not @outdated.has(line)).map(line => Line { name: line.name })
  }

  @listed.clear()
  for line in lines {
    @listed.push_unique(if @is_trimmed { Line { name: line.name } } else { line })
  }

  untried = @listed.filter(item => not @tried.has(item))
  @tried += untried
  @outdated.retain(line => not untried.has(line))
  untried.map(item => item.text())
}

pub fn Job.items_that_are(self, state: Str) -> List<Line> {
  @listed.filter(item => state == if @tried.has(item) { item.name.outcome } else { "pending" })
}

pub fn Job.redo(edit self, state: Str) {
  chosen = @items_that_are(state)
  @tried.retain(item => not chosen.has(item))
  @outdated += @tried.filter(line => chosen.has(Line { name: line.name }))
}
