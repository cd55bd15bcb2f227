// Items and messages are made of the same few words, so an item is often in a message by chance.
const vocabulary: List<Text> = ["no", "in", "error", "HTTP", "7", "503", "a.txt", "it's"]

type Word = Int where 0 <= it <= 7
type Part = word(Word) | item | quoted_item

// What a script prints when it fails.
type Wording = List<Part> where it.size <= 4

fn message_for(wording: Wording, item: Str) -> Text {
  words: List<Text> = wording.map(part => match part {
    :word(at) => copy vocabulary[at]
    :item => "{item}"
    :quoted_item => "'{item}':"
  })

  words.join(" ")
}

// Returns the groups of a job in which each item has failed with its message.
fn grouped(failures: [(Text, Text)]) -> List<List<Text>> {
  var job = Ledger.new()
  expect job.apply(:listed(failures.map(((item, _)) => copy item)))
  for (item, message) in failures {
    expect job.apply(:started(item, Clock.now(), false))
    expect job.apply(:ended(item, Ending { at: Clock.now(), exit: :code(1), message }, false))
  }

  groups(job).map(group => copy group.items)
}

test "items that fail with one wording make one group, whatever they're called" (
  wording: Wording,
  names: List<Word>,
) {
  items = Set.of(names).map(at => copy vocabulary[at])
  failures = items.map(item => (copy item, message_for(wording, item)))
  failures_and_other = failures + [("other", "disk full")]
  expect grouped(failures_and_other)
    == if items.is_empty() { [["other"]] } else { [items, ["other"]] }
}

test "error codes tell failures apart, even where they're items too" {
  expect grouped([("404", "HTTP 404"), ("503", "HTTP 503"), ("1", "HTTP 404"), ("2", "HTTP 503")])
    == [["404", "1"], ["503", "2"]]
}
