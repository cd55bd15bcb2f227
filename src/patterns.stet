// What similar error messages have in common, whichever item each is about.
import ./fields
import ./masking { mask, mask_details }
import ./quotes { Span, is_in_word }

// An item such as 503 or "status" may be in a message by chance, and a number is masked anyway,
// though the quotes around it aren't.
fn likeliest(message: Str, places: [Span], item: Str) -> List<Span> {
  if fields.is_telling(item) { return [] }
  places.filter(place => item.to_u64() is none or is_quoted(message, place))
}

fn is_quoted(message: Str, place: Span) -> Bool {
  not quotes.marks_around(message, place).is_empty()
}

// Each mention doubles the number of patterns.
const max_doubtful_mentions = 4

// A pattern is the message with a * for each part that's likely to differ between failures of one
// kind: the item with its quotes, quoted text, and any word that has a digit, a slash or an @ in
// it. The value of a field that says what went wrong is read as a message of its own, unless it's a
// code.
//
// One message can't show whether the "no" in "no data" is the item no, or whether the 7 in
// "error 7" is the item 7. So this returns a pattern for each way to read it, the likeliest first.
pub fn possible_patterns(message: Str, item: Str) -> List<Text> {
  places = mentions(message, item)
  doubtful = if places.size > max_doubtful_mentions {
    visible(message, places)
  } else {
    copy places
  }

  var choices: List<List<Span>> = [[]]
  if doubtful.size <= max_doubtful_mentions {
    for place in doubtful { choices += choices.map(chosen => chosen + [place]) }
  }

  choices.push_unique(places)
  first = likeliest(message, places, item)
  choices.push_unique(first)
  var patterns = List<Text>()
  for chosen in choices.sorted_by(it => it != first) {
    patterns.push_unique(mask_details(mask_mentions(message, chosen)))
  }

  // Quoted text can only be told by its quotes if those in the item are masked.
  if item.find_in(escapable) is not none {
    patterns.push_unique(mask_details(replace_all(message, places, mask)))
  }

  patterns
}

// Leaves out the mentions that are masked anyway, as in another field. Stops once there are too
// many.
fn visible(message: Str, places: [Span]) -> List<Span> {
  plain = mask_details(message)
  var found = List<Span>()
  for place in places {
    if mask_details(mask_mentions(message, [place])) != plain { found.push(place) }
    if found.size > max_doubtful_mentions { break }
  }

  found
}

// Returns each place where the item is in the message, and isn't part of a longer word. A field's
// code is never the item, or status=404 and status=503 could be taken for one failure.
fn mentions(message: Str, item: Str) -> List<Span> {
  spellings = spellings_of(item)
  if item.is_empty() or not spellings.any(it => message.contains(it)) { return [] }
  var places = List<Span>(), at = 0, code = Span { start: 0, end: 0 }
  while at < message.size {
    if fields.code_of(message, at) is some((word, start)) {
      code = Span { start, end: start + word.size }
    }

    if spellings.first_where(it => message.bytes[at..].starts_with(it)) is some(spelling)
        and starts_word(message, at)
        and ends_word(message, at + spelling.size)
        and not (code.start <= at and at + spelling.size <= code.end) {
      places.push(Span { start: at, end: at + spelling.size })
      at += spelling.size
    } else {
      at += 1
    }
  }

  places
}

pub fn has_item(message: Str, item: Str) -> Bool { not mentions(message, item).is_empty() }

pub fn has_quoted_item(message: Str, item: Str) -> Bool {
  mentions(message, item).any(place => is_quoted(message, place))
}

// Inside quotes, the item may be escaped, with a backslash or as it is for a shell.
fn spellings_of(item: Str) -> List<Text> {
  if item.find_in(escapable) is none and not item.contains("’") { return [item] }
  doubled = item.replace(`\`, `\\`)
  [
    doubled.replace(`"`, `\"`),
    doubled.replace("'", `\'`),
    doubled.replace("’", `\’`),
    item.replace("'", `'\''`),
    item,
  ]
}

const escapable = ascii_set(`\"'`)

// The n of an escaped line break isn't part of the next word.
fn starts_word(text: Str, at: Int) -> Bool {
  not is_in_word(text, at - 1)
    or text.bytes[..at] is [.., '\\', 'n' | 'r' | 't']
    or quotes.mark_ends_at(text, at)
}

fn ends_word(text: Str, at: Int) -> Bool {
  not is_in_word(text, at) or quotes.mark_starts_at(text, at)
}

// Masks them first, since a quoted word such as 'Ann Lee/Ann Lee.txt' only then has no spaces.
fn mask_mentions(message: Str, places: [Span]) -> Text {
  masked = replace_all(message, places, mask)
  var marks = Set<Span>(), shortened_by = 0
  for place in places {
    start = place.start - shortened_by
    marks.extend(quotes.marks_around(masked, Span { start, end: start + mask.size }))
    shortened_by += place.end - place.start - mask.size
  }

  replace_all(masked, marks.keys().sorted_by(mark => mark.start), "")
}

// The places are in order. Two marks may overlap, as in "a\"b" where each letter is the item.
fn replace_all(text: Str, places: [Span], replacement: Str) -> Text {
  var replaced = "", from = 0
  for place in places {
    if place.start >= from { replaced.add("{text[from..place.start]}{replacement}") }
    from = max(from, place.end)
  }

  replaced + text[from..]
}
