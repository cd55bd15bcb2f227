// Finds a command's error message, and what similar messages have in common.
import ./fields { is_in_word }
import ./quotes { Span }

const max_message_bytes = 1000

// Picks the message out of a command's standard error as it arrives, and keeps no more than that.
pub type Finder { line: List<u8> = [], message: Text = "", is_headline: Bool = false }

pub fn Finder.new() -> Finder { Finder {} }

pub fn Finder.add(edit self, chunk: [u8]) {
  for byte in chunk {
    if byte is '\n' | '\r' {
      @end_line()
    } else if @line.size < max_message_bytes {
      @line.push(byte)
    }
  }
}

// Returns the last headline, or else the last line that isn't blank.
pub fn Finder.finish(take self) -> Text {
  @end_line()
  @message
}

fn Finder.end_line(edit self) {
  line = @line.trim_partial_char().utf8_lossy()
  @line.clear()
  if line.is_blank() or (@is_headline and not is_headline(line)) { return }
  (@message, @is_headline) = (line.trim(), is_headline(line))
}

// What some languages and tools print after their real message.
const trailers: List<Text> = ["note: ", "hint: ", "Node.js v", "Try '"]

// Rules out a stack trace's frames, closing brackets and trailers.
fn is_headline(line: Str) -> Bool {
  line.trim_start().size == line.size
    and line.bytes.any(byte => byte.is_letter() or byte >= 0x80)
    and not trailers.any(trailer => line.starts_with(trailer))
}

const mask = "*"

// An item such as 503 or "status" may be in a message by chance, and a number is masked anyway,
// though the quotes around it aren't.
fn likeliest(message: Str, places: [Span], item: Str) -> List<Span> {
  if fields.is_telling(item) { return [] }
  places.filter(place => item.to_u64() is none or is_quoted(message, place))
}

fn is_quoted(message: Str, place: Span) -> Bool {
  not quotes.marks_around(message, place).is_empty()
}

// Each mention doubles the number of patterns.
const max_doubtful_mentions = 4

// A pattern is the message with a * for each part that's likely to differ between failures of one
// kind: the item with its quotes, quoted text, and any word that has a digit, a slash or an @ in
// it. The value of a field that says what went wrong is read as a message of its own, unless it's a
// code.
//
// One message can't show whether the "no" in "no data" is the item no, or whether the 7 in
// "error 7" is the item 7. So this returns a pattern for each way to read it, the likeliest first.
pub fn possible_patterns(message: Str, item: Str) -> List<Text> {
  places = mentions(message, item)
  doubtful = if places.size > max_doubtful_mentions {
    visible(message, places)
  } else {
    copy places
  }

  var choices: List<List<Span>> = [[]]
  if doubtful.size <= max_doubtful_mentions {
    for place in doubtful { choices += choices.map(chosen => chosen + [place]) }
  }

  choices.push_unique(places)
  first = likeliest(message, places, item)
  choices.push_unique(first)
  var patterns = List<Text>()
  for chosen in choices.sorted_by(it => it != first) {
    patterns.push_unique(mask_details(mask_mentions(message, chosen)))
  }

  // Quoted text can only be told by its quotes if those in the item are masked.
  if item.find_in(escapable) is not none {
    patterns.push_unique(mask_details(replace_all(message, places, mask)))
  }

  patterns
}

// Leaves out the mentions that are masked anyway, as in another field. Stops once there are too
// many.
fn visible(message: Str, places: [Span]) -> List<Span> {
  plain = mask_details(message)
  var found = List<Span>()
  for place in places {
    if mask_details(mask_mentions(message, [place])) != plain { found.push(place) }
    if found.size > max_doubtful_mentions { break }
  }

  found
}

fn mask_details(text: Str) -> Text {
  var masked = ""
  for piece in pieces(text) {
    masked.add(match piece {
      :prose(prose) => mask_words(prose)
      :field(field) => field
    })
  }

  masked.words().list().join(" ")
}

// Fields that say what went wrong are kept apart, so that no digit in the same word hides them.
type Piece = prose(Text) | field(Text)

// Finds those fields, and masks the quoted text and the other fields' values in between.
fn pieces(text: Str) -> List<Piece> {
  var found = List<Piece>(), prose = List<u8>(), at = 0
  while at < text.size {
    if (telling_field(text, at) else quoted_fields(text, at)) is some((field, end)) {
      found += [:prose(prose.utf8_lossy()), :field(field)]
      prose.clear()
      at = end
      continue
    }

    closing = closing_quote(text, at)
    prose.push(text[at])
    if closing is some(end) {
      prose.extend(mask)
      prose.push(text[end])
      at = end
    }

    at += 1

    // A number and quoted text look the same here, since a field may hold either.
    if closing is not none and text.get(at) is some(':') {
      value_start = fields.skip_spaces(text, at + 1)
      end = fields.skip_other_value(text, value_start) else continue
      prose.extend("{text[at..value_start]}\"{mask}\"")
      at = end
    } else if text[at - 1] == '='
        and (is_in_word(text, at - 2) or text.get(at - 2) is some('_' | '*')) {
      at = fields.skip_other_value(text, at) else continue
      prose.extend(mask)
    }
  }

  found + [:prose(prose.utf8_lossy())]
}

// Returns the pattern of the field that starts here, if it says what went wrong, and its end.
fn telling_field(text: Str, start: Int) -> (Text, Int)? {
  head = try fields.telling_head(text, start)
  value = fields.telling_value(text, head.end) else return (head.label, head.end)
  shown =
    value.texts.map(it => if fields.is_code(it) { copy it } else { mask_details(it) }).join(", ")

  // Whether a value was quoted, and how, can depend on the item that's in it.
  (if shown.has(' ') { "{head.label}\"{shown}\"" } else { head.label + shown }, value.end)
}

// The same for a quotation that's no field's value, and has such fields in it. The rest is dropped.
fn quoted_fields(text: Str, start: Int) -> (Text, Int)? {
  if is_in_word(text, start - 1) { return none }
  quoted = try fields.quotation(text, start)
  if not quoted.has_telling_head() { return none }
  if not quoted.is_closed { return (text[start..start + 1], start + 1) }  // It's a stray quote.
  inside = pieces(quoted.unescaped())
    .filter_map(piece => if piece is :field(field) { field } else { none })
  mark = text[start..start + 1]
  ("{mark}{if inside.is_empty() { "{mask}" } else { inside.join(" ") }}{mark}", quoted.end)
}

// Keeps a space at either end, where a field may come next to it.
fn mask_words(text: Str) -> Text {
  var masked = "", previous = ""
  for word in text.words() {
    core = word.trim_chars(punctuation)
    varies = core.bytes.any(byte => byte.is_digit() or byte is '/' | '@')
    if not masked.is_empty() or text[0].is_space() { masked.add(" ") }
    masked.add(
      if varies and not is_error_code(previous, core) { word.replace(core, mask) } else { word }
    )
    previous = core.lower_ascii()
  }

  if text.trim_end().size < text.size { masked + " " } else { masked }
}

const punctuation = ascii_set(".,:;!?()[]")
const code_labels: List<Text> = ["code", "errno", "error", "http", "status"]

// HTTP 404 and HTTP 503 are different failures.
fn is_error_code(previous_word: Str, word: Str) -> Bool {
  code_labels.has(previous_word) and word.size <= 3 and word.to_u64() is not none
}

// Returns each place where the item is in the message, and isn't part of a longer word. A field's
// code is never the item, or status=404 and status=503 could be taken for one failure.
fn mentions(message: Str, item: Str) -> List<Span> {
  spellings = spellings_of(item)
  if item.is_empty() or not spellings.any(it => message.contains(it)) { return [] }
  var places = List<Span>(), at = 0, code = Span { start: 0, end: 0 }
  while at < message.size {
    if fields.code_of(message, at) is some((word, start)) {
      code = Span { start, end: start + word.size }
    }

    if spellings.first_where(it => message.bytes[at..].starts_with(it)) is some(spelling)
        and starts_word(message, at)
        and ends_word(message, at + spelling.size)
        and not (code.start <= at and at + spelling.size <= code.end) {
      places.push(Span { start: at, end: at + spelling.size })
      at += spelling.size
    } else {
      at += 1
    }
  }

  places
}

pub fn has_item(message: Str, item: Str) -> Bool { not mentions(message, item).is_empty() }

pub fn has_quoted_item(message: Str, item: Str) -> Bool {
  mentions(message, item).any(place => is_quoted(message, place))
}

// Inside quotes, the item may be escaped, with a backslash or as it is for a shell.
fn spellings_of(item: Str) -> List<Text> {
  if item.find_in(escapable) is none and not item.contains("’") { return [item] }
  doubled = item.replace(`\`, `\\`)
  [
    doubled.replace(`"`, `\"`),
    doubled.replace("'", `\'`),
    doubled.replace("’", `\’`),
    item.replace("'", `'\''`),
    item,
  ]
}

const escapable = ascii_set(`\"'`)

// The n of an escaped line break isn't part of the next word.
fn starts_word(text: Str, at: Int) -> Bool {
  not is_in_word(text, at - 1)
    or text.bytes[..at] is [.., '\\', 'n' | 'r' | 't']
    or quotes.mark_ends_at(text, at)
}

fn ends_word(text: Str, at: Int) -> Bool {
  not is_in_word(text, at) or quotes.mark_starts_at(text, at)
}

// Masks them first, since a quoted word such as 'Ann Lee/Ann Lee.txt' only then has no spaces.
fn mask_mentions(message: Str, places: [Span]) -> Text {
  masked = replace_all(message, places, mask)
  var marks = Set<Span>(), shortened_by = 0
  for place in places {
    start = place.start - shortened_by
    marks.extend(quotes.marks_around(masked, Span { start, end: start + mask.size }))
    shortened_by += place.end - place.start - mask.size
  }

  replace_all(masked, marks.keys().sorted_by(mark => mark.start), "")
}

// The places are in order. Two marks may overlap, as in "a\"b" where each letter is the item.
fn replace_all(text: Str, places: [Span], replacement: Str) -> Text {
  var replaced = "", from = 0
  for place in places {
    if place.start >= from { replaced.add("{text[from..place.start]}{replacement}") }
    from = max(from, place.end)
  }

  replaced + text[from..]
}

// The apostrophe in "can't" neither opens nor closes a quotation.
fn closing_quote(message: Str, start: Int) -> Int? {
  quote = message[start]
  if quote is not '"' | '\'' or is_in_word(message, start - 1) { return none }
  for at in start + 1..message.size {
    if message[at] == quote and not is_in_word(message, at + 1) { return at }
  }

  none
}
