// Finds a command's error message, and what similar messages have in common.

const max_message_bytes = 1000

// Picks the message out of a command's standard error as it arrives, and keeps no more than that.
pub type Finder { line: List<u8> = [], message: Text = "", is_headline: Bool = false }

pub fn Finder.new() -> Finder { Finder {} }

pub fn Finder.add(edit self, chunk: [u8]) {
  for byte in chunk {
    if byte is '\n' | '\r' {
      @end_line()
    } else if @line.size < max_message_bytes {
      @line.push(byte)
    }
  }
}

// Returns the last headline, or else the last line that isn't blank.
pub fn Finder.finish(take self) -> Text {
  @end_line()
  @message
}

fn Finder.end_line(edit self) {
  line = @line.trim_partial_char().utf8_lossy()
  @line.clear()
  if line.is_blank() or (@is_headline and not is_headline(line)) { return }
  (@message, @is_headline) = (line.trim(), is_headline(line))
}

// What some languages and tools print after their real message.
const trailers: List<Text> = ["note: ", "hint: ", "Node.js v", "Try '"]

// Rules out a stack trace's frames, closing brackets and trailers.
fn is_headline(line: Str) -> Bool {
  line.trim_start().size == line.size
    and line.bytes.any(byte => byte.is_letter() or byte >= 0x80)
    and not trailers.any(trailer => line.starts_with(trailer))
}

const mask = "*"

// Returns the message with a * for each part that's likely to differ between failures of one kind:
// the item, quoted text, and any word that has a digit, a slash or an @ in it.
pub fn pattern(message: Str, item: Str) -> Text {
  // An item such as 503 may be in a message by chance, and a number is masked anyway.
  masked = if item.to_u64() is none { mentions(message, item) } else { [] }
  mask_details(mask_mentions(message, masked, item.size))
}

// Each mention doubles the number of patterns.
const max_doubtful_mentions = 4

// One message can't show whether the "no" in "no data" is the item no, or whether the 7 in
// "error 7" is the item 7. So this returns a pattern for each way to read it, with `pattern` first.
pub fn possible_patterns(message: Str, item: Str) -> List<Text> {
  places = mentions(message, item)
  var choices: List<List<Int>> = [[]]
  if places.size > max_doubtful_mentions {
    choices.push(places)
  } else {
    for at in places { choices += choices.map(chosen => chosen + [at]) }
  }

  var patterns: List<Text> = [pattern(message, item)]
  for chosen in choices {
    patterns.push_unique(mask_details(mask_mentions(message, chosen, item.size)))
  }

  patterns
}

fn mask_details(text: Str) -> Text {
  var words = List<Text>(), previous = ""
  for word in mask_quotes(text).words() {
    core = word.trim_chars(punctuation)
    varies = core.bytes.any(byte => byte.is_digit() or byte is '/' | '@')
    words.push(
      if varies and not is_error_code(previous, core) { word.replace(core, mask) } else { word }
    )
    previous = core.lower_ascii()
  }

  words.join(" ")
}

const punctuation = ascii_set(".,:;!?()[]")
const code_labels: List<Text> = ["code", "errno", "error", "http", "status"]

// HTTP 404 and HTTP 503 are different failures.
fn is_error_code(previous_word: Str, word: Str) -> Bool {
  code_labels.has(previous_word) and word.size <= 3 and word.to_u64() is not none
}

fn is_in_word(text: Str, at: Int) -> Bool {
  text.get(at) is some(byte) and (byte.is_letter() or byte.is_digit() or byte >= 0x80)
}

// Returns each place where the item is in the message, and isn't part of a longer word.
fn mentions(message: Str, item: Str) -> List<Int> {
  var places = List<Int>(), at = 0
  while at < message.size {
    if not item.is_empty()
        and message.bytes[at..].starts_with(item)
        and not is_in_word(message, at - 1)
        and not is_in_word(message, at + item.size) {
      places.push(at)
      at += item.size
    } else {
      at += 1
    }
  }

  places
}

fn mask_mentions(message: Str, places: [Int], item_size: Int) -> Text {
  var masked = "", from = 0
  for at in places {
    masked.add("{message[from..at]}{mask}")
    from = at + item_size
  }

  masked + message[from..]
}

// The apostrophe in "can't" neither opens nor closes a quotation.
fn mask_quotes(message: Str) -> Text {
  var masked = List<u8>(), at = 0
  while at < message.size {
    masked.push(message[at])
    if closing_quote(message, at) is some(end) {
      masked.extend(mask)
      masked.push(message[end])
      at = end
    }

    at += 1
  }

  masked.utf8_lossy()
}

fn closing_quote(message: Str, start: Int) -> Int? {
  quote = message[start]
  if quote is not '"' | '\'' or is_in_word(message, start - 1) { return none }
  for at in start + 1..message.size {
    if message[at] == quote and not is_in_word(message, at + 1) { return at }
  }

  none
}
