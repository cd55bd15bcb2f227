// Masks the details in a message: quoted text, words with a digit, a slash or an @, and the values
// of fields that don't say what went wrong.
import ./fields { is_in_word }

pub const mask = "*"

pub fn mask_details(text: Str) -> Text {
  var masked = ""
  for piece in pieces(text) {
    masked.add(match piece {
      :prose(prose) => mask_words(prose)
      :field(field) => field
    })
  }

  masked.words().list().join(" ")
}

// Fields that say what went wrong are kept apart, so that no digit in the same word hides them.
type Piece = prose(Text) | field(Text)

// Finds those fields, and masks the quoted text and the other fields' values in between.
fn pieces(text: Str) -> List<Piece> {
  var found = List<Piece>(), prose = List<u8>(), at = 0
  while at < text.size {
    if (telling_field(text, at) else quoted_fields(text, at)) is some((field, end)) {
      found += [:prose(prose.utf8_lossy()), :field(field)]
      prose.clear()
      at = end
      continue
    }

    closing = closing_quote(text, at)
    prose.push(text[at])
    if closing is some(end) {
      prose.extend(mask)
      prose.push(text[end])
      at = end
    }

    at += 1

    // A number and quoted text look the same here, since a field may hold either.
    if closing is not none and text.get(at) is some(':') {
      value_start = fields.skip_spaces(text, at + 1)
      end = fields.skip_other_value(text, value_start) else continue
      prose.extend("{text[at..value_start]}\"{mask}\"")
      at = end
    } else if text[at - 1] == '='
        and (is_in_word(text, at - 2) or text.get(at - 2) is some('_' | '*')) {
      at = fields.skip_other_value(text, at) else continue
      prose.extend(mask)
    }
  }

  found + [:prose(prose.utf8_lossy())]
}

// Returns the pattern of the field that starts here, if it says what went wrong, and its end.
fn telling_field(text: Str, start: Int) -> (Text, Int)? {
  head = try fields.telling_head(text, start)
  value = fields.telling_value(text, head.end) else return (head.label, head.end)
  shown =
    value.texts.map(it => if fields.is_code(it) { copy it } else { mask_details(it) }).join(", ")

  // Whether a value was quoted, and how, can depend on the item that's in it.
  (if shown.has(' ') { "{head.label}\"{shown}\"" } else { head.label + shown }, value.end)
}

// The same for a quotation that's no field's value, and has such fields in it. The rest is dropped.
fn quoted_fields(text: Str, start: Int) -> (Text, Int)? {
  if is_in_word(text, start - 1) { return none }
  quoted = try fields.quotation(text, start)
  if not quoted.has_telling_head() { return none }
  if not quoted.is_closed { return (text[start..start + 1], start + 1) }  // It's a stray quote.
  inside = pieces(quoted.unescaped())
    .filter_map(piece => if piece is :field(field) { field } else { none })
  mark = text[start..start + 1]
  ("{mark}{if inside.is_empty() { "{mask}" } else { inside.join(" ") }}{mark}", quoted.end)
}

// Keeps a space at either end, where a field may come next to it.
fn mask_words(text: Str) -> Text {
  var masked = "", previous = ""
  for word in text.words() {
    core = word.trim_chars(punctuation)
    varies = core.bytes.any(byte => byte.is_digit() or byte is '/' | '@')
    if not masked.is_empty() or text[0].is_space() { masked.add(" ") }
    masked.add(
      if varies and not is_error_code(previous, core) { word.replace(core, mask) } else { word }
    )
    previous = core.lower_ascii()
  }

  if text.trim_end().size < text.size { masked + " " } else { masked }
}

const punctuation = ascii_set(".,:;!?()[]")
const code_labels: List<Text> = ["code", "errno", "error", "http", "status"]

// HTTP 404 and HTTP 503 are different failures.
fn is_error_code(previous_word: Str, word: Str) -> Bool {
  code_labels.has(previous_word) and word.size <= 3 and word.to_u64() is not none
}

// The apostrophe in "can't" neither opens nor closes a quotation.
fn closing_quote(message: Str, start: Int) -> Int? {
  quote = message[start]
  if quote is not '"' | '\'' or is_in_word(message, start - 1) { return none }
  for at in start + 1..message.size {
    if message[at] == quote and not is_in_word(message, at + 1) { return at }
  }

  none
}
