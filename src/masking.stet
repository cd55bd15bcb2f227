// Masks the details in a message: quoted text, words with a digit, a slash or an @, and the values
// of fields that don't say what went wrong.
import ./fields
import ./quotes { is_in_word }

pub const mask = "*"

pub fn mask_details(text: Str) -> Text {
  var masked = ""
  for piece in pieces(text) {
    masked.add(match piece {
      :prose(prose) => mask_words(prose)
      :field(field) => field
    })
  }

  masked.words().list().join(" ")
}

// Fields that say what went wrong are kept apart, so that no digit in the same word hides them.
type Piece = prose(Text) | field(Text)

// The pattern of a field that says what went wrong, and where that field ends in the message.
data Field { pattern: Text, end: Int }

// Finds those fields, and masks the quoted text and the other fields' values in between.
fn pieces(text: Str) -> List<Piece> {
  var found = List<Piece>(), prose = List<u8>(), at = 0
  while at < text.size {
    if (telling_field(text, at) else quoted_fields(text, at)) is some(field) {
      found += [:prose(prose.utf8_lossy()), :field(field.pattern)]
      prose.clear()
      at = field.end
    } else if quotes.closing_in_prose(text, at) is some(closing) {
      prose.push(text[at])
      prose.extend(mask)
      prose.push(text[closing])
      at = mask_value_after_colon(text, closing + 1, edit prose)
    } else if is_equals_after_name(text, at) {
      prose.push('=')
      at = mask_value_after_equals(text, at + 1, edit prose)
    } else {
      prose.push(text[at])
      at += 1
    }
  }

  found + [:prose(prose.utf8_lossy())]
}

// The name may end in the item, which has been masked.
fn is_equals_after_name(text: Str, at: Int) -> Bool {
  text[at] == '=' and (is_in_word(text, at - 1) or text.get(at - 1) is some('_' | '*'))
}

// Adds a mask for the value in `name=value`, if it's one that varies. Returns where to read on.
fn mask_value_after_equals(text: Str, start: Int, edit prose: List<u8>) -> Int {
  end = fields.skip_other_value(text, start) else return start
  prose.extend(mask)
  end
}

// The same for `"name":value`, from just after the name. A number and quoted text get the same
// mask, since a field may hold either.
fn mask_value_after_colon(text: Str, start: Int, edit prose: List<u8>) -> Int {
  if text.get(start) is not some(':') { return start }
  value_start = fields.skip_spaces(text, start + 1)
  end = fields.skip_other_value(text, value_start) else return start
  prose.extend("{text[start..value_start]}\"{mask}\"")
  end
}

// Returns the field that starts here, if it says what went wrong.
fn telling_field(text: Str, start: Int) -> Field? {
  head = try fields.telling_head(text, start)
  value = fields.telling_value(text, head.end)
    else return Field { pattern: head.label, end: head.end }
  shown =
    value.texts.map(it => if fields.is_code(it) { copy it } else { mask_details(it) }).join(", ")

  // Whether a value was quoted, and how, can depend on the item that's in it.
  pattern = if shown.has(' ') { "{head.label}\"{shown}\"" } else { head.label + shown }
  Field { pattern, end: value.end }
}

// The same for a quotation that's no field's value, and has such fields in it. The rest is dropped.
fn quoted_fields(text: Str, start: Int) -> Field? {
  if is_in_word(text, start - 1) { return none }
  quoted = try quotes.quotation(text, start)
  if not fields.has_telling_head(quoted.inside) { return none }
  mark = text[start..start + 1]
  if not quoted.is_closed { return Field { pattern: mark, end: start + 1 } }  // It's a stray quote.
  inside = pieces(quoted.unescaped())
    .filter_map(piece => if piece is :field(field) { field } else { none })
  shown = if inside.is_empty() { "{mask}" } else { inside.join(" ") }
  Field { pattern: "{mark}{shown}{mark}", end: quoted.end }
}

// Keeps a space at either end, where a field may come next to it.
fn mask_words(text: Str) -> Text {
  var masked = "", previous = ""
  for word in text.words() {
    core = word.trim_chars(around_word)
    varies = core.bytes.any(byte => byte.is_digit() or byte is '/' | '@')
    if not masked.is_empty() or text[0].is_space() { masked.add(" ") }
    masked.add(
      if varies and not fields.is_code_in_prose(previous, core) {
        word.replace(core, mask)
      } else {
        word
      }
    )
    previous = core.lower_ascii()
  }

  if text.trim_end().size < text.size { masked + " " } else { masked }
}

// What a word keeps at either end when it's masked, so that "(7)," becomes "(*),".
const around_word = ascii_set(".,:;!?()[]")
