// Reads the fields in an error message, such as status=503 and "error":"busy". A message may be cut
// short, or mix fields with sentences, so each function tries one place in it.
import ./quotes { is_apostrophe, is_in_word, quotation }

// A field is "telling" if it says what went wrong, which goes by its name.
const code_names: List<Text> = ["code", "errno", "error", "http", "status"]
const telling_names: List<Text> = code_names + ["detail", "message", "msg", "reason"]

pub fn is_telling(name: Str) -> Bool { telling_names.any(it => name.equals_no_case_ascii(it)) }

const letters = ascii_set_where(byte => byte.is_letter())
const spaces = ascii_set(" \t")
const backslashes = ascii_set(`\`)
const quoting = ascii_set(`\"'`)
const trailing = ascii_set(`.,:;!?&|\`)

// Each of error_code, zip-code and user.status is one name.
fn is_in_name(text: Str, at: Int) -> Bool {
  is_in_word(text, at)
    or text.get(at) is some('_')
    or (text.get(at) is some('-' | '.') and is_in_word(text, at - 1))
}

// Whether a `name=` starts here.
fn starts_name(text: Str, start: Int) -> Bool {
  if is_in_name(text, start - 1) { return false }
  var at = start
  while is_in_name(text, at) { at += 1 }
  at > start and text.get(at) is some('=')
}

pub fn skip_spaces(text: Str, from: Int) -> Int { text.bytes.skip(from, spaces) }

// A field up to its value. The label is the same whatever the name's case and quotes.
pub data Head { label: Text, end: Int }

// The name's quotes may be escaped, as they are in a field that's inside quoted text.
pub fn telling_head(text: Str, start: Int) -> Head? {
  first = try text.get(start)
  is_quoted = quotes.is_straight(first)
  if not is_quoted and (not first.is_letter() or is_in_name(text, start - 1)) { return none }
  name_start = if is_quoted { start + 1 } else { start }
  name_end = text.bytes.skip(name_start, letters)
  quote_at = text.bytes.skip(name_end, backslashes)
  has_separator = if is_quoted {
    text.get(quote_at) == first and text.get(quote_at + 1) is some(':')
  } else {
    text.get(name_end) is some('=')
  }

  if not has_separator { return none }
  name = text[name_start..name_end].lower_ascii()
  if not is_telling(name) { return none }
  if is_quoted {
    Head { label: "\"{name}\":", end: skip_spaces(text, quote_at + 2) }
  } else {
    Head { label: "{name}=", end: name_end + 1 }
  }
}

pub fn has_telling_head(text: Str) -> Bool {
  for at in 0..text.size {
    if telling_head(text, at) is not none { return true }
  }

  false
}

// A list has a text for each of its items, and any other value has one.
pub data Value { texts: List<Text>, end: Int }

// Returns none if there's nothing to read, or if it's an object, whose fields are found by
// themselves.
pub fn telling_value(text: Str, start: Int) -> Value? {
  value_or_list(text, start, at => {
    if quotation(text, at) is some(quoted) {
      return Value { texts: [quoted.unescaped()], end: quoted.end }
    }

    word = try unquoted_value(text, at, ends_at_separator: true)
    Value { texts: [word], end: at + word.size }
  })
}

// Returns where another field's value ends, if it's quoted text, a word with a digit or a masked
// item in it, or a list of those.
pub fn skip_other_value(text: Str, start: Int) -> Int? {
  value = value_or_list(text, start, at => {
    if quotation(text, at) is some(quoted) {
      // A stray quote mustn't hide the rest of the message.
      if not quoted.is_closed and has_telling_head(quoted.inside) { return none }
      return Value { texts: [], end: quoted.end }
    }

    word = try unquoted_value(text, at, ends_at_separator: false)
    if word.bytes.any(byte => byte.is_digit() or byte == '*') {
      Value { texts: [], end: at + word.size }
    } else {
      none
    }
  })

  value?.end
}

fn value_or_list(text: Str, start: Int, read_one: fn(Int) -> Value?) -> Value? {
  if telling_head(text, start) is not none { return none }
  if text.get(start) is not some('[') { return read_one(start) }
  var texts = List<Text>(), at = skip_spaces(text, start + 1)
  while at < text.size and text[at] != ']' {
    value = try read_one(at)
    texts += value.texts
    at = skip_spaces(text, value.end)
    if text.get(at) is some(',') {
      at = skip_spaces(text, at + 1)
    } else if text.get(at) is not none | some(']') {
      return none
    }
  }

  Value { texts, end: min(at + 1, text.size) }
}

// Returns none for a path or an address, which is left as part of the word that it's in.
// The 503 of status=503,retrying is a value by itself, but that of size=503,200 isn't.
fn unquoted_value(text: Str, start: Int, ends_at_separator: Bool) -> Str? {
  var end = start
  while end < text.size and not starts_name(text, end) {
    is_past_value = match text[end] {
      '/' | '@' => return none
      '"' | '(' | ')' | '[' | ']' | '{' | '}' | '<' | '>' => true
      '\'' => not is_apostrophe(text, end) or telling_head(text, end) is not none
      ',' | ';' | '&' | '|' => ends_at_separator
      ':' => ends_at_separator and text.get(end + 1) is some(next) and next.is_letter()
      else => text[end].is_space()
    }

    if is_past_value { break }
    end += 1
  }

  while end > start and trailing.has(text[end - 1]) { end -= 1 }
  if end == start { none } else { text[start..end] }
}

fn is_short_number(word: Str) -> Bool { word.size <= 3 and word.to_u64() is not none }

// Whether a telling field's value is a code, as in errno=-2.
pub fn is_code(value: Str) -> Bool { is_short_number(value.trim_prefix("-")) }

// HTTP 404 and HTTP 503 are different failures. Prose is held to more than a field is, since the 7
// in "message 7" or "error -7" may well be an id or an amount. `previous_word` is in lower case.
pub fn is_code_in_prose(previous_word: Str, word: Str) -> Bool {
  code_names.has(previous_word) and is_short_number(word)
}

// Returns the code in the telling field that starts here, and where that code starts.
pub fn code_of(text: Str, start: Int) -> (Str, Int)? {
  head = try telling_head(text, start)
  at = text.bytes.skip(head.end, quoting)
  word = try unquoted_value(text, at, ends_at_separator: true)
  if is_code(word) { (word, at) } else { none }
}
