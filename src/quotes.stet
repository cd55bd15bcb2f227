// Reads the quotes in a message. It takes three rules, which have to differ, as each knows
// something else about its text:
//
// - `closing_in_prose` only guesses that text is quoted, and a wrong guess would hide words that
//   count. So it needs two straight quotes that stand clear of words, and knows no escapes.
// - `quotation` is for a field's value, or text that has fields in it. That has escapes and quotes
//   of its own, and may have been cut short.
// - `marks_around` starts from the item, so it needn't guess, and takes marks of any kind.

pub data Span { start: Int, end: Int }

pub fn is_in_word(text: Str, at: Int) -> Bool {
  text.get(at) is some(byte) and (byte.is_letter() or byte.is_digit() or byte >= 0x80)
}

pub fn is_straight(byte: u8) -> Bool { byte is '"' | '\'' }

// As in "can't".
pub fn is_apostrophe(text: Str, at: Int) -> Bool { text[at] == '\'' and is_in_word(text, at + 1) }

// Returns where the quotation that opens here is closed, if one does and is.
pub fn closing_in_prose(text: Str, start: Int) -> Int? {
  quote = text[start]
  if not is_straight(quote) or is_in_word(text, start - 1) { return none }
  for at in start + 1..text.size {
    if text[at] == quote and not is_in_word(text, at + 1) { return at }
  }

  none
}

// One that isn't closed runs to the end, as it does in a message that was cut short.
pub data Quotation { quote: u8, inside: Str, end: Int, is_closed: Bool }

// Reads quoted text that a program wrote for another to read. It skips escaped quotes, apostrophes,
// and a quotation that a script put inside without escaping it.
pub fn quotation(text: Str, start: Int) -> Quotation? {
  quote = try text.get(start)
  if not is_straight(quote) { return none }
  var at = start + 1, depth = 0
  while at < text.size {
    if text[at] == '\\' {
      at += 1
    } else if text[at] == quote {
      if opens_inner_quotation(text, at) {
        depth += 1
      } else if not is_apostrophe(text, at) {
        if depth == 0 {
          return Quotation { quote, inside: text[start + 1..at], end: at + 1, is_closed: true }
        }

        depth -= 1
      }
    }

    at += 1
  }

  Quotation { quote, inside: text[start + 1..], end: text.size, is_closed: false }
}

fn opens_inner_quotation(text: Str, at: Int) -> Bool {
  is_in_word(text, at + 1) and text[at - 1] is ' ' | '(' | '[' | '{' | ':' | '=' | ','
}

// Single quotes are often put around JSON as it is, so the JSON's own escapes are kept in them.
pub fn Quotation.unescaped(self) -> Text {
  var text = List<u8>(), at = 0
  while at < @inside.size {
    if @inside.bytes[at..] is ['\\', escaped, ..] {
      if escaped is 'n' | 'r' | 't' {
        text.push(' ')
      } else if escaped == @quote or (escaped == '\\' and @quote == '"') {
        text.push(escaped)
      } else {
        text.extend(['\\', escaped])
      }

      at += 2
    } else {
      text.push(@inside[at])
      at += 1
    }
  }

  text.utf8_lossy()
}

// Tools choose among these by the locale and by what they're quoting, so they say nothing about
// what went wrong. The last two are escaped, as they are inside other quoted text.
const pairs: List<(Text, Text)> = [
  ("'", "'"),
  (`"`, `"`),
  ("‘", "’"),
  ("“", "”"),
  ("„", "“"),
  ("„", "”"),
  ("‚", "‘"),
  ("”", "”"),
  ("«", "»"),
  ("»", "«"),
  ("« ", " »"),
  ("«\u{A0}", "\u{A0}»"),
  ("`", "'"),
  ("`", "`"),
  (`\'`, `\'`),
  (`\"`, `\"`),
]

// This rules out most places without a look at each pair.
fn may_be_in_mark(byte: u8) -> Bool { byte is '"' | '\'' | '`' | '\\' or byte >= 0x80 }

pub fn mark_ends_at(text: Str, at: Int) -> Bool {
  before = text.bytes[..at]
  before.last() is some(byte)
    and may_be_in_mark(byte)
    and pairs.any(((opening, closing)) => before.ends_with(opening) or before.ends_with(closing))
}

pub fn mark_starts_at(text: Str, at: Int) -> Bool {
  after = text.bytes[at..]
  after.first() is some(byte)
    and may_be_in_mark(byte)
    and pairs.any(((opening, closing)) => after.starts_with(opening) or after.starts_with(closing))
}

// Returns the marks around this part, or else around the word that it's in, as in 'out/ann.txt'.
pub fn marks_around(text: Str, part: Span) -> List<Span> {
  var marks = List<Span>()
  var inside = if enclosing(text, part) is none {
    quoted_word(text, part) else return []
  } else {
    part
  }

  while enclosing(text, inside) is some(outside) and not is_key(text, outside) {
    marks += [
      Span { start: outside.start, end: inside.start },
      Span { start: inside.end, end: outside.end },
    ]
    inside = outside
  }

  marks
}

// Returns the part with the pair of marks that touches it. The one in 'ann's file' is an
// apostrophe. Unlike `is_apostrophe`, that takes an ASCII letter, since in a language without
// spaces the next word touches a real mark, as in 用户'ann'不存在.
fn enclosing(text: Str, part: Span) -> Span? {
  (before, after) = (text.bytes[..part.start], text.bytes[part.end..])
  (opening, closing) = try pairs.first_where(
    ((opening, closing)) => before.ends_with(opening) and after.starts_with(closing)
  )
  if closing is "'" | "’" and after.get(closing.size) is some(next) and next.is_letter() {
    return none
  }

  Span { start: part.start - opening.size, end: part.end + closing.size }
}

// The quotes in {"ann":17} are JSON's own.
fn is_key(text: Str, quoted: Span) -> Bool {
  text.bytes[..quoted.start] is [.., '{' | ',']
    and text.bytes[quoted.start..].starts_with(`"`)
    and text.get(quoted.end) is some(':')
}

// No bracket opens here, as 'f'(x) doesn't stand alone.
const clause_endings = ascii_set(".,:;!?)]")

// The quotation has to stand alone, and be no value of a field or a list. Otherwise a slash or a
// digit in it could hide what's next to it.
fn quoted_word(text: Str, part: Span) -> Span? {
  var (start, end) = (part.start, part.end)
  while start > 0 and not text[start - 1].is_space() and not mark_ends_at(text, start) {
    start -= 1
  }

  while end < text.size and not text[end].is_space() and not mark_starts_at(text, end) { end += 1 }
  word = Span { start, end }
  quoted = try enclosing(text, word)
  before = text.bytes[..quoted.start]
  stands_alone = before is [] | [.., ' ']
    and before is not [.., '"' | '\'', ':', ' '] | [.., ',' | '[', ' ']
    and text.get(text.bytes.skip(quoted.end, clause_endings)) is none | some(' ' | '"' | '\'')
  if stands_alone { word } else { none }
}
