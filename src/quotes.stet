// Finds the quote marks around a part of a message. Tools choose those by the locale and by what
// they're quoting, so they say nothing about what went wrong.

pub data Span { start: Int, end: Int }

// The last two are escaped, as they are inside other quoted text.
const pairs: List<(Text, Text)> = [
  ("'", "'"),
  (`"`, `"`),
  ("‘", "’"),
  ("“", "”"),
  ("„", "“"),
  ("„", "”"),
  ("‚", "‘"),
  ("”", "”"),
  ("«", "»"),
  ("»", "«"),
  ("« ", " »"),
  ("«\u{A0}", "\u{A0}»"),
  ("`", "'"),
  ("`", "`"),
  (`\'`, `\'`),
  (`\"`, `\"`),
]

const punctuation = ascii_set(".,:;!?)]")

// This rules out most places without a look at each pair.
fn may_be_in_mark(byte: u8) -> Bool { byte is '"' | '\'' | '`' | '\\' or byte >= 0x80 }

pub fn mark_ends_at(text: Str, at: Int) -> Bool {
  before = text.bytes[..at]
  before.last() is some(byte)
    and may_be_in_mark(byte)
    and pairs.any(((opening, closing)) => before.ends_with(opening) or before.ends_with(closing))
}

pub fn mark_starts_at(text: Str, at: Int) -> Bool {
  after = text.bytes[at..]
  after.first() is some(byte)
    and may_be_in_mark(byte)
    and pairs.any(((opening, closing)) => after.starts_with(opening) or after.starts_with(closing))
}

// Returns the marks around this part, or else around the word that it's in, as in 'out/ann.txt'.
pub fn marks_around(text: Str, part: Span) -> List<Span> {
  var marks = List<Span>()
  var inside = if enclosing(text, part) is none {
    quoted_word(text, part) else return []
  } else {
    part
  }

  while enclosing(text, inside) is some(outside) and not is_key(text, outside) {
    marks += [
      Span { start: outside.start, end: inside.start },
      Span { start: inside.end, end: outside.end },
    ]
    inside = outside
  }

  marks
}

// Returns the part with the pair of marks that touches it. The one in 'ann's file' is an
// apostrophe.
fn enclosing(text: Str, part: Span) -> Span? {
  (before, after) = (text.bytes[..part.start], text.bytes[part.end..])
  (opening, closing) = try pairs.first_where(
    ((opening, closing)) => before.ends_with(opening) and after.starts_with(closing)
  )
  if closing is "'" | "’" and after.get(closing.size) is some(next) and next.is_letter() {
    return none
  }

  Span { start: part.start - opening.size, end: part.end + closing.size }
}

// The quotes in {"ann":17} are JSON's own.
fn is_key(text: Str, quoted: Span) -> Bool {
  text.bytes[..quoted.start] is [.., '{' | ',']
    and text.bytes[quoted.start..].starts_with(`"`)
    and text.get(quoted.end) is some(':')
}

// The quotation has to stand alone, and be no value of a field or a list. Otherwise a slash or a
// digit in it could hide what's next to it.
fn quoted_word(text: Str, part: Span) -> Span? {
  var (start, end) = (part.start, part.end)
  while start > 0 and not text[start - 1].is_space() and not mark_ends_at(text, start) {
    start -= 1
  }

  while end < text.size and not text[end].is_space() and not mark_starts_at(text, end) { end += 1 }
  word = Span { start, end }
  quoted = try enclosing(text, word)
  before = text.bytes[..quoted.start]
  stands_alone = before is [] | [.., ' ']
    and before is not [.., '"' | '\'', ':', ' '] | [.., ',' | '[', ' ']
    and text.get(text.bytes.skip(quoted.end, punctuation)) is none | some(' ' | '"' | '\'')
  if stands_alone { word } else { none }
}
