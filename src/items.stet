// Reads the list of items, and puts an item into the command template.

pub data InvalidLine { line_number: Int, problem: LogLine }

const placeholder = `{}`
const padding = ascii_set(" \t")
const mark = "\u{FEFF}"

// Returns the lines that aren't blank. Spaces are part of an item, as they are of a file's name.
pub fn parse(list: [u8]) -> List<Text> {
  claim if succeeds {
    every item in result { not item.starts_with(mark) }
  }

  var items = List<Text>(), line_number = 0
  for line in list.split('\n') {
    line_number += 1
    text = (line.strip_suffix("\r") else line).utf8()
      else fail InvalidLine { line_number, problem: "isn't UTF-8" }
    item = unmark(text)
    if item.has(0) { fail InvalidLine { line_number, problem: "has a NUL byte" } }
    if not item.is_blank() { items.push(item) }
  }

  items
}

// Drops the byte-order marks at the start. An export's mark goes with its first line, wherever
// sorting or joining puts that.
pub fn unmark(line: Str) -> Text {
  claim not result.starts_with(mark) and line.ends_with(result)
  claim line.starts_with(mark) or result == line

  var rest = line
  while rest.strip_prefix(mark) is some(after) { rest = after }
  rest
}

// Whether a byte-order mark begins the line, or would once it's trimmed.
pub fn is_marked(line: Str) -> Bool { line.trim_chars(padding).starts_with(mark) }

spec fn is_padding(bytes: [u8]) -> Bool {
  every byte in bytes { byte is ' ' | '\t' }
}

pub spec fn is_padded(item: Str) -> Bool {
  item.size > 0 and (item[0] is ' ' | '\t' or item[item.size - 1] is ' ' | '\t')
}

// Drops the spaces and tabs at either end, and no other kind of whitespace.
pub fn trim(line: Str) -> Text {
  claim not is_padded(result)
  claim is_padded(line) or result == line

  line.trim_chars(padding)
}

// Whatever padding is put around an item, trimming gives back just that item.
pub proof fn only_padding_is_dropped(line: Str, before: [u8], item: Str, after: [u8]) {
  require line.bytes == before + item.bytes + after
  require is_padding(before) and is_padding(after) and not is_padded(item)
  claim trim(line) == item
}

// Returns each trimmed item once, in the place of its first line.
pub fn trim_all(lines: [Text]) -> List<Text> {
  claim result.all_distinct(item => item)
  claim every line in lines { result.has(trim(line)) }
  claim every item in result {
    not is_padded(item) and any line in lines { trim(line) == item }
  }

  Set.of(lines.map(line => trim(line))).into_list()
}

// The items of a job that has this list.
pub fn from_lines(lines: [Text], is_trimmed: Bool) -> List<Text> {
  if is_trimmed { trim_all(lines) } else { lines }
}

// A program and its arguments. The program can't depend on the item, since one that won't start
// is taken to be no fault of the item's.
pub type Template = List<Text>
  where it.size > 0, "a command is needed, after --",
    not it[0].contains(placeholder), "the item can't be in the program's name"

// Puts the item at each placeholder, or at the end if there's none.
pub fn command_for(template: Template, item: Str) -> List<Text> {
  var words = template.map(word => word.replace(placeholder, item))
  if not template.any(word => word.contains(placeholder)) { words.push(item) }
  words
}
