// Picks out a command's error message.

const max_message_bytes = 1000

// Reads standard error as it arrives, and keeps no more of it than the message.
pub type Finder { line: List<u8> = [], message: Text = "", is_headline: Bool = false }

pub fn Finder.new() -> Finder { Finder {} }

pub fn Finder.add(edit self, chunk: [u8]) {
  for byte in chunk {
    if byte is '\n' | '\r' {
      @end_line()
    } else if @line.size < max_message_bytes {
      @line.push(byte)
    }
  }
}

// Returns the last headline, or else the last line that isn't blank.
pub fn Finder.finish(take self) -> Text {
  @end_line()
  @message
}

fn Finder.end_line(edit self) {
  line = @line.trim_partial_char().utf8_lossy()
  @line.clear()
  if line.is_blank() or (@is_headline and not is_headline(line)) { return }
  (@message, @is_headline) = (line.trim(), is_headline(line))
}

// What some languages and tools print after their real message.
const trailers: List<Text> = ["note: ", "hint: ", "Node.js v", "Try '"]

// Rules out a stack trace's frames, closing brackets and trailers.
fn is_headline(line: Str) -> Bool {
  line.trim_start().size == line.size
    and line.bytes.any(byte => byte.is_letter() or byte >= 0x80)
    and not trailers.any(trailer => line.starts_with(trailer))
}
