// How each line of a subscriber's stream is spelled. README.md says what they mean.
import ./tape { Start, Timestamp }

pub fn ok(id: Str) -> List<u8> { "OK {id}\n".into_bytes() }
pub fn seek(time: Timestamp) -> List<u8> { "SEEK {time}\n".into_bytes() }
pub fn live(time: Timestamp) -> List<u8> { "LIVE {time}\n".into_bytes() }
pub fn end(last_sequence: Int) -> List<u8> { "END {last_sequence}\n".into_bytes() }
pub fn slow(backlog: Size) -> List<u8> { "SLOW {backlog}\n".into_bytes() }
pub fn cut(last_sequence: Int) -> List<u8> { "CUT {last_sequence}\n".into_bytes() }
pub fn taken_over() -> List<u8> { copy "ERROR resumed on another connection\n".bytes }

// A name is sent back as it came, even if it isn't UTF-8.
pub fn added(name: [u8], start: Start) -> List<u8> { concat(["ADDED ", name, " {start}\n"]) }
pub fn unknown(name: [u8]) -> List<u8> { concat(["UNKNOWN ", name, "\n"]) }
pub fn full(name: [u8]) -> List<u8> { concat(["FULL ", name, "\n"]) }

// The most that a message's line has besides its feed's name and what was recorded.
pub const max_framing_size = "MSG {Int.max_value()}  \n".size

// A message's line is this header, the line that was recorded, and an LF.
pub fn add_message_header(edit bytes: List<u8>, sequence: Int, feed: Str) {
  bytes.extend("MSG ")
  bytes.extend_number(sequence, 10)
  bytes.push(' ')
  bytes.extend(feed)
  bytes.push(' ')
}
