// Helpers and data that several files of tests share.
import ./tape { Feed, Tape }

pub const token = "0123456789abcdef"

// Merges feeds with these contents, which are named feed0, feed1 and so on.
pub fn tape_of(texts: [Text]) -> Tape {
  tape.merge(List.filled_by(texts.size, i => Feed {
    name: "feed{i}",
    contents: copy texts[i].bytes,
  }))
}

// Leaves out the random id from a text that begins with the reply to a SUBSCRIBE.
pub fn without_id(text: Str) -> Text {
  if text.starts_with("OK ") { "OK{text["OK ".size + 32..]}" } else { text }
}

// Joins the lines, and writes out each word such as `30s` as a timestamp in nanoseconds.
pub fn in_nanoseconds(lines: [Str]) -> Text {
  lines.map(line => line.words().map(word => word_in_nanoseconds(word)).join(" ") + "\n").join("")
}

fn word_in_nanoseconds(word: Str) -> Text {
  if word.strip_suffix("s")?.to_int() is some(seconds) { "{seconds}000000000" } else { word }
}

// The messages of a small day in the order of their replay, each after the name of its feed.
pub const small_day: List<Str> = [
  "a 10s A a1",
  "a 20s B b1",
  "a 30s A a2",
  "b 30s A a3",
  "a 32s A a4",
  "b 34s B b2",
  "a 40s A a5",
]

// Returns a feed with the small day's messages from the feeds that are named.
pub fn small_day_from(feeds: [Str]) -> Text {
  in_nanoseconds(small_day.filter(line => feeds.has(line[..1])).map(line => line[2..]))
}
