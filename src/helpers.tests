import ./tape { Feed, Tape }

// Merges feeds with these contents, which are named feed0, feed1 and so on.
pub fn tape_of(texts: [Text]) -> Tape {
  tape.merge(List.filled_by(texts.size, i => Feed {
    name: "feed{i}",
    contents: copy texts[i].bytes,
  }))
}

// Leaves out the random id from a text that begins with the reply to a SUBSCRIBE.
pub fn without_id(text: Str) -> Text {
  if text.starts_with("OK ") { "OK{text["OK ".size + 32..]}" } else { text }
}
