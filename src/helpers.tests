import ./tape { Feed, Tape }

// Merges feeds with these contents, which are named feed0, feed1 and so on.
pub fn tape_of(texts: [Text]) -> Tape {
  tape.merge(List.filled_by(texts.size, i => Feed {
    name: "feed{i}",
    contents: copy texts[i].bytes,
  }))
}
