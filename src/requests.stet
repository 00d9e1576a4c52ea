// Finds the requests in what a subscriber sends after its first line.

const max_line_size = 256
const max_kept_size = max_line_size + 2  // That's still too long if it ends with a CR.

// It keeps the start of a line that hasn't all arrived.
pub type RequestReader { line: List<u8> } where line.size <= max_kept_size

pub fn RequestReader.new() -> RequestReader { RequestReader { line: [] } }

// Returns the name from each `ADD` line that this input finishes.
pub fn RequestReader.read(edit self, input: [u8]) -> List<List<u8>> {
  var names = List<List<u8>>(), rest = input
  loop {
    (part, after) = rest.cut('\n')
    @line.extend(part.first_items(max_kept_size - @line.size))
    rest = after else return names
    if parse_add(@line.strip_suffix("\r") else @line) is some(name) { names.push(copy name) }
    @line.clear()
  }
}

fn parse_add(line: [u8]) -> [u8]? {
  if line.size > max_line_size { return none }
  ["ADD", name] = line.words().list() else return none
  name
}
