// Reads the feed files that the command line names.
import cli
import io
import ./tape { Feed }

// Returns the feeds in the order given. A folder stands for its files, in order of name.
pub fn read_all(operands: [cli.File]) -> List<Feed> {
  var feeds = List<Feed>()
  for operand in operands {
    path = operand.path()
    if not is_folder(path) {
      feeds.push(read_feed(path, file_name(operand.text())))
      continue
    }

    for name in io.list_names(path) {
      file: Path = "{path}/{name}"
      if not name.starts_with(".") and not is_folder(file) { feeds.push(read_feed(file, name)) }
    }
  }

  feeds
}

fn is_folder(path: Path) -> Bool { io.stat(path) is some(stat) and stat.kind is :folder }

fn file_name(path: Str) -> Str { path.cut_last('/').1 else path }

// The name is sent with each message, where it has to be one word.
fn read_feed(path: Path, name: Str) -> Feed {
  Feed { name: name.percent_encode(), contents: io.read(path) }
}
