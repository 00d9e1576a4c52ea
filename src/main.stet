// Replays recorded market feeds to subscribers over TCP. README.md describes the protocol.
import cli
import logging
import net
import tasks
import ./feed_files
import ./talk
import ./tape

type FeedPaths = List<cli.File> where it.size > 0

// Replays recorded market feeds to subscribers, merged by timestamp.
data Options {
  feeds: FeedPaths,     // feed files, or folders of them, in the order that breaks ties
  listen: net.Address,  // where clients connect
}

Options is cli.Cli { feeds as "FEED" }

fn main() {
  Options { feeds, listen: address } = cli.read<Options>("replayer")
  merged = Frozen.of(tape.merge(feed_files.read_all(feeds)))
  logging.info("merged the feeds", [("messages", "{merged.messages.size}")])

  has_listened = talk.serve(address.host, address.port, merged, port => {
    Console.line("listening on {address.line_with_port(port)}")
  })

  if not has_listened { tasks.quit(1) }
}
