// Replays recorded market feeds to subscribers over TCP. README.md describes the protocol.
import cli
import logging
import net
import settings
import tasks
import server/config
import server/mailbox
import ./clock_task
import ./feed_files
import ./replay
import ./subscription { BacklogLimits }
import ./talk
import ./tape

// A command has no way around the token that `talk.handle_connection` asks for.
claim never uses clock_task.control except [talk.handle_connection]
claim never uses replay.Replay.obey except [clock_task.answer]

claim never uses mailbox.call except [
  clock_task.subscribe,
  clock_task.resume,
  clock_task.pull,
  clock_task.judge_stall,
  clock_task.add,
  clock_task.leave,
  clock_task.control,
]

type FeedPaths = List<cli.File> where it.size > 0

// Replays recorded market feeds to subscribers, merged by timestamp.
data Options {
  feeds: FeedPaths,  // feed files, or folders of them, in the order that breaks ties
  listen: net.Address,  // where clients connect
  max_backlog: Size = 100_000,  // cut off a subscriber that's behind by more messages than this
  warn_backlog: Size?,  // warn one that's behind by more than this (default: a tenth of the limit)
} where (warn_backlog else 0) <= max_backlog, "--warn-backlog is above --max-backlog"

Options is cli.Cli { feeds as "FEED" }

fn main() {
  Options { feeds, listen: address, max_backlog, warn_backlog } = cli.read<Options>("replayer")
  limits = BacklogLimits { warn: warn_backlog else max_backlog / 10, max: max_backlog }
  operator_tokens = read_operator_tokens()
  merged = Frozen.of(tape.merge(feed_files.read_all(feeds)))
  logging.info("merged the feeds", [("messages", "{merged.messages.size}")])

  has_listened = talk.serve(address.host, address.port, merged, limits, operator_tokens, port => {
    Console.line("listening on {address.line_with_port(port)}")
  })

  if not has_listened { tasks.quit(1) }
}

fn read_operator_tokens() -> config.Tokens {
  if settings.has("OPERATOR_TOKENS") { return config.tokens_from_env("OPERATOR_TOKENS") }
  logging.warn("OPERATOR_TOKENS isn't set, so no operator can connect")
  config.empty_tokens()
}
