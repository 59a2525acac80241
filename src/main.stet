// forever-upward --listen HOST:PORT
//
// Serves Forever Upward, a card game of rising chords, to plain line-by-line clients.

import cli
import net
import tasks
import server/listener
import ./game
import ./hall { Shared }
import ./pacer
import ./talk

// Every game is dealt from a full deck, which was shuffled for that command.
claim before game.Game.deal(_, deck, _) { game.is_full_deck(deck) }

claim before game.Game.deal(_, deck, _) inside hall.Hall.run {
  last game.shuffled_deck returned shuffled and shuffled == deck
}

data Options is cli.Cli {
  listen: net.Address,  // where players connect
}

// The exit code is 2 for a bad option, and 1 for any other failure.
fn main() {
  Options { listen: address } = cli.read<Options>("forever-upward")
  with Shared = hall.new() {
    has_listened = listener.serve(
      address.host,
      address.port,
      talk.options,
      port => Console.line("listening on {address.line_with_port(port)}"),
      connection => talk.handle_connection(edit connection),
      talk.send_goodbye,
      background: pacer.run,
    )
    if not has_listened { tasks.quit(1) }
  }
}
