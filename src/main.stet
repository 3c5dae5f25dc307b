// dishwasher --listen HOST:PORT [--speed N]
//
// A simulated tunnel dishwasher, with a line-based protocol that README.md describes.

import cli
import net
import tasks
import server/listener
import ./state { Shared }
import ./talk
import ./ticker

data Options is cli.Cli {
  listen: net.Address,      // where clients connect
  speed: ticker.Speed = 1,  // simulated seconds for each real one, up to 1000
}

// The exit code is 2 for a bad option, and 1 for any other failure.
fn main() {
  Options { listen: address, speed } = cli.read<Options>("dishwasher")
  with Shared = state.new() {
    has_listened = listener.serve(
      address.host,
      address.port,
      talk.options,
      port => Console.line("listening on {address.line_with_port(port)}"),
      connection => talk.handle_connection(edit connection),
      talk.send_goodbye,
      background: () => ticker.run(speed),
    )
    if not has_listened { tasks.quit(1) }
  }
}
