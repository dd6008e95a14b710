// loom --listen HOST:PORT
//
// Will the Cloth Hold, a weaving game for line-by-line clients. README.md says how to play.
import cli
import net
import shared_state
import tasks
import server/listener
import ./hall { SharedHall }
import ./talk

data Options is cli.Cli {
  listen: net.Address,  // where players connect
}

// The time that a tick takes comes out of the next wait, so that a flood can't stretch the seconds.
// Those that are missed in a longer stall aren't made up, since nobody could move in them.
fn run_turn_clock() {
  var due = Clock.monotonic() + 1s
  while tasks.sleep(due - Clock.monotonic()) is :woke {
    seed = talk.fresh_seed()
    shared_state.change(SharedHall, (state, tx) => state.tick(edit tx, seed))
    due = max(due + 1s, Clock.monotonic())
  }
}

// The exit code is 2 for a bad option, and 1 for any other failure.
fn main() {
  Options { listen: address } = cli.read<Options>("loom")
  with SharedHall = hall.new() {
    has_listened = listener.serve(
      address.host,
      address.port,
      talk.options,
      port => Console.line("listening on {address.line_with_port(port)}"),
      connection => talk.handle_connection(edit connection),
      talk.send_goodbye,
      background: run_turn_clock,
    )
    if not has_listened { tasks.quit(1) }
  }
}
