// relay --listen HOST:PORT
//
// Turns a sighted helper's pointing into keystrokes for a blind shopper. README.md has the
// protocol.

import cli
import net
import system
import tasks
import server/listener
import ./rooms { Rooms }
import ./talk

data Options is cli.Cli {
  listen: net.Address,  // where shoppers and helpers connect
}

// Nothing enters or leaves a room except through the two functions whose claims say when it may.
claim never uses rooms.Invitation.send except [talk.host_one_helper]
claim never uses rooms.Seat.receive except [talk.serve_helper]

// The exit code is 2 for a bad option, and 1 for any other failure.
fn main() {
  system.private_file_modes()
  Options { listen: address } = cli.read<Options>("relay")
  with Rooms = rooms.new() {
    has_listened = listener.serve(
      address.host,
      address.port,
      talk.options,
      port => Console.line("listening on {address.line_with_port(port)}"),
      connection => talk.handle_connection(edit connection),
      talk.send_goodbye,
    )
    if not has_listened { tasks.quit(1) }
  }
}
