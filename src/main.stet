// pour-poll --listen HOST:PORT [--lifetime 2s]
//
// A UDP server that collects the votes of a foundry's stations, and says whether a pour is ready.
// README.md has the protocol.
must only panic explicitly

import cli
import codec
import io
import net
import serving
import tasks
import ./ballots { Lifetime }
import ./commands
import ./polls { Board }
import ./protocol

const max_datagram_size = 512

// A reply that can't be sent at once is dropped, so that it doesn't hold up the next request.
const reply_timeout = 10ms

data Options is cli.Cli {
  listen: net.Address,      // where to listen
  lifetime: Lifetime = 2s,  // how long a go lasts, from 500ms to 1m
}

// Returns the reply, or none if the datagram isn't a request.
fn answer(edit board: Board, datagram: [u8]) -> Text? {
  request = try protocol.parse_request(try datagram.utf8())
  previous = board.id
  was_open = board.is_open()
  reply = commands.run(edit board, request, codec.hex(Random.bytes(16)), Clock.monotonic())
  if board.id != previous and board.pour is some(pour) {
    Log.line("poll {board.id.number} opened for {pour}")
  }

  if was_open and board.aborted_by is some(station) {
    Log.line("poll {board.id.number} aborted by {station.name}")
  }

  protocol.format_reply(reply)
}

// Answers datagrams one at a time, until it's canceled or the socket fails.
fn serve(socket: net.Socket, lifetime: Lifetime) {
  var board = Board.new(Random.below(Int.max_value()), lifetime)
  loop {
    var datagram = List<u8>()
    match Udp.receive(socket, edit datagram, max_datagram_size) {
      :ok(_, peer) => {
        reply = answer(edit board, datagram) else continue

        // Clients ask again when a reply is lost.
        _ = tasks.limit_waits(reply_timeout, () => Udp.reply(socket, peer, "{reply}\n"))
      }
      :refused | :timed_out => {}
      :closed | :canceled | :malformed => return
    }
  }
}

// The exit code is 0 after a stop signal, 2 for a bad setting, and 1 for any other failure.
fn main() -> u8 {
  Options { listen, lifetime } = cli.read<Options>("pour-poll") catch e { return cli.report(e) }
  _serving = serving.begin()
  socket = net.listen_udp(listen.host, listen.port) catch e {
    return io.report(1, "pour-poll: {e}")
  }

  Console.line("listening on {listen}")
  was_told_to_stop = tasks.cancel_when(
    () => {
      serve(socket, lifetime)
      tasks.is_canceled()
    },
    () => { _ = Signal.wait_for_term() },
  )
  if was_told_to_stop { 0 } else { io.report(1, "pour-poll: the socket failed") }
}
