// pour-poll --listen HOST:PORT [--lifetime 2s]
//
// A UDP server that collects the votes of a foundry's stations, and says whether a pour is ready.
// README.md has the protocol, and the environment variables that hold the keys.
must only panic explicitly

import cli
import clock { random_id }
import codec
import error
import keys
import net
import serving
import tasks
import unix
import ./ballots { Lifetime }
import ./commands
import ./logbook { Logbook }
import ./polls { Board }
import ./protocol { Reply, Request }
import ./signing { Keyring }

// A request is carried out only if it's the one whose signature was just checked.
claim before commands.run(_, request, _, _) { last Keyring.verified_request returned request }

// Each request gets a token of its own, made of random bytes that were drawn after it arrived. If a
// token could be foreseen, a go could quote it before it was issued.
claim before commands.run(_, _, token, _) inside Server.answer {
  not commands.run called
    and last Random.bytes returned bytes
    and bytes.size >= 16
    and codec.from_hex(token) == some(bytes)
}

// A request is judged by all the time that has passed since the machine started, awake or asleep,
// as read once the request has arrived. An earlier reading, or a clock that can stop, would make
// every approval seem younger than it is.
claim before commands.run(_, _, _, now) inside Server.answer {
  last Process.read_clock(:since_boot) returned nanos
    and if nanos >= 0 {
      (now - MonotonicTime.distant_past()).micros() == nanos / 1000
    }
}

// A run has one board. Its ids begin with one of 2^63 - 1 random numbers, so that they don't come
// back after a restart.
claim before Board.new(run, _) {
  not Board.new called and last random_id(choices) returned run and choices >= (1 << 63) - 1
}

// Its lifetime is the one on the command line.
claim before Board.new(_, lifetime) {
  any cli.read<Options>(_, _, _, _, _) returned options { options.lifetime == lifetime }
}

// Each request finds the board as the one before left it, so nothing else changes it or puts an
// earlier one back.
claim before commands.run(board, _, _, _) {
  if commands.run called {
    last commands.run(left, _, _, _) returned _ and identical(board, left)
  } else {
    last Board.new returned blank and identical(board, blank)
  }
}

// What's signed is the text of the rules' reply, with the request's tag, and it's signed for the
// party that asked.
claim before Keyring.signed(_, receiver, line) inside Server.answer {
  last commands.run(_, request, _, _) returned reply
    and receiver == request.sender
    and request.tag is some(tag)
    and line == protocol.format_reply(tag, reply)
}

// Nothing else is signed for anyone to see, so a forger can't learn the right signature.
claim never uses Keys.sign except [Keyring.signed, Keyring.check_keys_differ]

// Nothing is sent but that signed text, and it goes back to where the request came from.
claim before Udp.reply(_, peer, datagram) {
  last Keyring.signed returned signed
    and datagram == signed
    and last Udp.receive returned :ok(_, source)
    and peer == source
}

// It's never the reply to an earlier datagram.
claim before Udp.reply(_, _, datagram) {
  last Server.answer returned some(answer)
    and datagram == answer
    and after Udp.receive(_, _, _) returned :ok(_, _) { Server.answer called }
}

claim never uses Udp except [Udp.receive, Udp.reply, net.listen_udp]

// No datagram is dropped for its size, since it may be a stop. UDP's largest has 65,527 bytes.
claim before Udp.receive(_, _, room) { room >= 65_527 }

const max_datagram_size = 65_535

// A reply that can't be sent at once is dropped, so that it doesn't hold up the next request.
const reply_timeout = 10ms

// Strangers can send any number of bad signatures, so they're logged at most this often.
const warning_interval = 10s

data Options is cli.Cli {
  listen: net.Address,      // where to listen
  lifetime: Lifetime = 2s,  // how long a go lasts, unless its poll has a lifetime of its own
}

type Server {
  keyring: Keyring,
  board: Board,
  logbook: Logbook = Logbook.new(),
  next_warning: MonotonicTime = MonotonicTime.distant_past(),
}

// Clock.monotonic may stop while the machine is suspended, and approvals have to go on aging.
fn read_steady_clock() -> MonotonicTime {
  MonotonicTime.distant_past() + 1us * (Process.read_clock(:since_boot) / 1000)
}

fn Server.carry_out(edit self, request: Request) -> Reply {
  token = codec.hex(Random.bytes(16))
  now = read_steady_clock()
  @logbook.catch_up(@board, now)  // A lapse gets its line even if this very request ends the poll.
  reply = commands.run(edit @board, request, token, now)
  @logbook.catch_up(@board, now)
  reply
}

// Returns the reply, or none if the datagram isn't a signed request with a tag.
fn Server.answer(edit self, datagram: [u8]) -> Text? {
  // No signed request is skipped, so a hold or an abort that arrives is carried out.
  claim Keyring.verified_request(_, datagram) called
  claim after Keyring.verified_request(_, _) returned request { commands.run(_, request) called }
  claim if succeeds {
    (result is not none)
      == (last Keyring.verified_request returned request and request.tag is not none)
  }

  claim if succeeds and result is some(signed) { last Keyring.signed returned signed }

  request = @keyring.verified_request(datagram) catch signing.Rejection(rejection) {
    if rejection is :bad_signature(sender) and Clock.monotonic() >= @next_warning {
      Log.line("ignored a request with a bad signature, in the name of the {sender.name()}")
      @next_warning = Clock.monotonic() + warning_interval
    }

    return none
  }

  reply = @carry_out(request)
  @keyring.signed(request.sender, protocol.format_reply(try request.tag, reply))
}

// Answers datagrams one at a time, until it's canceled or the socket fails.
fn Server.serve(edit self, socket: net.Socket) {
  // What's answered is the datagram that has just arrived, and none is passed over.
  claim before Server.answer(_, datagram) {
    last Udp.receive(_, received, _) returned :ok(_, _) and datagram == received
  }

  claim before Udp.receive(_, _, _) {
    after Udp.receive(_, _, _) returned :ok(_, _) { Server.answer called }
  }

  var datagram = List<u8>()
  datagram.reserve(max_datagram_size + 1)  // Receiving is slower with less room than this.
  loop {
    // This is for the claim that each request finds the board as the one before left it.
    invariant if commands.run called {
      last commands.run(left, _, _, _) returned _ and identical(@board, left)
    } else {
      identical(@board, old @board)
    }

    datagram.clear()
    match Udp.receive(socket, edit datagram, max_datagram_size) {
      :ok(_, peer) => {
        answer = @answer(datagram) catch keys.CheckError(:canceled) { return }
        reply = answer else continue

        // Clients ask again when a reply is lost.
        _ = tasks.limit_waits(reply_timeout, () => Udp.reply(socket, peer, reply))
      }
      :refused | :timed_out => {}
      :closed | :canceled | :malformed => return
    }
  }
}

// The exit code is 0 after a stop signal, 2 for a bad setting, and 1 for any other failure.
fn main() {
  Options { listen, lifetime } = cli.read<Options>("pour-poll")
  var server = Server {
    keyring: Keyring.from_env(),
    board: Board.new(random_id(Int.max_value()), lifetime),
  }

  _serving = serving.begin()
  socket = net.listen_udp(listen.host, listen.port)
  port = net.LocalPort.of_socket(socket) else fail error.other("the socket has no port")
  Console.line("listening on {listen.line_with_port(port)}")
  tasks.cancel_when(
    () => {
      server.serve(socket)
      if not tasks.is_canceled() { fail error.other("the socket failed") }
    },
    () => { _ = Signal.wait_for_term() },
  )
}
