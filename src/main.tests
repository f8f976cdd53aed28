// These tests run the real main on a simulated network and clock.
import server/scenarios { checkpoint, send_sigterm, udp_connect_to, write_bytes }

with scenarios

const senders: List<Text> = ["supervisor", "display", "furnace", "mold", "crane"]

fn with_server(scenario: fn()) {
  scenarios.run(main, settings: ["--listen", "127.0.0.1:8090"], () => {
    for sender in senders { udp_connect_to(sender, 8090) }

    scenario()
  })
}

// Sends one datagram from the named client, and returns the reply, which is empty if none came.
fn exchange(client: Str, datagram: [u8]) -> Text {
  write_bytes(client, datagram, 100ms).bytes().utf8_lossy()
}

// Sends a command, and returns what the reply has after its tag.
fn send(sender: Str, command: Str) -> Text {
  reply = exchange(sender, "{sender} t1 {command}")
  reply.trim().strip_prefix("server t1 ") else panic("not a reply: {reply}")
}

test "anyone may ask, and there's no poll at first" {
  with_server(() => {
    for sender in senders { expect send(sender, "ask") == "ok state=no_poll" }
  })
}

test "a command that can't be read is reported" {
  with_server(() => {
    for command in ["", "pour", "ASK", "ask twice"] {
      expect send("display", command).starts_with("malformed ")
    }
  })
}

test "a datagram that isn't a request gets no reply" {
  with_server(() => {
    for line in ["display", "ladle t1 ask", "server t1 ok", "display {"t".repeat(65)} ask"] {
      expect exchange("display", line) == ""
    }

    expect exchange("display", [0xff, 0]) == ""
    expect exchange("display", "display t1 ask{" ".repeat(600)}") == ""
    expect send("display", "ask").starts_with("ok ")
  })
}

test "a stop signal ends the server cleanly" {
  with_server(() => {
    since = checkpoint()
    send_sigterm()
    expect since.exit_codes() == [0] and checkpoint().at - since.at < 1000
  })
}
